// The machine and the player's hand. Only this file can change them, and the rest of the page has
// just these ways to do it. Each claims what it leaves alone, and so should any that's added.
import ./rules/hand { Direction, Hand }
import ./rules/machine { Event, Machine }
import ./rules/switches { Switch }
import ./rules/vector { Vector }
import ./rules/weights { Weight }

// These are only for the page's start. They're constants so that app.stet can forbid making another
// machine or hand while it runs.
const first_machine = Machine()
const first_hand = Hand()

pub var toy = first_machine
pub var hand = first_hand

pub fn flip(switch: Switch) {
  claim before Machine.flip(_, flipped) { flipped == switch }
  claim Machine.flip.calls.size == 1
  claim identical(@toy, (old @toy).after_flip(switch)) and identical(@hand, old @hand)

  @toy.flip(switch)
}

pub fn forget() {
  claim identical(@toy.panel, old @toy.panel) and @toy.brain.memory.wobble is none
  claim identical(@toy, (old @toy).after_forget()) and identical(@hand, old @hand)

  @toy.forget()
}

pub fn start_over() {
  // It flips no switch and doesn't move the finger.
  claim identical(@toy.panel, old @toy.panel) and identical(@toy.finger, old @toy.finger)
  claim identical(@toy, (old @toy).after_start_over()) and identical(@hand, first_hand)

  @toy.start_over()
  @hand.start_over()
}

pub fn set_clipped(weight: Weight, is_clipped: Bool) {
  claim @toy.differs_only_in_load(old @toy) and identical(@hand, old @hand)

  @toy.set_clipped(weight, is_clipped)
}

pub fn toggle_duel() {
  claim @toy.differs_only_in_duel(old @toy) and identical(@hand, old @hand)
  claim @toy.duel.is_on() != old @toy.duel.is_on()

  @toy.toggle_duel()
}

// A hold stops both pushes here, since the machine doesn't feel a new one until its next tick.
pub fn first_push(delay: Size) {
  claim @toy.differs_only_in_duel(old @toy) and identical(@hand, old @hand)
  claim @hand.grip is none or identical(@toy, old @toy)

  if @hand.grip is none { @toy.first_push(delay) }
}

pub fn second_push(gap: Size) {
  claim @toy.differs_only_in_duel(old @toy) and identical(@hand, old @hand)
  claim @hand.grip is none or identical(@toy, old @toy)
  claim before Machine.second_push(_, passed) { passed == gap }

  if @hand.grip is none { @toy.second_push(gap) }
}

pub fn grab(pointer: Int, at: Vector) {
  claim identical(@toy, old @toy) and @hand.is_pinning == old @hand.is_pinning
  claim @hand.pointer == (old @hand.pointer else pointer)

  @hand.grab(pointer, @toy.finger, at)
}

pub fn drag(pointer: Int, at: Vector) {
  claim identical(@toy, old @toy) and @hand.has_same_holders(old @hand)

  @hand.drag(pointer, at)
}

pub fn release(pointer: Int) {
  claim identical(@toy, old @toy) and @hand.is_pinning == old @hand.is_pinning
  claim old @hand.pointer == pointer or identical(@hand, old @hand)

  @hand.release(pointer)
}

pub fn toggle_pin() {
  claim identical(@toy, old @toy)
  claim @hand.is_pinning != old @hand.is_pinning and @hand.pointer == old @hand.pointer

  @hand.toggle_pin(@toy.finger)
}

pub fn steer(direction: Direction) {
  claim identical(@toy, old @toy) and @hand.has_same_holders(old @hand)

  @hand.steer(direction)
}

pub fn twang() {
  claim identical(@toy, old @toy) and @hand.grip is not none

  @hand.twang(@toy.finger)
}

pub fn advance() -> List<Event> {
  // It has exactly one tick, with the grip that the player really has.
  claim identical(@toy, (old @toy).after_advance(old @hand.grip))
  claim @hand.is_pinning == old @hand.is_pinning and @hand.pointer == old @hand.pointer
  claim @hand.grip is none or identical(@hand.grip, old @hand.grip)

  events = @toy.advance(@hand.grip)
  @hand.advance()
  events
}
