// The machine and the player's hand. Only this file can change them, and the rest of the page has
// just these ways to do it.
import ./rules/hand { Direction, Hand }
import ./rules/machine { Event, Machine }
import ./rules/switches { Switch }
import ./rules/vector { Vector }
import ./rules/weights { Weight }

pub var toy = first_machine()
pub var hand = Hand()

// This is only for the page's start. A new machine later on would lose the switches that are on.
fn first_machine() -> Machine { Machine() }

pub fn flip(switch: Switch) {
  claim before Machine.flip(_, flipped) { flipped == switch }
  claim Machine.flip.calls.size == 1

  @toy.flip(switch)
}

pub fn forget() {
  claim identical(@toy.panel, old @toy.panel) and @toy.brain.memory.wobble is none

  @toy.forget()
}

pub fn set_clipped(weight: Weight, is_clipped: Bool) { @toy.set_clipped(weight, is_clipped) }

pub fn grab(pointer: Int, at: Vector) { @hand.grab(pointer, @toy.finger, at) }
pub fn drag(pointer: Int, at: Vector) { @hand.drag(pointer, at) }
pub fn release(pointer: Int) { @hand.release(pointer) }
pub fn toggle_pin() { @hand.toggle_pin(@toy.finger) }
pub fn steer(direction: Direction) { @hand.steer(direction) }
pub fn twang() { @hand.twang(@toy.finger) }

pub fn advance() -> List<Event> {
  // It has exactly one tick, with the grip that the player really has.
  claim identical(@toy, (old @toy).advanced(old @hand.grip))

  events = @toy.advance(@hand.grip)
  @hand.advance()
  events
}
