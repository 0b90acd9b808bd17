// The page's state, and the loop that keeps the machine running.
import ./rules/blueprint { tick_seconds }
import ./rules/diary { Diary }
import ./rules/hand { Direction, Hand }
import ./rules/machine { Event, Machine }
import ./rules/switches { Switch }
import ./rules/tape { Tape }
import ./rules/vector { Vector }
import ./rules/voice { Voice }
import ./rules/weights { Weight }
import ./sound

// A hidden tab gets no frames, so a long gap counts as a short one.
const longest_frame_ms = 100.0

const slow_motion_speed = 0.3

// A weight that's dropped this near any part of the finger is clipped to its tip.
const clip_range = 80.0

pub var toy = first_machine()
pub var hand = Hand()
pub var notes = Diary()
pub var speech = Voice()
pub var chart = Tape()

// The weights that are being dragged, and where they are.
pub var carried = Map<Weight, Vector>()

// A weight is only ever in one place.
tested claim every weight in @toy.weights { not @carried.has(weight) }

pub var is_slow = false

live is_quiet = @toy.is_asleep() and @hand.grip is none

// This is only for the page's start. A new machine later on would lose the switches that are on.
fn first_machine() -> Machine { Machine() }

pub fn flip(switch: Switch) {
  claim before Machine.flip(_, flipped) { flipped == switch }
  claim Machine.flip.calls.size == 1

  @toy.flip(switch)
  sound.make(:click)
}

pub fn toggle_slow_motion() { @is_slow = not @is_slow }

pub fn wipe_memory() {
  claim identical(@toy.panel, old @toy.panel) and @toy.brain.memory.wobble is none

  @toy.forget()
  @speech.forget()
}

pub fn grab(pointer: Int, at: Vector) { @hand.grab(pointer, @toy.finger, at) }
pub fn drag(pointer: Int, at: Vector) { @hand.drag(pointer, at) }
pub fn release(pointer: Int) { @hand.release(pointer) }
pub fn toggle_pin() { @hand.toggle_pin(@toy.finger) }
pub fn steer(direction: Direction) { @hand.steer(direction) }
pub fn twang() { @hand.twang(@toy.finger) }

pub fn toggle_weight(weight: Weight) {
  if @carried.has(weight) { return }
  @toy.set_clipped(weight, not @toy.weights.has(weight))
  sound.make(:clink)
}

pub fn carry(weight: Weight, at: Vector) {
  @toy.set_clipped(weight, false)
  @carried[weight] = at
}

pub fn drop(weight: Weight) {
  at = @carried.swap_remove(weight) else return
  @toy.set_clipped(weight, is_near_finger(at))
  sound.make(:clink)
}

pub fn put_back(weight: Weight) { _ = @carried.swap_remove(weight) }

pub fn is_near_finger(at: Vector) -> Bool {
  @toy.finger.joints().any(joint => (joint - at).length() < clip_range)
}

task run_machine {
  run while not @is_quiet

  var last_frame = await Window.next_frame(), owed = 0.0
  loop {
    now = await Window.next_frame()
    speed = if @is_slow { slow_motion_speed } else { 1.0 }
    owed += speed * min(now - last_frame, longest_frame_ms) / 1000.0
    last_frame = now
    while owed >= tick_seconds {
      owed -= tick_seconds
      tick()
    }
  }
}

// It waits a little before it dozes off, so that there's time to read its last remark.
task doze {
  run while @is_quiet and @speech.mood != :asleep

  await sleep(2s)
  @speech.doze(@notes)
}

fn tick() {
  before = copy @toy.brain.phase
  events = advance_machine()
  @hand.advance()
  @notes.record(events, @toy, @hand)
  @chart.record(@toy)
  @speech.react(before, @toy.brain.phase, events, @notes)
  for noise in events.filter_map(sound.noise_of) { sound.make(noise) }
}

fn advance_machine() -> List<Event> {
  // It has exactly one tick, with the grip that the player really has.
  claim identical(@toy, (old @toy).advanced(@hand.grip))

  @toy.advance(@hand.grip)
}
