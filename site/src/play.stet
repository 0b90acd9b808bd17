// The page's state around the machine, and the loop that keeps it running.
import storage
import ./rules/blueprint { tick_seconds }
import ./rules/diary { Diary }
import ./rules/duel { Record }
import ./rules/report { Report }
import ./rules/stopwatch { Stopwatch }
import ./rules/switches { Switch }
import ./rules/tape { Tape }
import ./rules/vector { Vector }
import ./rules/voice { Voice }
import ./rules/weights { Weight }
import ./sound
import ./world

// A hidden tab gets no frames, so a long gap counts as a short one.
const longest_frame_ms = 100.0

const slow_motion_speed = 0.3

// A touch may be heard of two frames after it's made. The player's swing runs this far behind their
// presses, so that the second is still in time for its push.
const push_lag_ms = 1000.0 / 30.0

// A weight that's dropped this near any part of the finger is clipped to its tip.
const clip_range = 80.0

var report = Report {}
pub live notes = @report.diary
pub live chart = @report.tape
pub live speech = @report.speech(world.toy)

// The page says so even while a hold has interrupted the clearing up, since there's more to come.
pub live is_starting_over = world.toy.clearing() != :done

// How many times Start over has been pressed.
pub var fresh_starts = 0

live saved_record = storage.slot("duels", Record {})
pub live record = @saved_record.value

// The weights that are being dragged, and where they are.
pub var carried = Map<Weight, Vector>()

// A weight is only ever in one place.
tested claim every weight in world.toy.weights { not @carried.has(weight) }

pub var is_slow = false
live speed = if @is_slow { slow_motion_speed } else { 1.0 }

// When the latest tick was due, on the clock of the frames and the events.
var last_tick_ms = 0.0

var since_first_press = Stopwatch(0.0)

// Whether a duel is on, or its result is on show.
pub live has_duel = world.toy.duel.is_on() or world.toy.duel.outcome() is not none

// How the player timed their latest swing.
pub live timing = if world.toy.stroke is some(stroke) { stroke.timing() } else { none }

live is_quiet = world.toy.is_asleep() and world.hand.grip is none

pub fn flip(switch: Switch) {
  claim before world.flip(flipped) { flipped == switch }
  claim world.flip.calls.size == 1

  world.flip(switch)
  sound.make(:click)
}

pub fn toggle_slow_motion() {
  @since_first_press.count_up_to(@last_tick_ms, @speed)
  @is_slow = not @is_slow
}

pub fn toggle_duel() {
  world.toggle_duel()
  @report.voice.toggle_duel(world.toy.duel.is_on())
}

// A press may be heard of late, so it goes by `time_ms`, which is when it was made.
pub fn push(time_ms: F64) {
  // It starts a swing just when one is on offer, and otherwise can only be a second press.
  spec is_first = old world.toy.offered() is not none
  claim world.first_push.calls.size == if is_first { 1 } else { 0 }
  claim world.second_push.calls.size == if is_first { 0 } else { 1 }

  if world.toy.offered() is not none {
    @since_first_press = Stopwatch(time_ms)
    delay = machine_seconds(time_ms + push_lag_ms - @last_tick_ms) / tick_seconds
    world.first_push(max(delay.floor().to_int_clamped(), 0))
  } else {
    world.second_push(@since_first_press.ticks_at(time_ms, @speed))
  }
}

pub fn wipe_memory() {
  world.forget()
  @report.voice.forget()
}

// All of this happens at the press, so nothing that's done afterward is ever undone.
pub fn start_over() {
  claim world.start_over.calls.size == 1
  claim @report.diary == Diary()
  claim identical(@report.tape, Tape()) and identical(@report.voice, Voice())
  claim @carried.is_empty() and not @is_slow

  @saved_record.set(Record {})
  world.start_over()
  @report = Report {}
  @carried = Map()
  @is_slow = false
  @fresh_starts += 1
}

pub fn toggle_weight(weight: Weight) {
  if @carried.has(weight) { return }
  world.set_clipped(weight, not world.toy.weights.has(weight))
  sound.make(:clink)
}

pub fn carry(weight: Weight, at: Vector) {
  world.set_clipped(weight, false)
  @carried[weight] = at
}

pub fn drop(weight: Weight) {
  at = @carried.swap_remove(weight) else return
  world.set_clipped(weight, is_near_finger(at))
  sound.make(:clink)
}

pub fn put_back(weight: Weight) { _ = @carried.swap_remove(weight) }

pub fn is_near_finger(at: Vector) -> Bool {
  world.toy.finger.joints().any(joint => (joint - at).length() < clip_range)
}

fn machine_seconds(real_ms: F64) -> F64 { @speed * min(real_ms, longest_frame_ms) / 1000.0 }

task run_machine {
  run while not @is_quiet

  var last_frame = await Window.next_frame(), owed = 0.0
  loop {
    now = await Window.next_frame()
    owed += machine_seconds(now - last_frame)
    last_frame = now
    while owed >= tick_seconds {
      owed -= tick_seconds
      tick()
    }

    @last_tick_ms = now - 1000.0 * owed / @speed
  }
}

// It waits a little before it dozes off, so that there's time to read its last remark.
task doze {
  run while @is_quiet and @report.voice.mood != :asleep

  await sleep(2s)
  @report.voice.doze(@report.diary, world.toy.duel.is_on())
}

fn tick() {
  before = copy world.toy.brain.phase
  events = world.advance()
  @report.record(before, events, world.toy, world.hand)
  for event in events {
    if event is :duel_ended(outcome) { @saved_record.change(record => record.add(outcome)) }
  }

  for noise in events.filter_map(sound.noise_of) { sound.make(noise) }
}
