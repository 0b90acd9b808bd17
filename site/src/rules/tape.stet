// A chart recorder's tape, with the last few seconds of the finger's movement.
import ./blueprint { switch_angle, ticks_a_second }
import ./machine { Machine }

pub const tape_seconds = 8
pub const tape_ticks = tape_seconds * ticks_a_second
const ticks_a_sample = 6

// Where the root and the tip pointed, and where the switch was that it wanted.
pub data Sample { tick: Int, root: F64, tip: F64, goal: F64? }

// A turning point that the gauge noted.
pub data Mark { key tick: Int, tip: F64 }

pub type Tape {
  pub readonly now: Int = 0,
  pub readonly samples: List<Sample> = [],
  pub readonly marks: List<Mark> = [],
  gauge_ticks: Int = 0,
}

pub fn Tape.new() -> Tape { Tape {} }

pub fn Tape.record(edit self, machine: Machine) {
  // The pen starts when the machine wakes.
  if @now == 0 and machine.brain.phase is :resting { return }

  @now += 1
  root = machine.finger.root.angle
  tip = root + machine.finger.bend()

  // A hold that interrupts the clearing up finds an old turn in the gauge.
  gauge = machine.brain.gauge
  is_held = machine.brain.phase is :struggling
  if gauge.ticks != @gauge_ticks and gauge.has_just_turned() and not is_held {
    @marks.push(Mark { tick: @now, tip })
  }

  @gauge_ticks = gauge.ticks

  if @now % ticks_a_sample != 0 { return }
  goal = machine.next_in_play().map(switch_angle)
  @samples.push(Sample { tick: @now, root, tip, goal })
  oldest = @now - tape_ticks
  @samples.retain(sample => sample.tick >= oldest)
  @marks.retain(mark => mark.tick >= oldest)
}
