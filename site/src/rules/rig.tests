// The whole machine, driven a tick at a time as the page drives it, for the tests of the rules.
// referee.tests doesn't use this, so that it shares no mistake with the other tests.
import ./blueprint { ticks_a_second }
import ./finger { Grip }
import ./hand { Hand }
import ./machine { Event, Machine }
import ./report { Report }
import ./switches { Switch }
import ./vector { Vector, polar }
import ./weights { Weight }

pub data Rig {
  machine: Machine = Machine(),
  hand: Hand = Hand(),
  report: Report = Report {},
  // What has happened since the latest `pester` or `start_over`.
  events: List<Event> = [],
}

// The eight loads are numbered from 0, with a bit for each weight.
pub type Load = Int where 0 <= it < 8

pub const just_duck: Load = 2

pub fn carrying(load: Load) -> Rig {
  var rig = Rig {}
  rig.put_on(load)
  rig
}

pub fn Rig.put_on(edit self, load: Load) {
  for i, weight in Weight.all { @machine.set_clipped(weight, (load >> i) % 2 == 1) }
}

pub fn Rig.flip(edit self, switches: [Switch]) {
  for switch in switches { @machine.flip(switch) }
}

pub fn Rig.start_over(edit self) {
  @machine.start_over()
  self = Rig { machine: @machine }
}

// A `grip` takes the place of the hand's, for a test that wants the finger in an exact place.
pub fn Rig.tick(edit self, grip: Grip? = none) -> List<Event> {
  before = copy @machine.brain.phase
  events = @machine.advance(if grip is none { @hand.grip } else { grip })
  @hand.advance()
  @report.record(before, events, @machine, @hand)
  @events.extend(events)
  events
}

pub fn Rig.run(edit self, ticks: Int, grip: Grip? = none) {
  for _ in 0..ticks { _ = @tick(grip: grip) }
}

pub fn Rig.run_until(edit self, has_come: fn(Machine) -> Bool) {
  for _ in 0..60 * ticks_a_second {
    if has_come(@machine) { return }
    @run(1)
  }

  panic("that didn't happen within a minute")
}

pub fn Rig.settle(edit self) { @run_until(it => it.is_asleep()) }

// Flips these switches and lets it settle, after which `events` has just what came of that.
pub fn Rig.pester(edit self, switches: [Switch]) {
  @events = []
  @flip(switches)
  @settle()
}

// Holds the fingertip at a point, and lets go.
pub fn Rig.hold(edit self, at: Vector, ticks: Int = 200) {
  @run(ticks, grip: Grip { from_tip: 0.0, at })
}

// Bends it far enough to leave a good wobble.
pub fn Rig.pull(edit self) { @hold(polar(0.5, 230.0)) }

// Runs until the twang lets go.
pub fn Rig.twang(edit self) {
  @hand.twang(@machine.finger)
  while @hand.grip is not none { @run(1) }
}

// Has it time this load, and fall asleep again.
pub fn Rig.teach(edit self, load: Load) {
  @put_on(load)
  @pull()
  @settle()
}

pub fn Rig.wait_for_turn(edit self) { @run_until(it => it.offered() is not none) }

pub fn Rig.push_twice(edit self, gap: Size) {
  @wait_for_turn()
  @machine.first_push(0)
  @run(gap)
  @machine.second_push(gap)
}

// Takes the player's next turn in a duel, to the end of its jab.
pub fn Rig.swing(edit self, gap: Size) {
  @push_twice(gap)
  @run_until(it => it.stroke?.stage == :over)
}
