import ./contact { knob }
import ./hand { Direction, Hand }
import ./vector { Vector }
import ./weights { Weight }

type Session { machine: Machine = Machine(), hand: Hand = Hand(), diary: Diary = Diary() }

fn Session.tick(edit self) -> List<Event> {
  events = @machine.advance(@hand.grip)
  @diary.record(events, @machine, @hand)
  @hand.advance()
  events
}

fn Session.run(edit self, ticks: Int) {
  for _ in 0..ticks { _ = @tick() }
}

fn Session.pester(edit self, switches: [Switch]) {
  for switch in switches { @machine.flip(switch) }
  while not @machine.is_asleep() { @run(1) }
}

fn Session.managed(self) -> List<Mischief> { Mischief.all.filter(it => @diary.managed.has(it)) }

test "a first switch takes a wild swing and a steady one" {
  var session = Session {}
  session.pester([5])
  expect session.diary.swings.map(it => (it.number, it.pushes, it.is_hit, it.is_steady()))
    == [(1, 1, false, false), (2, 2, true, true)]
  expect session.diary.switched_off == 1 and session.diary.misses == 3
  expect session.managed() == [:miss, :steady] and session.diary.next_mischief() == :fooled
}

test "changing the weight twice fools it into three pushes" {
  var session = Session {}
  session.pester([5])
  session.machine.set_clipped(:duck, true)
  session.pester([5])
  expect session.managed() == [:miss, :steady, :fooled]
  session.machine.set_clipped(:duck, false)
  session.pester([5])
  expect session.managed() == [:miss, :steady, :fooled, :wary]
  expect session.diary.swings.last()?.pushes == 3
}

test "a switch that the player turns off isn't a hit" {
  var session = Session {}
  session.machine.flip(0)
  session.run(100)
  session.pester([0])
  expect session.diary.swings is [Swing { is_hit: false, .. }]
  expect session.diary.switched_off == 0 and session.diary.misses == 0
}

test "working the finger by hand earns mischief, but no score for the machine" {
  var session = Session {}
  session.machine.flip(3)
  session.hand.grab(1, session.machine.finger, session.machine.finger.tip())
  for at in [knob(3, 0) * 0.7, knob(3, 0), Vector { x: -150.0, y: -150.0 }] {
    session.hand.drag(1, at)
    session.run(200)
  }

  session.hand.release(1)
  session.pester([])
  expect session.managed() == [:twanged, :puppet] and session.diary.switched_off == 0
}

// A way to take hold, and how it's then moved, which may be not at all.
type Handling = twang | pointer(drags: List<(i8, i8)>) | pin(arrows: List<Direction>)

// Takes hold and lets go again, and returns whether the player pulled.
fn Session.handle(edit self, handling: Handling, ticks: Int) -> Bool {
  match handling {
    :twang => {
      @hand.twang(@machine.finger)
      while @hand.grip is not none { @run(1) }
      true
    }
    :pointer(drags) => {
      start = @machine.finger.tip()
      @hand.grab(1, @machine.finger, start)
      for (x, y) in drags { @hand.drag(1, start + Vector { x: F64(x), y: F64(y) }) }
      @run(ticks)
      @hand.release(1)
      drags.any(drag => drag != (0, 0))
    }
    :pin(arrows) => {
      @hand.toggle_pin(@machine.finger)
      start = copy @hand.grip
      var has_moved = false
      for arrow in arrows {
        @hand.steer(arrow)
        if @hand.grip != start { has_moved = true }
      }

      @run(ticks)
      @hand.toggle_pin(@machine.finger)
      has_moved
    }
  }
}

// A short pause lets the next hold break in on a timing.
data Round { weight: Weight?, switch: Switch?, handling: Handling, ticks: u8, pause: u8? }

test "a timing after a hold is a twang just if that hold pulled, and is never a weight's doing" (
  rounds: List<Round>,
) {
  var session = Session {}
  for round in rounds {
    if round.weight is some(weight) {
      session.machine.set_clipped(weight, not session.machine.weights.has(weight))
    }

    if round.switch is some(switch) { session.machine.flip(switch) }
    has_pulled = session.handle(round.handling, 1 + 2 * Int(round.ticks))

    session.diary.managed = Set()
    var is_timed = false
    for _ in 0..(round.pause.map(ticks => Int(ticks)) else 1000) {
      if session.tick().any(event => event is :thought(:measured(_, _))) { is_timed = true }
      if session.machine.brain.phase is not :watching { break }
    }

    expect session.diary.managed.has(:twanged) == (is_timed and has_pulled)
    expect not session.diary.managed.has(:fooled)
  }
}

test "with every switch on, a wild finger can flip the wrong one" {
  var accidents = 0
  for first in 0..switch_count {
    var session = Session {}
    session.pester(List.filled_by(switch_count, i => (first + i) % switch_count))
    expect session.diary.switched_off == switch_count and session.diary.managed.has(:all_on)
    if session.diary.managed.has(:accident) { accidents += 1 }
  }

  expect accidents > 0
}

test "only the latest swings are kept" {
  var session = Session {}
  for _ in 0..14 { session.pester([5]) }
  expect session.diary.swings.map(it => it.number) == List.filled_by(12, i => i + 4)
}
