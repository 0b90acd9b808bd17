import ./contact { knob }
import ./hand { Direction }
import ./rig { Rig }
import ./vector { Vector }
import ./weights { Weight }

fn managed(rig: Rig) -> List<Mischief> {
  Mischief.all.filter(it => rig.report.diary.managed.has(it))
}

test "a first switch takes a wild swing and a steady one" {
  var rig = Rig {}
  rig.pester([5])
  expect rig.report.diary.swings.map(it => (it.number, it.pushes, it.is_hit, it.is_steady()))
    == [(1, 1, false, false), (2, 2, true, true)]
  expect rig.report.diary.switched_off == 1 and rig.report.diary.misses == 3
  expect managed(rig) == [:miss, :steady] and rig.report.diary.next_mischief() == :fooled
}

test "changing the weight twice fools it into three pushes" {
  var rig = Rig {}
  rig.pester([5])
  rig.machine.set_clipped(:duck, true)
  rig.pester([5])
  expect managed(rig) == [:miss, :steady, :fooled]
  rig.machine.set_clipped(:duck, false)
  rig.pester([5])
  expect managed(rig) == [:miss, :steady, :fooled, :wary]
  expect rig.report.diary.swings.last()?.pushes == 3
}

test "a switch that the player turns off isn't a hit" {
  var rig = Rig {}
  rig.machine.flip(0)
  rig.run(100)
  rig.pester([0])
  expect rig.report.diary.swings is [Entry { is_hit: false, .. }]
  expect rig.report.diary.switched_off == 0 and rig.report.diary.misses == 0
}

test "working the finger by hand earns mischief, but no score for the machine" {
  var rig = Rig {}
  rig.machine.flip(3)
  rig.hand.grab(1, rig.machine.finger, rig.machine.finger.tip())
  for at in [knob(3, 0) * 0.7, knob(3, 0), Vector { x: -150.0, y: -150.0 }] {
    rig.hand.drag(1, at)
    rig.run(200)
  }

  rig.hand.release(1)
  rig.pester([])
  expect managed(rig) == [:twanged, :puppet] and rig.report.diary.switched_off == 0
}

// A way to take hold, and how it's then moved, which may be not at all.
type Handling = twang | pointer(drags: List<(i8, i8)>) | pin(arrows: List<Direction>)

// Takes hold and lets go again, and returns whether the player pulled.
fn handle(edit rig: Rig, handling: Handling, ticks: Int) -> Bool {
  match handling {
    :twang => {
      rig.twang()
      true
    }
    :pointer(drags) => {
      start = rig.machine.finger.tip()
      rig.hand.grab(1, rig.machine.finger, start)
      for (x, y) in drags { rig.hand.drag(1, start + Vector { x: F64(x), y: F64(y) }) }
      rig.run(ticks)
      rig.hand.release(1)
      drags.any(drag => drag != (0, 0))
    }
    :pin(arrows) => {
      rig.hand.toggle_pin(rig.machine.finger)
      start = copy rig.hand.grip
      var has_moved = false
      for arrow in arrows {
        rig.hand.steer(arrow)
        if rig.hand.grip != start { has_moved = true }
      }

      rig.run(ticks)
      rig.hand.toggle_pin(rig.machine.finger)
      has_moved
    }
  }
}

// A short pause lets the next hold break in on a timing.
data Round { weight: Weight?, switch: Switch?, handling: Handling, ticks: u8, pause: u8? }

test "a timing after a hold is a twang just if that hold pulled, and is never a weight's doing" (
  rounds: List<Round>,
) {
  var rig = Rig {}
  for round in rounds {
    if round.weight is some(weight) {
      rig.machine.set_clipped(weight, not rig.machine.weights.has(weight))
    }

    if round.switch is some(switch) { rig.machine.flip(switch) }
    has_pulled = handle(edit rig, round.handling, 1 + 2 * Int(round.ticks))

    rig.report.diary.managed = Set()
    var is_timed = false
    for _ in 0..(round.pause.map(ticks => Int(ticks)) else 1000) {
      if rig.tick().any(event => event is :thought(:measured(_, _))) { is_timed = true }
      if rig.machine.brain.phase is not :watching { break }
    }

    expect rig.report.diary.managed.has(:twanged) == (is_timed and has_pulled)
    expect not rig.report.diary.managed.has(:fooled)
  }
}

test "with every switch on, a wild finger can flip the wrong one" {
  var accidents = 0
  for first in 0..switch_count {
    var rig = Rig {}
    rig.pester(List.filled_by(switch_count, i => (first + i) % switch_count))
    expect rig.report.diary.switched_off == switch_count and rig.report.diary.managed.has(:all_on)
    if rig.report.diary.managed.has(:accident) { accidents += 1 }
  }

  expect accidents > 0
}

test "only the latest swings are kept" {
  var rig = Rig {}
  for _ in 0..14 { rig.pester([5]) }
  expect rig.report.diary.swings.map(it => it.number) == List.filled_by(12, i => i + 4)
}
