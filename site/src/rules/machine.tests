import math { pi }
import ./blueprint { Pose }
import ./brain { Try, steady_angle }
import ./contact { knob }
import ./finger { wobble_seconds }
import ./memory { Lesson }
import ./rig { Load, Rig, carrying, just_duck }
import ./switches { switch_count }
import ./vector { Vector, polar }

fn tries(events: [Event]) -> List<Try> {
  events.filter_map(event => if event is :thought(:tried(attempt)) { attempt } else { none })
}

fn aimed_hits(events: [Event]) -> List<Switch> {
  events.filter_map(event => if event is :pushed_over(switch, :aim) { switch } else { none })
}

fn lessons(events: [Event]) -> List<Lesson> {
  events.filter_map(event => if event is :thought(:measured(_, lesson)) { lesson } else { none })
}

// A machine that has timed this load, and has been fooled twice first if it's to use three pushes.
fn taught(load: Load, pushes: Int) -> Rig {
  loads: List<Load> = if pushes == 3 { [0, 7, 0, load] } else { [load] }
  var rig = Rig {}
  for next in loads { rig.teach(next) }
  rig
}

// Turns these switches on, and expects one steady swing and one jab for each, in order.
fn expect_clean_run(edit rig: Rig, order: [Switch], pushes: Int) {
  rig.pester(order)
  expect aimed_hits(rig.events) == order
  expect tries(rig.events).map(attempt => attempt.switch) == order
  for attempt in tries(rig.events) {
    expect attempt.misses == 0 and attempt.pushes == pushes and attempt.stray <= 0.025
  }
}

test "with any load, one wobbly try teaches it the true wobble" {
  var rig = carrying(each(0..8))
  rig.pester([each(0..switch_count)])
  first = tries(rig.events)[0]
  expect first.pushes == 1 and first.stray > steady_angle

  wobble = rig.machine.brain.memory.wobble else panic("it learned nothing")
  expect wobble.seconds().is_near(wobble_seconds(total_grams(rig.machine.weights)), 0.012)
}

test "an untaught machine misses most of its jabs" {
  var misses = 0, hits = 0
  for switch in 0..switch_count {
    var rig = Rig {}
    rig.pester([switch])
    first = tries(rig.events)[0]
    misses += first.misses
    if first.is_done { hits += 1 }
  }

  expect misses >= 12 and hits <= 3
}

test "once taught, it turns off every switch in order without a miss" {
  var rig = carrying(each(0..8))
  order: List<Switch> = each([0, 5, 1, 4, 2, 3], [3, 2, 5, 4, 0, 1])
  rig.pester([5])
  rig.pester(order)
  expect aimed_hits(rig.events) == order
  expect tries(rig.events).all(attempt => attempt.misses == 0 and attempt.pushes == 2)
}

test "with two pushes or three, and any load, it swings cleanly from any switch to any other" {
  (load, pushes) = (each(0..8), each(2, 3))
  fresh = taught(load, pushes)
  for from in 0..switch_count {
    for to in 0..switch_count {
      if from == to { continue }
      var rig = copy fresh
      expect_clean_run(edit rig, [from, to], pushes)
    }
  }
}

test "after any change of load, one shaky try is all that it needs to swing cleanly again" {
  (before, after, pushes) = (each(0..8), each(0..8), each(2, 3))
  var rig = taught(before, pushes)
  rig.put_on(after)
  rig.pester([5, 0, 3, 1, 4, 2])
  attempts = tries(rig.events)

  // Three pushes forgive the 5 g between loads 3 and 4. These long swings show every other change.
  is_forgiven = before == after or (pushes == 3 and (before, after) is (3, 4) | (4, 3))
  shaky = attempts.count(attempt => attempt.stray > steady_angle)
  expect shaky == if is_forgiven { 0 } else { 1 }

  rig.pester([0, 5, 1, 4, 2, 3])
  attempts_after = tries(rig.events)
  expect attempts_after.map(attempt => attempt.switch) == [0, 5, 1, 4, 2, 3]
  expect attempts_after.all(attempt => attempt.misses == 0 and attempt.stray <= steady_angle)
}

test "whichever switch comes first, a change of load costs at most one try" {
  (before, pushes) = (each(0..8), each(2, 3))
  fresh = taught(before, pushes)
  for after in 0..8 {
    for first in 0..switch_count {
      var rig = copy fresh
      rig.put_on(after)
      order: List<Switch> = List.filled_by(switch_count, i => (first + i) % switch_count)
      rig.pester(order)
      attempts = tries(rig.events)
      spoiled = attempts.count(attempt => attempt.stray > steady_angle or attempt.misses > 0)

      // From 45 g up, three pushes may forgive a step to the next load, if no swing is long.
      may_forgive = pushes == 3 and min(before, after) >= 3 and (before - after).abs() == 1
      expect spoiled == (if before == after { 0 } else { 1 }) or (may_forgive and spoiled == 0)
    }
  }
}

test "for a lone switch, a change of load costs at most one try, and is timed only if it does" {
  fresh = taught(each(0..8), each(2, 3))
  for load in 0..8 {
    for switch in 0..switch_count {
      var rig = copy fresh
      rig.put_on(load)
      rig.pester([switch])
      spoiled =
        tries(rig.events).count(attempt => attempt.stray > steady_angle or attempt.misses > 0)
      expect spoiled <= 1
      expect rig.events.count(event => event is :thought(:measured(_, _))) == spoiled
    }
  }
}

test "two pushes that were timed for 30 g hit switch 3 with 45 g, and it never notices" {
  var rig = taught(just_duck, 2)
  before = copy rig.machine.brain.memory
  rig.machine.set_clipped(:peg, true)
  expect total_grams(rig.machine.weights) == 45
  rig.pester([2])
  expect aimed_hits(rig.events) == [2] and rig.machine.brain.memory == before
}

test "a new timing is slower, quicker or the same just as the load is heavier, lighter or not" {
  var rig = taught(each(0..8), 2)
  before = total_grams(rig.machine.weights)
  rig.put_on(each(0..8))
  after = total_grams(rig.machine.weights)

  rig.hold(polar(each(-1.2, 0.2), 230.0))
  rig.pester([])
  expect lessons(rig.events)
    == [if after > before { :slower } else if after < before { :quicker } else { :same }]
}

test "a new weight goes unnoticed until it spoils a swing, and is then learned" {
  var rig = Rig {}
  rig.pester([5])
  before = rig.machine.brain.memory
  rig.machine.set_clipped(each(Weight.all), true)
  rig.run(1000)
  expect rig.machine.brain.memory == before

  rig.pester([0])
  expect tries(rig.events)[0].stray > 0.15
  expect rig.events.any(event => event is :thought(:measured(_, :slower)))
  rig.pester([5])
  expect tries(rig.events) is [Try { misses: 0, .. }]
}

test "a twang teaches it, with no switch on" {
  var rig = Rig {}
  rig.pull()
  expect rig.machine.brain.memory.wobble is none
  rig.settle()
  expect rig.machine.brain.memory.wobble?.half_period == 70
}

test "a finger that's caught while it's being timed, and shaken by hand, teaches it nothing" {
  var rig = Rig {}
  rig.machine.flip(5)
  rig.run_until(it => it.brain.gauge.turns.size >= 3)

  // A gauge that was still reading would take this for a wobble of 0.83 s.
  for tick in 0..1000 {
    angle = 0.4 * (-F64(tick) / 1000.0).exp() * (F64(tick) * pi / 100.0).cos()
    rig.hold(polar(angle, 200.0), ticks: 1)
  }

  expect rig.machine.brain.memory.wobble is none
  rig.settle()
  expect rig.machine.brain.memory.wobble?.half_period == 70
}

test "a switch stays on for as long as the finger is held away from it" {
  var rig = Rig {}
  rig.machine.flip(5)
  rig.hold(Vector { x: 0.0, y: -200.0 }, ticks: 3000)
  expect rig.machine.panel.waiting == [5]
  rig.pester([])
  expect aimed_hits(rig.events) == [5]
}

test "the player can push a switch over with the machine's own finger" {
  var rig = Rig {}
  rig.machine.flip(3)
  rig.hold(knob(3, 0) * 0.7)
  expect rig.events == []
  rig.hold(knob(3, 0))
  expect rig.events == [:pushed_over(3, :player)]
}

test "a quick shove by the player flips a switch, and doesn't pass through its knob" {
  var rig = Rig {}
  rig.machine.flip(3)
  rig.hold(polar(0.192, 200.0))
  expect rig.events == []
  rig.hold(polar(0.192, 380.0))
  expect rig.events == [:pushed_over(3, :player)]
}

test "a fingertip that's drawn back over a knob from behind doesn't flip it" {
  var rig = Rig {}
  rig.machine.flip(3)

  // It goes out between two switches, across behind the knob, and back to just short of it.
  for at in [polar(0.0, 340.0), polar(0.192, 340.0), polar(0.192, 306.0)] { rig.hold(at) }

  expect rig.machine.panel.waiting == [3]

  // Once it's clear, it can push again.
  for radius in [270.0, 310.0] { rig.hold(polar(0.192, radius)) }

  expect rig.machine.panel.waiting == []
}

type Prank = flip(Switch) | clip(Weight, Bool) | pull(i8, i8, u8) | pause(u8) | wipe

test "after any pranks, it turns everything off and goes back to sleep" (pranks: List<Prank>) {
  var rig = Rig {}
  for prank in pranks {
    match prank {
      :flip(switch) => rig.machine.flip(switch)
      :clip(weight, is_clipped) => rig.machine.set_clipped(weight, is_clipped)
      :pull(x, y, ticks) => {
        grip = rig.machine.finger.grip_at(Vector { x: F64(x), y: F64(y) } * 3.0)
        rig.run(ticks, grip: grip)
      }
      :pause(ticks) => rig.run(Int(ticks) * 2)
      :wipe => rig.machine.forget()
    }
  }

  rig.settle()
  expect rig.machine.panel.waiting == []
}

test "a knob knocks aside a fingertip that meets it off center" {
  var free = Machine()
  for _ in 0..600 {
    free.finger.advance(Pose { angle: 0.192 + 0.06, reach: 300.0 }, 0, none)
  }

  var blocked = copy free
  blocked.flip(3)
  for _ in 0..20 { _ = blocked.panel.advance(none) }

  _ = free.advance(none)
  _ = blocked.advance(none)
  expect blocked.finger.bend() > free.finger.bend()
}
