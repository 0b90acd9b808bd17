import math { pi }
import ./blueprint { Pose, ticks_a_second }
import ./brain { Try, steady_angle }
import ./contact { knob }
import ./finger { wobble_seconds }
import ./switches { switch_count }
import ./vector { Vector, polar }

fn run(edit machine: Machine, ticks: Int, grip: Grip? = none) -> List<Event> {
  var events = List<Event>()
  for _ in 0..ticks { events.append(machine.advance(grip)) }
  events
}

// Leaves the machine alone until it's asleep, which has to be within a minute.
fn settle(edit machine: Machine) -> List<Event> {
  var events = List<Event>()
  for _ in 0..60 * ticks_a_second {
    events.append(machine.advance(none))
    if machine.is_asleep() { return events }
  }

  panic("the machine never got back to sleep")
}

fn pester(edit machine: Machine, switches: [Switch]) -> List<Event> {
  for switch in switches { machine.flip(switch) }
  settle(edit machine)
}

fn tries(events: [Event]) -> List<Try> {
  events.filter_map(event => if event is :thought(:tried(attempt)) { attempt } else { none })
}

fn aimed_hits(events: [Event]) -> List<Switch> {
  events.filter_map(event => if event is :pushed_over(switch, :aim) { switch } else { none })
}

// The eight loads are numbered from 0, with a bit for each weight.
fn put_on(edit machine: Machine, load: Int) {
  for i, weight in Weight.all { machine.set_clipped(weight, (load >> i) % 2 == 1) }
}

fn carrying(load: Int) -> Machine {
  var machine = Machine()
  put_on(edit machine, load)
  machine
}

// A machine that has timed this load, and has been fooled twice first if it's to use three pushes.
fn taught(load: Int, pushes: Int) -> Machine {
  loads: List<Int> = if pushes == 3 { [0, 7, 0, load] } else { [load] }
  var machine = Machine()
  for next in loads {
    put_on(edit machine, next)
    _ = run(edit machine, 200, grip: Grip { from_tip: 0.0, at: Vector { x: 120.0, y: -200.0 } })
    _ = settle(edit machine)
  }

  machine
}

// Turns these switches on, and expects one steady swing and one jab for each, in order.
fn expect_clean_run(edit machine: Machine, order: [Switch], pushes: Int) {
  events = pester(edit machine, order)
  expect aimed_hits(events) == order
  expect tries(events).map(attempt => attempt.switch) == order
  for attempt in tries(events) {
    expect attempt.misses == 0 and attempt.pushes == pushes and attempt.stray <= 0.025
  }
}

test "with any load, one wobbly try teaches it the true wobble" {
  var machine = carrying(each(0..8))
  first = tries(pester(edit machine, [each(0..switch_count)]))[0]
  expect first.pushes == 1 and first.stray > steady_angle

  wobble = machine.brain.memory.wobble else panic("it learned nothing")
  expect wobble.seconds().is_near(wobble_seconds(total_grams(machine.weights)), 0.012)
}

test "an untaught machine misses most of its jabs" {
  var misses = 0, hits = 0
  for switch in 0..switch_count {
    var machine = Machine()
    first = tries(pester(edit machine, [switch]))[0]
    misses += first.misses
    if first.is_done { hits += 1 }
  }

  expect misses >= 12 and hits <= 3
}

test "once taught, it turns off every switch in order without a miss" {
  var machine = carrying(each(0..8))
  order: List<Switch> = each([0, 5, 1, 4, 2, 3], [3, 2, 5, 4, 0, 1])
  _ = pester(edit machine, [5])
  events = pester(edit machine, order)
  expect aimed_hits(events) == order
  expect tries(events).all(attempt => attempt.misses == 0 and attempt.pushes == 2)
}

test "with two pushes or three, and any load, it swings cleanly from any switch to any other" {
  (load, pushes) = (each(0..8), each(2, 3))
  fresh = taught(load, pushes)
  for from in 0..switch_count {
    for to in 0..switch_count {
      if from == to { continue }
      var machine = copy fresh
      expect_clean_run(edit machine, [from, to], pushes)
    }
  }
}

test "after any change of load, one shaky try is all that it needs to swing cleanly again" {
  (before, after, pushes) = (each(0..8), each(0..8), each(2, 3))
  var machine = taught(before, pushes)
  put_on(edit machine, after)
  attempts = tries(pester(edit machine, [5, 0, 3, 1, 4, 2]))

  // Three pushes forgive the 5 g between loads 3 and 4. These long swings show every other change.
  is_forgiven = before == after or (pushes == 3 and (before, after) is (3, 4) | (4, 3))
  shaky = attempts.count(attempt => attempt.stray > steady_angle)
  expect shaky == if is_forgiven { 0 } else { 1 }

  attempts_after = tries(pester(edit machine, [0, 5, 1, 4, 2, 3]))
  expect attempts_after.map(attempt => attempt.switch) == [0, 5, 1, 4, 2, 3]
  expect attempts_after.all(attempt => attempt.misses == 0 and attempt.stray <= steady_angle)
}

test "whichever switch comes first, a change of load costs at most one try" {
  (before, pushes) = (each(0..8), each(2, 3))
  fresh = taught(before, pushes)
  for after in 0..8 {
    for first in 0..switch_count {
      var machine = copy fresh
      put_on(edit machine, after)
      order: List<Switch> = List.filled_by(switch_count, i => (first + i) % switch_count)
      attempts = tries(pester(edit machine, order))
      spoiled = attempts.count(attempt => attempt.stray > steady_angle or attempt.misses > 0)

      // From 45 g up, three pushes may forgive a step to the next load, if no swing is long.
      may_forgive = pushes == 3 and min(before, after) >= 3 and (before - after).abs() == 1
      expect spoiled == (if before == after { 0 } else { 1 }) or (may_forgive and spoiled == 0)
    }
  }
}

test "for a lone switch, a change of load costs at most one try, and is timed only if it does" {
  fresh = taught(each(0..8), each(2, 3))
  for load in 0..8 {
    for switch in 0..switch_count {
      var machine = copy fresh
      put_on(edit machine, load)
      events = pester(edit machine, [switch])
      spoiled = tries(events).count(attempt => attempt.stray > steady_angle or attempt.misses > 0)
      expect spoiled <= 1
      expect events.count(event => event is :thought(:measured(_, _))) == spoiled
    }
  }
}

test "two pushes that were timed for 30 g hit switch 3 with 45 g, and it never notices" {
  var machine = taught(2, 2)
  before = copy machine.brain.memory
  machine.set_clipped(:peg, true)
  expect total_grams(machine.weights) == 45
  expect aimed_hits(pester(edit machine, [2])) == [2] and machine.brain.memory == before
}

test "a new timing is slower, quicker or the same just as the load is heavier, lighter or not" {
  var machine = taught(each(0..8), 2)
  before = total_grams(machine.weights)
  put_on(edit machine, each(0..8))
  after = total_grams(machine.weights)

  _ = run(edit machine, 200, grip: Grip { from_tip: 0.0, at: polar(each(-1.2, 0.2), 230.0) })
  lessons = settle(edit machine)
    .filter_map(event => if event is :thought(:measured(_, lesson)) { lesson } else { none })
  expect lessons
    == [if after > before { :slower } else if after < before { :quicker } else { :same }]
}

test "a new weight goes unnoticed until it spoils a swing, and is then learned" {
  var machine = Machine()
  _ = pester(edit machine, [5])
  before = machine.brain.memory
  machine.set_clipped(each(Weight.all), true)
  _ = run(edit machine, 1000)
  expect machine.brain.memory == before

  events = pester(edit machine, [0])
  expect tries(events)[0].stray > 0.15
  expect events.any(event => event is :thought(:measured(_, :slower)))
  expect tries(pester(edit machine, [5])) is [Try { misses: 0, .. }]
}

test "a twang teaches it, with no switch on" {
  var machine = Machine()
  _ = run(edit machine, 200, grip: Grip { from_tip: 0.0, at: Vector { x: 120.0, y: -200.0 } })
  expect machine.brain.memory.wobble is none
  _ = settle(edit machine)
  expect machine.brain.memory.wobble?.half_period == 70
}

test "a finger that's caught while it's being timed, and shaken by hand, teaches it nothing" {
  var machine = Machine()
  machine.flip(5)
  while machine.brain.gauge.turns.size < 3 { _ = machine.advance(none) }

  // A gauge that was still reading would take this for a wobble of 0.83 s.
  for tick in 0..1000 {
    angle = 0.4 * (-F64(tick) / 1000.0).exp() * (F64(tick) * pi / 100.0).cos()
    _ = machine.advance(Grip { from_tip: 0.0, at: polar(angle, 200.0) })
  }

  expect machine.brain.memory.wobble is none
  _ = settle(edit machine)
  expect machine.brain.memory.wobble?.half_period == 70
}

test "a switch stays on for as long as the finger is held away from it" {
  var machine = Machine()
  machine.flip(5)
  _ = run(edit machine, 3000, grip: Grip { from_tip: 0.0, at: Vector { x: 0.0, y: -200.0 } })
  expect machine.panel.waiting == [5]
  expect aimed_hits(settle(edit machine)) == [5]
}

test "the player can push a switch over with the machine's own finger" {
  var machine = Machine()
  machine.flip(3)
  _ = run(edit machine, 200, grip: Grip { from_tip: 0.0, at: knob(3, 0) * 0.7 })
  events = run(edit machine, 200, grip: Grip { from_tip: 0.0, at: knob(3, 0) })
  expect events == [:pushed_over(3, :player)]
}

test "a quick shove by the player flips a switch, and doesn't pass through its knob" {
  var machine = Machine()
  machine.flip(3)
  _ = run(edit machine, 200, grip: Grip { from_tip: 0.0, at: polar(0.192, 200.0) })
  events = run(edit machine, 200, grip: Grip { from_tip: 0.0, at: polar(0.192, 380.0) })
  expect events == [:pushed_over(3, :player)]
}

test "a fingertip that's drawn back over a knob from behind doesn't flip it" {
  var machine = Machine()
  machine.flip(3)

  // It goes out between two switches, across behind the knob, and back to just short of it.
  for at in [polar(0.0, 340.0), polar(0.192, 340.0), polar(0.192, 306.0)] {
    _ = run(edit machine, 200, grip: Grip { from_tip: 0.0, at })
  }

  expect machine.panel.waiting == [3]

  // Once it's clear, it can push again.
  for radius in [270.0, 310.0] {
    _ = run(edit machine, 200, grip: Grip { from_tip: 0.0, at: polar(0.192, radius) })
  }

  expect machine.panel.waiting == []
}

type Prank = flip(Switch) | clip(Weight, Bool) | pull(i8, i8, u8) | pause(u8) | wipe

test "after any pranks, it turns everything off and goes back to sleep" (pranks: List<Prank>) {
  var machine = Machine()
  for prank in pranks {
    match prank {
      :flip(switch) => machine.flip(switch)
      :clip(weight, is_clipped) => machine.set_clipped(weight, is_clipped)
      :pull(x, y, ticks) => {
        grip = machine.finger.grip_at(Vector { x: F64(x), y: F64(y) } * 3.0)
        _ = run(edit machine, ticks, grip: grip)
      }
      :pause(ticks) => _ = run(edit machine, Int(ticks) * 2)
      :wipe => machine.forget()
    }
  }

  _ = settle(edit machine)
  expect machine.panel.waiting == []
}

test "a knob knocks aside a fingertip that meets it off center" {
  var free = Machine()
  for _ in 0..600 {
    free.finger.advance(Pose { angle: 0.192 + 0.06, reach: 300.0 }, 0, none)
  }

  var blocked = copy free
  blocked.flip(3)
  for _ in 0..20 { _ = blocked.panel.advance(none) }

  _ = free.advance(none)
  _ = blocked.advance(none)
  expect blocked.finger.bend() > free.finger.bend()
}
