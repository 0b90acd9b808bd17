// Starting over with the whole machine, a tick at a time.
import ./brain { Brain }
import ./diary { Diary }
import ./machine { Event, Machine }
import ./rig { Load, Rig, just_duck }
import ./switches { Switch }
import ./tape { Tape }
import ./vector { polar }
import ./weights { Weight }

// A machine that has timed the duck, and is about to go for these switches.
fn busy(switches: [Switch]) -> Rig {
  var rig = Rig {}
  rig.teach(just_duck)
  rig.flip(switches)
  rig
}

fn cleared(switches: [Switch]) -> List<Event> {
  switches.map(switch => Event.pushed_over(switch, :clearing_up))
}

// What happened, without the fractions of an angle.
fn story(events: [Event]) -> List<Text> {
  events.filter_map(event => match event {
    :pushed_over(_, :clearing_up) => none
    :thought(:missed(_)) => "missed"
    :thought(:tried(it)) => "{it.switch} {it.pushes} {it.stray.to_degrees().to_fixed(0)}"
    else => "{event}"
  })
}

test "from any moment, it pushes off what was left on, in order, and ends up as new" {
  set_time_limit(120s)
  var owner = if each(false, true) { busy([]) } else { Rig {} }
  owner.flip([5, 0, 3, 1, 4, 2])
  while not owner.machine.is_asleep() {
    var rig = copy owner
    rig.start_over()
    var ticks = 0
    while rig.machine.clearing() != :done {
      rig.run(1)
      ticks += 1
      expect ticks < 14 * 240
    }

    expect rig.events == cleared(owner.machine.panel.waiting)
    expect rig.machine.brain == Brain() and rig.machine.panel == Machine().panel
    expect rig.machine.finger.bend().abs() < 1e-9
    expect rig.machine.finger.direction(1.0).to_degrees().abs() < 0.05

    // The page may run a few more ticks before it stops its clock.
    rig.run(24)
    expect rig.report.diary == Diary() and rig.report.tape == Tape()
    owner.run(37)
  }
}

test "at any tick of a twitch, it pushes off what was left on, and reports nothing else" {
  var owner = Rig {}
  owner.machine.set_clipped(:peg, true)
  owner.flip([0, 3])
  owner.run(1245)
  owner.twang()
  owner.run_until(it => it.brain.phase is :twitching(_))
  while owner.machine.brain.phase is :twitching(_) {
    var rig = copy owner
    rig.start_over()
    rig.run(8 * 240)
    expect rig.events == cleared([3]) and rig.machine.is_asleep()
    expect rig.machine.brain.memory.wobble is none and rig.report.diary == Diary()
    owner.run(1)
  }
}

test "it clears up any switch under any load, whatever it had been taught" {
  set_time_limit(120s)
  lessons: List<Load> = each([], [0], [1], [3], [4], [7], [7, 0, 2], [0, 7, 6])
  var owner = Rig {}
  for load in lessons { owner.teach(load) }

  for load in 0..8 {
    for switch in 0..6 {
      var rig = copy owner
      rig.flip([switch, 5 - switch])
      rig.start_over()
      rig.put_on(load)
      rig.settle()
      expect rig.events == cleared([switch, 5 - switch])
    }
  }
}

test "a newcomer's switch is tried as on a new machine, whenever it comes, under any weight" {
  set_time_limit(120s)
  weights: List<Weight> = each([], [:padlock], Weight.all)
  switch: Switch = each(1, 4)
  var fresh = Rig {}, clearing = busy([5, 0, 3])
  clearing.run(100)
  clearing.start_over()
  for weight in weights { fresh.machine.set_clipped(weight, true) }
  fresh.flip([switch])
  fresh.settle()

  while clearing.machine.clearing() != :done {
    var rig = copy clearing
    for weight in weights { rig.machine.set_clipped(weight, true) }
    rig.flip([switch])
    rig.settle()
    expect rig.events[..3] == cleared([5, 0, 3]) and story(rig.events) == story(fresh.events)
    expect rig.machine.brain.memory == fresh.machine.brain.memory
    expect (rig.report.diary.switched_off, rig.report.diary.misses)
      == (1, fresh.report.diary.misses)
    expect rig.report.diary.managed == fresh.report.diary.managed
      and rig.report.tape.marks.size == fresh.report.tape.marks.size
    clearing.run(41)
  }
}

test "a switch that's flipped off and on again is the newcomer's, even in the middle of a swing" {
  var rig = busy([5]), fresh = Rig {}
  rig.run_until(it => it.brain.phase is :swinging(_, _))
  rig.start_over()
  rig.flip([5, 5])
  rig.settle()
  fresh.flip([5])
  fresh.settle()
  expect rig.events.size == fresh.events.size and story(rig.events) == story(fresh.events)
}

test "a switch that's flipped straight into the fingertip goes off again, and is tallied" {
  var rig = busy([])
  if each(false, true) {
    rig.hold(polar(-0.576, 320.0), ticks: 124)
    rig.start_over()
  } else {
    rig.flip([1])
    rig.start_over()
    rig.run_until(it => it.panel.waiting.is_empty())
  }

  rig.flip([1])
  rig.settle()
  expect rig.events.last() == :pushed_over(1, :in_passing)
  expect rig.report.diary.switched_off == 1 and rig.report.diary.managed.size == 0
}

test "a newcomer's pull is timed and remembered, and the clearing up goes on after it" {
  var rig = busy([5, 0])
  rig.start_over()
  rig.run(300)
  rig.pull()
  expect rig.machine.clearing() == :interrupted
  rig.settle()
  expect rig.events[0] is :thought(:measured(_, :first)) and rig.events[1..] == cleared([5, 0])
  expect rig.machine.brain.memory.wobble?.half_period == 70
}

test "a newcomer's hold puts no old peak or switch on the pen chart" {
  var rig = busy([5])
  rig.start_over()
  rig.run(each(0, 300))
  rig.pull()
  expect rig.report.tape.now == 200 and rig.report.tape.marks.is_empty()
  expect rig.report.tape.samples.all(sample => sample.goal is none)
}

test "all six switches are ticked only once the newcomer has turned them all on" {
  var rig = busy([0, 1, 2, 3, 4])
  rig.start_over()
  rig.flip([5])
  for switch in 0..5 {
    rig.run(1)
    expect not rig.report.diary.managed.has(:all_on)
    rig.flip([switch, switch])
  }

  rig.run(1)
  expect rig.report.diary.managed.has(:all_on)
}

test "a newcomer's duel gets no score from the switches that were left on, and then offers them" {
  var rig = busy([5, 0])
  rig.start_over()
  rig.machine.toggle_duel()
  rig.flip([2])
  rig.wait_for_turn()
  expect rig.machine.offered() == 2 and rig.events == cleared([5, 0])
  expect rig.machine.duel.standings.all(standing => standing == :turn(:player))
  rig.flip([2, 5])
  rig.run(240)
  expect rig.machine.offered() == 5
}

test "a duel that's cut short never ends, even as its last jab lands" {
  var owner = busy([0, 1, 2, 3, 4, 5])
  owner.machine.toggle_duel()
  for _ in 0..6 { owner.push_twice(111) }

  while owner.machine.duel.is_on() {
    var rig = copy owner
    rig.start_over()
    rig.settle()
    expect rig.events == cleared([5])
    owner.run(1)
  }

  expect owner.events.has(:duel_ended(:won))
}
