// Starting over with the whole machine, a tick at a time.
import ./brain { Brain }
import ./diary { Diary }
import ./finger { Grip }
import ./hand { Hand }
import ./machine { Event, Machine }
import ./switches { Switch }
import ./tape { Tape }
import ./vector { polar }
import ./weights { Weight }

type Visit {
  machine: Machine = Machine(),
  events: List<Event> = [],
  diary: Diary = Diary(),
  tape: Tape = Tape(),
}

fn Visit.run(edit self, ticks: Int, grip: Grip? = none) {
  for _ in 0..ticks {
    events = @machine.advance(grip)
    @diary.record(events, @machine, Hand())
    @tape.record(@machine)
    @events.append(events)
  }
}

fn Visit.run_until(edit self, has_come: fn(Machine) -> Bool) {
  for _ in 0..60 * 240 {
    if has_come(@machine) { return }
    @run(1)
  }

  panic("that didn't happen within a minute")
}

fn Visit.settle(edit self) { @run_until(it => it.is_asleep()) }

fn Visit.flip(edit self, switches: [Switch]) {
  for switch in switches { @machine.flip(switch) }
}

fn Visit.pull(edit self) {
  @run(200, grip: Grip { from_tip: 0.0, at: polar(0.5, 230.0) })
}

fn Visit.start_over(edit self) {
  @machine.start_over()
  self = Visit { machine: @machine }
}

// A machine that has timed the duck, and is about to go for these switches.
fn busy(switches: [Switch]) -> Visit {
  var visit = Visit {}
  visit.machine.set_clipped(:duck, true)
  visit.pull()
  visit.settle()
  visit.flip(switches)
  visit
}

fn cleared(switches: [Switch]) -> List<Event> {
  switches.map(switch => Event.pushed_over(switch, :clearing_up))
}

// What happened, without the fractions of an angle.
fn story(events: [Event]) -> List<Text> {
  events.filter_map(event => match event {
    :pushed_over(_, :clearing_up) => none
    :thought(:missed(_)) => "missed"
    :thought(:tried(it)) => "{it.switch} {it.pushes} {it.stray.to_degrees().to_fixed(0)}"
    else => "{event}"
  })
}

test "from any moment, it pushes off what was left on, in order, and ends up as new" {
  set_time_limit(120s)
  var owner = if each(false, true) { busy([]) } else { Visit {} }
  owner.flip([5, 0, 3, 1, 4, 2])
  while not owner.machine.is_asleep() {
    var visit = copy owner
    visit.start_over()
    var ticks = 0
    while visit.machine.is_starting_over() {
      visit.run(1)
      ticks += 1
      expect ticks < 14 * 240
    }

    expect visit.events == cleared(owner.machine.panel.waiting)
    expect visit.machine.brain == Brain() and visit.machine.panel == Machine().panel
    expect visit.machine.finger.bend().abs() < 1e-9
    expect visit.machine.finger.direction(1.0).to_degrees().abs() < 0.05

    // The page may run a few more ticks before it stops its clock.
    visit.run(24)
    expect visit.diary == Diary() and visit.tape == Tape()
    owner.run(37)
  }
}

// The eight loads are numbered from 0, with a bit for each weight.
fn Visit.put_on(edit self, load: Int) {
  for i, weight in Weight.all { @machine.set_clipped(weight, (load >> i) % 2 == 1) }
}

test "it clears up any switch under any load, whatever it had been taught" {
  set_time_limit(120s)
  lessons: List<Int> = each([], [0], [1], [3], [4], [7], [7, 0, 2], [0, 7, 6])
  var owner = Visit {}
  for load in lessons {
    owner.put_on(load)
    owner.pull()
    owner.settle()
  }

  for load in 0..8 {
    for switch in 0..6 {
      var visit = copy owner
      visit.flip([switch, 5 - switch])
      visit.start_over()
      visit.put_on(load)
      visit.settle()
      expect visit.events == cleared([switch, 5 - switch])
    }
  }
}

test "a newcomer's switch is tried as on a new machine, whenever it comes, under any weight" {
  set_time_limit(120s)
  weights: List<Weight> = each([], [:padlock], Weight.all)
  switch: Switch = each(1, 4)
  var fresh = Visit {}, clearing = busy([5, 0, 3])
  clearing.run(100)
  clearing.start_over()
  for weight in weights { fresh.machine.set_clipped(weight, true) }
  fresh.flip([switch])
  fresh.settle()

  while clearing.machine.is_starting_over() {
    var visit = copy clearing
    for weight in weights { visit.machine.set_clipped(weight, true) }
    visit.flip([switch])
    visit.settle()
    expect visit.events[..3] == cleared([5, 0, 3]) and story(visit.events) == story(fresh.events)
    expect visit.machine.brain.memory == fresh.machine.brain.memory
    expect (visit.diary.switched_off, visit.diary.misses) == (1, fresh.diary.misses)
    expect visit.diary.managed == fresh.diary.managed
      and visit.tape.marks.size == fresh.tape.marks.size
    clearing.run(41)
  }
}

test "a switch that's flipped off and on again is the newcomer's, even in the middle of a swing" {
  var visit = busy([5]), fresh = Visit {}
  visit.run_until(it => it.brain.phase is :swinging(_, _))
  visit.start_over()
  visit.flip([5, 5])
  visit.settle()
  fresh.flip([5])
  fresh.settle()
  expect visit.events.size == fresh.events.size and story(visit.events) == story(fresh.events)
}

test "a switch that's flipped straight into the fingertip goes off again, and is tallied" {
  var visit = busy([])
  if each(false, true) {
    visit.run(124, grip: Grip { from_tip: 0.0, at: polar(-0.576, 320.0) })
    visit.start_over()
  } else {
    visit.flip([1])
    visit.start_over()
    visit.run_until(it => it.panel.waiting.is_empty())
  }

  visit.flip([1])
  visit.settle()
  expect visit.events.last() == :pushed_over(1, :in_passing)
  expect visit.diary.switched_off == 1 and visit.diary.managed.size == 0
}

test "a newcomer's pull is timed and remembered, and the clearing up goes on after it" {
  var visit = busy([5, 0])
  visit.start_over()
  visit.run(300)
  visit.pull()
  expect visit.machine.is_starting_over()
  visit.settle()
  expect visit.events[0] is :thought(:measured(_, :first)) and visit.events[1..] == cleared([5, 0])
  expect visit.machine.brain.memory.wobble?.half_period == 70
}

test "a newcomer's hold puts no old peak or switch on the pen chart" {
  var visit = busy([5])
  visit.start_over()
  visit.run(each(0, 300))
  visit.pull()
  expect visit.tape.now == 200 and visit.tape.marks.is_empty()
  expect visit.tape.samples.all(sample => sample.goal is none)
}

test "all six switches are ticked only once the newcomer has turned them all on" {
  var visit = busy([0, 1, 2, 3, 4])
  visit.start_over()
  visit.flip([5])
  for switch in 0..5 {
    visit.run(1)
    expect not visit.diary.managed.has(:all_on)
    visit.flip([switch, switch])
  }

  visit.run(1)
  expect visit.diary.managed.has(:all_on)
}

test "a newcomer's duel gets no score from the switches that were left on, and then offers them" {
  var visit = busy([5, 0])
  visit.start_over()
  visit.machine.toggle_duel()
  visit.flip([2])
  visit.run_until(it => it.offered() is not none)
  expect visit.machine.offered() == 2 and visit.events == cleared([5, 0])
  expect visit.machine.duel.standings.all(standing => standing == :turn(:player))
  visit.flip([2, 5])
  visit.run(240)
  expect visit.machine.offered() == 5
}

test "a duel that's cut short never ends, even as its last jab lands" {
  var owner = busy([0, 1, 2, 3, 4, 5])
  owner.machine.toggle_duel()
  for _ in 0..6 {
    owner.run_until(it => it.offered() is not none)
    owner.machine.push()
    owner.run(111)
    owner.machine.push(gap: 111)
  }

  while owner.machine.duel.is_on() {
    var visit = copy owner
    visit.start_over()
    visit.settle()
    expect visit.events == cleared([5])
    owner.run(1)
  }

  expect owner.events.has(:duel_ended(:won))
}
