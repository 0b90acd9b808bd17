// Duels with the whole machine, a tick at a time.
import ./brain { steady_angle }
import ./duel { Standing }
import ./finger { Grip }
import ./machine { Event, Machine }
import ./moves { push_ticks }
import ./switches { Switch }
import ./vector { polar }
import ./weights { Weight }

type Bout { machine: Machine = Machine(), events: List<Event> = [] }

// Half a wobble in ticks, for each of the eight loads, which have a bit for each weight.
const best_gaps = [70, 93, 111, 127, 132, 145, 157, 169]

// With the duck, these two gaps are the best and the worst.
const duck = 2
const good = 111
const bad = 222

fn Bout.put_on(edit self, load: Int) {
  for i, weight in Weight.all { @machine.set_clipped(weight, (load >> i) % 2 == 1) }
}

fn dueling(switches: [Switch], load: Int = duck) -> Bout {
  var bout = Bout {}
  bout.put_on(load)
  bout.machine.toggle_duel()
  for switch in switches { bout.machine.flip(switch) }
  bout
}

fn Bout.run(edit self, ticks: Int, grip: Grip? = none) {
  for _ in 0..ticks { @events.append(@machine.advance(grip)) }
}

fn Bout.hold(edit self) {
  @run(200, grip: Grip { from_tip: 0.0, at: polar(0.5, 230.0) })
}

fn Bout.run_until(edit self, has_come: fn(Machine) -> Bool) {
  for _ in 0..60 * 240 {
    if has_come(@machine) { return }
    @run(1)
  }

  panic("that didn't happen within a minute")
}

fn Bout.wait_for_turn(edit self) { @run_until(it => it.offered() is not none) }

fn Bout.push_twice(edit self, gap: Size) {
  @wait_for_turn()
  @machine.push()
  @run(gap)
  @machine.push(gap: gap)
}

fn Bout.swing(edit self, gap: Size) {
  @push_twice(gap)
  @run_until(it => it.stroke?.stage == :over)
}

fn Bout.standing(self, switch: Switch) -> Standing { @machine.duel.standings[switch] }

fn Bout.was_steady(self) -> Bool {
  @events.last() is some(:stroke(:finished(_, stray))) and stray <= steady_angle
}

test "the best gap, give or take a tick, lands a steady hit at any switch, under any load" {
  (load, error) = (each(0..8), each(-1, 0, 1))
  order: List<Switch> = [0, 5, 1, 4, 2, 3]
  var bout = dueling(order, load: load)
  for switch in order {
    bout.swing(best_gaps[load] + error)
    expect bout.standing(switch) == :won(:player) and bout.was_steady()
  }

  expect bout.events.count(event => event is :duel_ended(:won)) == 1
  expect not bout.events.any(event => event is :thought(_))
}

// A page test can't show this, since its browser runs a frame just before each step.
test "presses that fall between frames make the same swing as those that fall on them" {
  (first, second) = (each(0, 3, 24), each(0, 3, 24))
  var exact = dueling([0], load: 0)
  exact.wait_for_turn()
  var between = copy exact
  exact.run(first)
  exact.swing(70)

  between.machine.push(delay: first)
  between.run(first + 70 - second)
  between.machine.push(delay: second, gap: 70)
  between.run_until(it => it.stroke?.stage == :over)
  expect between.events == exact.events and between.machine.finger == exact.machine.finger
}

// Where the fingertip points `ticks` into a swing, if the second press is heard `lag` ticks late.
fn Bout.aim_at(self, ticks: Int, gap: Size, lag: Int = 0) -> F64 {
  var bout = copy self
  bout.machine.push()
  bout.run(gap + lag)
  bout.machine.push(gap: gap)
  bout.run(ticks - gap - lag)
  expect bout.events.count(event => event is :stroke(:pushed)) == 2
  bout.machine.finger.root.angle + bout.machine.finger.bend()
}

// With the lag that play.stet allows for, nine ticks cover the 60 ms that README.md gives.
test "a second press that's heard up to nine ticks late swings the same, to a tick" {
  (load, switch) = (each(0..8), each(0..6))
  var bout = dueling([switch], load: load)
  bout.wait_for_turn()
  for gap in [best_gaps[load] - 30, best_gaps[load], best_gaps[load] + 30] {
    end = gap + push_ticks
    prompt = bout.aim_at(end, gap)
    a_tick = (bout.aim_at(end, gap + 1) - prompt).abs()
    for lag in 1..=9 {
      expect (bout.aim_at(end, gap, lag: lag) - prompt).abs() <= a_tick
    }
  }
}

test "the pushes are sized for the load at the first press, and not before or after" {
  var bout = dueling([0], load: 0)
  bout.wait_for_turn()
  bout.put_on(7)
  bout.swing(best_gaps[7])
  bout.put_on(0)
  expect bout.was_steady() and bout.machine.stroke?.grams == 95
}

test "the finger waits still in the middle, whatever it did last" {
  var bout = dueling([0, 5], load: each(0..8))
  for _ in 0..3 {
    bout.wait_for_turn()
    for _ in 0..480 {
      bout.run(1)
      expect (bout.machine.finger.tip() - polar(0.0, 256.0)).length() < 1.0
    }

    bout.swing(0)
  }

  expect bout.machine.duel.score(:machine) > 0
}

test "whatever the player's swing and its load, the machine's next move is a plain shove" {
  var bout = dueling([0], load: each(0..8))
  bout.push_twice(each(0, 10, 200, 400))
  bout.machine.flip(0)
  bout.run_until(it => it.stroke?.stage == :over)
  bout.machine.flip(0)
  bout.run_until(it => it.brain.phase is :swinging(_, _))
  :swinging(_, move) = bout.machine.brain.phase else panic("it isn't swinging")
  expect move.from == 0.0 and move.to.is_near(-0.96, 1e-9) and move.pushes.size == 1
}

test "a try that began before the duel finishes, and scores nothing" {
  var bout = Bout {}
  bout.hold()
  bout.machine.flip(5)
  bout.run_until(it => it.brain.phase is :swinging(_, _))
  bout.machine.toggle_duel()
  bout.run_until(it => it.is_asleep())
  expect bout.events.has(:pushed_over(5, :aim)) and bout.standing(5) == :turn(:player)
}

test "a switch that's flipped off and on, or a hold, at any moment of its try leaves it its turn" {
  var taught = dueling([0])
  taught.hold()
  taught.swing(bad)
  is_held = each(false, true)
  while taught.standing(0) == :turn(:machine) {
    var bout = copy taught
    bout.machine.flip(0)
    if is_held { bout.hold() } else { bout.run(600) }
    bout.machine.flip(0)
    bout.run_until(it => it.is_asleep())
    expect bout.standing(0) == :won(:machine)
    taught.run(7)
  }
}

test "a hold at any moment of the player's swing ends it, and the machine swings next" {
  var swinging = dueling([0])
  swinging.wait_for_turn()
  swinging.machine.push()
  while swinging.standing(0) == :in_stroke {
    var bout = Bout { machine: swinging.machine }
    bout.hold()
    bout.run_until(it => it.is_asleep())
    expect bout.standing(0) == :won(:machine) and not bout.events.any(event => event is :stroke(_))
    swinging.run(11)
  }
}

test "a switch that the player's hand pushes off, or that a jab at another does, isn't won" {
  var by_hand = dueling([3])
  for radius in [200.0, 330.0] {
    by_hand.run(200, grip: Grip { from_tip: 0.0, at: polar(0.192, radius) })
  }

  expect by_hand.events == [:pushed_over(3, :player)] and by_hand.standing(3) == :turn(:player)

  var wild = dueling([1, 0, 2], load: 7)
  wild.swing(270)
  expect wild.events.any(event => event is :pushed_over(0 | 2, :stray_stroke))
  expect wild.standing(0) == :turn(:player) and wild.standing(2) == :turn(:player)
  expect wild.standing(1) == :turn(:machine)
}

test "a swing from an abandoned duel wins nothing in the next, and doesn't use up the turn" {
  var swinging = dueling([0])
  swinging.push_twice(good)
  while swinging.standing(0) == :in_stroke {
    var bout = copy swinging
    bout.machine.toggle_duel()
    bout.machine.toggle_duel()
    bout.machine.push()
    bout.run(600)
    expect bout.standing(0) == :turn(:player)
    expect not bout.events.any(event => event is :thought(_) | :pushed_over(_, :player))
    swinging.run(1)
  }
}
