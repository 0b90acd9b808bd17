// Duels with the whole machine, a tick at a time.
import ./brain { steady_angle }
import ./duel { Standing }
import ./moves { push_ticks }
import ./rig { Load, Rig, carrying, just_duck }
import ./switches { Switch }
import ./vector { polar }

// Half a wobble in ticks, for each of the eight loads.
const best_gaps = [70, 93, 111, 127, 132, 145, 157, 169]

// With the duck, these two gaps are the best and the worst.
const good = 111
const bad = 222

fn dueling(switches: [Switch], load: Load = just_duck) -> Rig {
  var rig = carrying(load)
  rig.machine.toggle_duel()
  rig.flip(switches)
  rig
}

fn standing(rig: Rig, switch: Switch) -> Standing { rig.machine.duel.standings[switch] }

fn was_steady(rig: Rig) -> Bool {
  rig.events.last() is some(:stroke(:finished(_, stray))) and stray <= steady_angle
}

test "the best gap, give or take a tick, lands a steady hit at any switch, under any load" {
  (load, error) = (each(0..8), each(-1, 0, 1))
  order: List<Switch> = [0, 5, 1, 4, 2, 3]
  var rig = dueling(order, load: load)
  for switch in order {
    rig.swing(best_gaps[load] + error)
    expect standing(rig, switch) == :won(:player) and was_steady(rig)
  }

  expect rig.events.count(event => event is :duel_ended(:won)) == 1
  expect not rig.events.any(event => event is :thought(_))
}

// A page test can't show this, since its browser runs a frame just before each step.
test "presses that fall between frames make the same swing as those that fall on them" {
  (first, second) = (each(0, 3, 24), each(0, 3, 24))
  var exact = dueling([0], load: 0)
  exact.wait_for_turn()
  var between = copy exact
  exact.run(first)
  exact.swing(70)

  between.machine.first_push(first)
  between.run(first + 70 - second)
  between.machine.second_push(70)
  between.run_until(it => it.stroke?.stage == :over)
  expect between.events == exact.events and between.machine.finger == exact.machine.finger
}

// Where the fingertip points `ticks` into a swing, if the second press is heard `lag` ticks late.
fn aim_at(waiting: Rig, ticks: Int, gap: Size, lag: Int = 0) -> F64 {
  var rig = copy waiting
  rig.machine.first_push(0)
  rig.run(gap + lag)
  rig.machine.second_push(gap)
  rig.run(ticks - gap - lag)
  expect rig.events.count(event => event is :stroke(:pushed)) == 2
  rig.machine.finger.root.angle + rig.machine.finger.bend()
}

// With the lag that play.stet allows for, nine ticks cover the 60 ms that README.md gives.
test "a second press that's heard up to nine ticks late swings the same, to a tick" {
  (load, switch) = (each(0..8), each(0..6))
  var rig = dueling([switch], load: load)
  rig.wait_for_turn()
  for gap in [best_gaps[load] - 30, best_gaps[load], best_gaps[load] + 30] {
    end = gap + push_ticks
    prompt = aim_at(rig, end, gap)
    a_tick = (aim_at(rig, end, gap + 1) - prompt).abs()
    for lag in 1..=9 {
      expect (aim_at(rig, end, gap, lag: lag) - prompt).abs() <= a_tick
    }
  }
}

test "the pushes are sized for the load at the first press, and not before or after" {
  var rig = dueling([0], load: 0)
  rig.wait_for_turn()
  rig.put_on(7)
  rig.swing(best_gaps[7])
  rig.put_on(0)
  expect was_steady(rig) and rig.machine.stroke?.grams == 95
}

test "the finger waits still in the middle, whatever it did last" {
  var rig = dueling([0, 5], load: each(0..8))
  for _ in 0..3 {
    rig.wait_for_turn()
    for _ in 0..480 {
      rig.run(1)
      expect (rig.machine.finger.tip() - polar(0.0, 256.0)).length() < 1.0
    }

    rig.swing(0)
  }

  expect rig.machine.duel.score(:machine) > 0
}

test "whatever the player's swing and its load, the machine's next move is a plain shove" {
  var rig = dueling([0], load: each(0..8))
  rig.push_twice(each(0, 10, 200, 400))
  rig.machine.flip(0)
  rig.run_until(it => it.stroke?.stage == :over)
  rig.machine.flip(0)
  rig.run_until(it => it.brain.phase is :swinging(_, _))
  :swinging(_, move) = rig.machine.brain.phase else panic("it isn't swinging")
  expect move.from == 0.0 and move.to.is_near(-0.96, 1e-9) and move.pushes.size == 1
}

test "a try that began before the duel finishes, and scores nothing" {
  var rig = Rig {}
  rig.pull()
  rig.machine.flip(5)
  rig.run_until(it => it.brain.phase is :swinging(_, _))
  rig.machine.toggle_duel()
  rig.settle()
  expect rig.events.has(:pushed_over(5, :aim)) and standing(rig, 5) == :turn(:player)
}

test "a switch that's flipped off and on, or a hold, at any moment of its try leaves it its turn" {
  var taught = dueling([0])
  taught.pull()
  taught.swing(bad)
  is_held = each(false, true)
  while standing(taught, 0) == :turn(:machine) {
    var rig = copy taught
    rig.machine.flip(0)
    if is_held { rig.pull() } else { rig.run(600) }
    rig.machine.flip(0)
    rig.settle()
    expect standing(rig, 0) == :won(:machine)
    taught.run(7)
  }
}

test "a hold at any moment of the player's swing ends it, and the machine swings next" {
  var swinging = dueling([0])
  swinging.wait_for_turn()
  swinging.machine.first_push(0)
  while standing(swinging, 0) == :in_stroke {
    var rig = Rig { machine: swinging.machine }
    rig.pull()
    rig.settle()
    expect standing(rig, 0) == :won(:machine) and not rig.events.any(event => event is :stroke(_))
    swinging.run(11)
  }
}

test "a switch that the player's hand pushes off, or that a jab at another does, isn't won" {
  var by_hand = dueling([3])
  for radius in [200.0, 330.0] { by_hand.hold(polar(0.192, radius)) }

  expect by_hand.events == [:pushed_over(3, :player)] and standing(by_hand, 3) == :turn(:player)

  var wild = dueling([1, 0, 2], load: 7)
  wild.swing(270)
  expect wild.events.any(event => event is :pushed_over(0 | 2, :stray_stroke))
  expect standing(wild, 0) == :turn(:player) and standing(wild, 2) == :turn(:player)
  expect standing(wild, 1) == :turn(:machine)
}

test "a swing from an abandoned duel wins nothing in the next, and doesn't use up the turn" {
  var swinging = dueling([0])
  swinging.push_twice(good)
  while standing(swinging, 0) == :in_stroke {
    var rig = copy swinging
    rig.machine.toggle_duel()
    rig.machine.toggle_duel()
    rig.machine.first_push(0)
    rig.machine.second_push(0)
    rig.run(600)
    expect standing(rig, 0) == :turn(:player)
    expect not rig.events.any(event => event is :thought(_) | :pushed_over(_, :player))
    swinging.run(1)
  }
}
