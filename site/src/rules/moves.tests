import ./blueprint { Pose, ready_reach }
import ./finger { Finger }
import ./gauge { Gauge }

const sample = Wobble { half_period: 70, carry: 800 }

expect Style.two_pushes(sample).pushes()
  == [Push { start: 0, share: 555 }, Push { start: 70, share: 445 }]

expect Style.three_pushes(sample).pushes().map(push => push.share) == [308, 494, 198]

test "a move starts where the finger is, pauses between pushes, and ends where it should" {
  move = Move { from: 1.0, to: 3.0, pushes: Style.two_pushes(sample).pushes() }
  expect move.ticks() == 108
  expect [0, 38, 70, 108].map(tick => move.angle_at(tick).round_to(3)) == [1.0, 2.11, 2.11, 3.0]
}

fn standing() -> Finger {
  var finger = Finger()
  for _ in 0..240 { finger.advance(Pose { reach: ready_reach }, 0, none) }
  finger
}

fn measured(grams: Int) -> Wobble {
  var finger = standing(), gauge = Gauge()
  finger.nudge(2.0)
  loop {
    finger.advance(Pose { reach: ready_reach }, grams, none)
    if gauge.record(finger.bend()) is some(wobble) { return wobble }
  }
}

// Swings the real finger to 0.96 radians, and gives the furthest that its tip then strays.
fn stray(style: Style, grams: Int) -> F64 {
  move = plan(style, 0.0, 0.96)
  var finger = standing(), worst = 0.0
  for tick in 0..move.ticks() + 480 {
    finger.advance(Pose { angle: move.angle_at(tick), reach: ready_reach }, grams, none)
    if tick > move.ticks() { worst = max(worst, (finger.tip().angle() - 0.96).abs()) }
  }

  worst
}

test "timed pushes cancel the shaking that one shove leaves" {
  grams = each(0, 15, 30, 45, 50, 65, 80, 95)
  expect stray(:one_shove, grams) > 0.5
  expect stray(:two_pushes(measured(grams)), grams) < 0.03
  expect stray(:three_pushes(measured(grams)), grams) < 0.03
}

test "a new weight spoils the timing, and spoils three pushes less than two" {
  two = stray(:two_pushes(measured(0)), 15)
  three = stray(:three_pushes(measured(0)), 15)
  expect two > 0.2 and three < two / 2.0
}
