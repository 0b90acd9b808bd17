import ./blueprint { Pose, ready_reach }
import ./finger { Finger }
import ./gauge { Wobble }
import ./moves { Move, Style }

// Makes a small move with the real finger, and gives the size of its first swing afterward.
fn real_shake(pushes: List<Push>, grams: Int) -> F64 {
  move = Move { from: 0.0, to: 0.1, pushes }
  var finger = Finger(), bends = List<F64>()
  for tick in -240..move.ticks() + 340 {
    finger.advance(Pose { angle: move.angle_at(tick), reach: ready_reach }, grams, none)
    if tick > move.ticks() { bends.push(finger.bend()) }
  }

  (bends.max() else 0.0) - (bends.min() else 0.0)
}

test "the forecast agrees with the real finger, whatever it carries" {
  grams = each(0, 15, 30, 50, 95)
  bare = Wobble { half_period: 70, carry: 863 }
  pushes = each(Style.one_shove, Style.two_pushes(bare), Style.three_pushes(bare)).pushes()
  real = real_shake(pushes, grams) / real_shake(Style.one_shove.pushes(), grams)
  expect leftover(pushes, grams).is_near(real, 0.06)
}
