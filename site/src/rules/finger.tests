import ./blueprint { ready_reach, ticks_a_second }

const upright = Pose { reach: ready_reach }

fn run(edit finger: Finger, ticks: Int, pose: Pose, grams: Int = 0, grip: Grip? = none) {
  for _ in 0..ticks { finger.advance(pose, grams, grip) }
}

fn standing() -> Finger {
  var finger = Finger()
  run(edit finger, ticks_a_second, upright)
  finger
}

// Times five whole wobbles by when the tip crosses the middle going right.
fn timed_wobble(grams: Int) -> F64 {
  var finger = standing(), crossings = List<Int>()
  finger.nudge(3.0)
  for tick in 0..10 * ticks_a_second {
    was_left = finger.tip().x < 0.0
    finger.advance(upright, grams, none)
    if was_left and finger.tip().x >= 0.0 { crossings.push(tick) }
  }

  F64(crossings[5] - crossings[0]) / 5.0 * tick_seconds
}

test "weights slow the wobble by the square root of the mass" {
  expect timed_wobble(0).is_near(0.586, 0.005)
  expect timed_wobble(60).is_near(2.0 * 0.586, 0.01)
  for grams in [0, 15, 95] {
    expect timed_wobble(grams).is_near(wobble_seconds(grams), 0.01)
  }
}

test "a heavier finger droops further" {
  var light = standing(), heavy = standing()
  for step in 1..=100 {
    leaning = Pose { angle: F64(step) / 100.0, reach: ready_reach }
    run(edit light, 200, leaning)
    run(edit heavy, 200, leaning, grams: 80)
  }

  expect light.bend().is_near(0.022, 0.005) and heavy.bend().is_near(0.11, 0.01)
}

test "the sleeve stops any wobble" (grams: u8) {
  var finger = standing()
  finger.nudge(9.0)
  run(edit finger, ticks_a_second, Pose {}, grams: grams)
  expect finger.bend().abs() < 0.001
}

test "the part that's held follows the hand" {
  var finger = standing()
  grip = finger.grip_at(Vector { y: -192.0 })
  expect grip.from_tip == 64.0

  hand = Vector { x: 120.0, y: -150.0 }
  run(edit finger, 2 * ticks_a_second, upright, grip: Grip { ..grip, at: hand })
  expect finger.joints().any(joint => (joint - hand).length() < 14.0)
}

test "no pull tears the finger out, or drags it into the box" (pulls: List<(i16, i16)>) {
  var finger = standing()
  for (x, y) in pulls {
    grip = finger.grip_at(Vector { x: F64(x), y: F64(y) })
    run(edit finger, 40, upright, grip: grip)
    run(edit finger, 20, upright)
    expect finger.tip().length() <= 345.001 and finger.tip().y < 40.0
  }
}
