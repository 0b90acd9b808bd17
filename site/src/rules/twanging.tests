// A finger that's twanged or pulled hard, and then left alone, gets timed before the next swing.
import ./finger { wobble_seconds }
import ./rig { Load, Rig, carrying }
import ./switches { Switch }
import ./vector { polar }
import ./weights { total_grams }

// A machine with this load, `ticks` after these switches were flipped on.
fn busy(load: Load, switches: [Switch], ticks: Int) -> Rig {
  var rig = carrying(load)
  rig.flip(switches)
  rig.run(ticks)
  rig
}

// Holds the fingertip at an angle, and gives the furthest that this bent the finger.
fn pull(edit rig: Rig, angle: F64, radius: F64, ticks: Int) -> F64 {
  var furthest = 0.0
  for _ in 0..ticks {
    rig.hold(polar(angle, radius), ticks: 1)
    furthest = max(furthest, rig.machine.finger.bend().abs())
  }

  furthest
}

// How many ticks it takes to time the wobble rightly, or none if it goes on without a timing.
fn ticks_to_time(edit rig: Rig) -> Int? {
  for tick in 0..15 * 240 {
    for event in rig.tick() {
      :thought(:measured(wobble, _)) = event else continue
      expect wobble.seconds().is_near(wobble_seconds(total_grams(rig.machine.weights)), 1.0 / 60.0)
      return tick
    }

    if rig.machine.brain.phase is :ducking(_) | :swinging(_, _) { return none }
  }

  panic("it never stopped watching")
}

test "a twang or a pull to either side is timed, with each load and each switch on" {
  set_time_limit(120s)
  (load, switch) = (each(0..8), each(0..6))
  for ticks in [0, 240, 480] {
    var rig = busy(load, [switch], ticks)
    for angle in [-1.5, 1.5] {
      var pulled = copy rig
      _ = pull(edit pulled, angle, 250.0, 240)
      expect (ticks, angle, ticks_to_time(edit pulled) is none) == (ticks, angle, false)
    }

    rig.twang()
    expect (ticks, ticks_to_time(edit rig) is none) == (ticks, false)
  }
}

test "any twang is timed" (load: Load, switches: List<Switch>, moment: u8) {
  var rig = busy(load, switches, Int(moment) * 9)
  rig.twang()
  expect ticks_to_time(edit rig) is not none
}

test "any pull that bends it by a quarter of a radian is timed" (
  load: Load,
  switch: Switch,
  moment: u8,
  angle: i8,
  radius: u8,
  ticks: u8,
) {
  var rig = busy(load, [switch], Int(moment) * 5)
  bend = pull(edit rig, F64(angle) / 80.0, 90.0 + F64(radius), Int(ticks) * 2 + 2)
  if bend >= 0.25 { expect ticks_to_time(edit rig) is not none }
}

// Its motor tugs toward its switch, and here that ends up right under the hand.
test "a twang is timed even if the finger is hanging still when it's let go" {
  var rig = each(busy(1, [0, 3], 1245), busy(1, [0, 5], 1950))
  rig.twang()
  expect rig.machine.finger.bend().abs() < 0.02
  expect ticks_to_time(edit rig) is not none
}

test "it's done with a hold that hardly bent it within 4 s" {
  var rig = busy(each(0..8), [], 0)
  expect pull(edit rig, 0.0, 62.0, each(1, 2, 44, 88)) < 0.1
  rig.run(4 * 240 + 1)
  expect rig.machine.brain.phase is :ducking(_) | :resting
}
