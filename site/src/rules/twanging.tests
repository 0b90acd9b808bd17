// A finger that's twanged or pulled hard, and then left alone, gets timed before the next swing.
import ./finger { Grip, wobble_seconds }
import ./hand { Hand }
import ./machine { Machine }
import ./switches { Switch }
import ./vector { polar }
import ./weights { Weight, total_grams }

// The eight loads have a bit for each weight.
type Load = Int where 0 <= it < 8

fn pestered(load: Load, switches: [Switch], ticks: Int) -> Machine {
  var machine = Machine()
  for i, weight in Weight.all { machine.set_clipped(weight, (load >> i) % 2 == 1) }
  for switch in switches { machine.flip(switch) }
  for _ in 0..ticks { _ = machine.advance(none) }
  machine
}

fn twang(edit machine: Machine) {
  var hand = Hand()
  hand.twang(machine.finger)
  while hand.grip is not none {
    _ = machine.advance(hand.grip)
    hand.advance()
  }
}

// Holds the fingertip at an angle, and gives the furthest that this bent the finger.
fn pull(edit machine: Machine, angle: F64, radius: F64, ticks: Int) -> F64 {
  var furthest = 0.0
  for _ in 0..ticks {
    _ = machine.advance(Grip { from_tip: 0.0, at: polar(angle, radius) })
    furthest = max(furthest, machine.finger.bend().abs())
  }

  furthest
}

// How many ticks it takes to time the wobble rightly, or none if it goes on without a timing.
fn ticks_to_time(edit machine: Machine) -> Int? {
  for tick in 0..15 * 240 {
    for event in machine.advance(none) {
      :thought(:measured(wobble, _)) = event else continue
      expect wobble.seconds().is_near(wobble_seconds(total_grams(machine.weights)), 1.0 / 60.0)
      return tick
    }

    if machine.brain.phase is :ducking(_) | :swinging(_, _) { return none }
  }

  panic("it never stopped watching")
}

test "a twang or a pull to either side is timed, with each load and each switch on" {
  set_time_limit(120s)
  (load, switch) = (each(0..8), each(0..6))
  for ticks in [0, 240, 480] {
    var machine = pestered(load, [switch], ticks)
    for angle in [-1.5, 1.5] {
      var pulled = copy machine
      _ = pull(edit pulled, angle, 250.0, 240)
      expect (ticks, angle, ticks_to_time(edit pulled) is none) == (ticks, angle, false)
    }

    twang(edit machine)
    expect (ticks, ticks_to_time(edit machine) is none) == (ticks, false)
  }
}

test "any twang is timed" (load: Load, switches: List<Switch>, moment: u8) {
  var machine = pestered(load, switches, Int(moment) * 9)
  twang(edit machine)
  expect ticks_to_time(edit machine) is not none
}

test "any pull that bends it by a quarter of a radian is timed" (
  load: Load,
  switch: Switch,
  moment: u8,
  angle: i8,
  radius: u8,
  ticks: u8,
) {
  var machine = pestered(load, [switch], Int(moment) * 5)
  bend = pull(edit machine, F64(angle) / 80.0, 90.0 + F64(radius), Int(ticks) * 2 + 2)
  if bend >= 0.25 { expect ticks_to_time(edit machine) is not none }
}

// Its motor tugs toward its switch, and here that ends up right under the hand.
test "a twang is timed even if the finger is hanging still when it's let go" {
  var machine = each(pestered(1, [0, 3], 1245), pestered(1, [0, 5], 1950))
  twang(edit machine)
  expect machine.finger.bend().abs() < 0.02
  expect ticks_to_time(edit machine) is not none
}

test "it's done with a hold that hardly bent it within 4 s" {
  var machine = pestered(each(0..8), [], 0)
  expect pull(edit machine, 0.0, 62.0, each(1, 2, 44, 88)) < 0.1
  for _ in 0..4 * 240 + 1 { _ = machine.advance(none) }
  expect machine.brain.phase is :ducking(_) | :resting
}
