import math { pi }

// A wobble about `middle` that turns every `half_period` ticks, and keeps `carry` of each swing.
fn wave(tick: Int, half_period: Int, carry: F64, middle: F64 = 0.0) -> F64 {
  swings = F64(tick) / F64(half_period)
  middle + 0.5 * carry.pow(swings) * (swings * pi + 1.0).cos()
}

fn first_reading(bends: [F64]) -> Wobble? {
  var gauge = Gauge()
  for bend in bends {
    if gauge.record(bend) is some(wobble) { return wobble }
  }

  none
}

test "it finds a wobble's timing and fading, whatever the droop" (half: HalfPeriod, droop: i8) {
  bends = List.filled_by(2000, tick => wave(tick, half, 0.85, middle: F64(droop) / 500.0))
  wobble = first_reading(bends) else panic("no reading")
  expect wobble.half_period == half and (wobble.carry - 850).abs() <= 2
}

test "a finger that's still, creeping or barely trembling gives no reading" {
  expect first_reading(List.filled(2000, 0.2)) is none
  expect first_reading(List.filled_by(2000, tick => F64(tick) / 1000.0)) is none
  expect first_reading(List.filled_by(2000, tick => wave(tick, 70, 0.85) / 500.0)) is none
}

test "a wobble that grows is being driven, and gives no reading" {
  expect first_reading(List.filled_by(2000, tick => wave(tick, 70, 1.1))) is none
}

test "when the wobble changes partway through, it reports the new one and not a blend" {
  early = List.filled_by(140, tick => wave(tick, 70, 0.85))
  late = List.filled_by(900, tick => wave(tick, 120, 0.85) * 0.85 * 0.85)
  expect first_reading(early + late)?.half_period == 120
}

test "it reports how much of each swing is left, and notes the peaks themselves" {
  carry = each(550, 700, 900, 990)
  var gauge = Gauge(), tick = 0
  while gauge.record(wave(tick, 100, F64(carry) / 1000.0)) is none { tick += 1 }
  expect wobble_of(gauge.turns) == Wobble { half_period: 100, carry }
  for turn in gauge.turns {
    [before, peak, after] = [-1, 0, 1].map(step => wave(turn.tick + step, 100, F64(carry) / 1000.0))
      else panic("there are three")
    expect turn.bend == peak and peak.abs() > max(before.abs(), after.abs())
  }
}

test "swings that keep time but don't fade steadily were knocked, and give no reading" {
  turns = [(0, 0.5), (70, -0.4), (140, 0.32)].map(((tick, bend)) => Turn { tick, bend })
  expect wobble_of(turns + [Turn { tick: 210, bend: -0.256 }])
    == Wobble { half_period: 70, carry: 800 }
  expect wobble_of(turns + [Turn { tick: 210, bend: -0.2 }]) is none
}
