test "it counts to the nearest tick, and never below zero" {
  stopwatch = Stopwatch(5000.0)
  expect [5290.0, 5289.0, 4900.0].map(now => stopwatch.ticks_at(now, 1.0)) == [70, 69, 0]
}

test "each stretch counts at its own speed" {
  var stopwatch = Stopwatch(5000.0)
  stopwatch.count_up_to(5200.0, 1.0)
  stopwatch.count_up_to(6200.0, 0.3)

  // 200, 300 and 100 ms make 0.6 s.
  expect stopwatch.ticks_at(6300.0, 1.0) == 144
}
