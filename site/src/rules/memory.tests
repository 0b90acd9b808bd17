fn timed(half_period: u8) -> Wobble { Wobble { half_period: half_period, carry: 900 } }

test "it shoves, then uses two pushes, and then three once it has been fooled twice" {
  var memory = Memory()
  expect memory.style() == :one_shove
  expect memory.learn(timed(70)) == :first and memory.style() == :two_pushes(timed(70))
  expect memory.learn(timed(71)) == :same and memory.style() == :two_pushes(timed(71))
  expect memory.learn(timed(93)) == :slower and memory.style() == :two_pushes(timed(93))
  expect memory.learn(timed(70)) == :quicker and memory.style() == :three_pushes(timed(70))
}
