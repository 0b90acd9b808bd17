import ./moves { Push }

// Runs a stroke with a finger that never bends.
fn run(edit stroke: Stroke, ticks: Int, next: Switch?) -> List<Beat> {
  var beats = List<Beat>()
  for _ in 0..ticks {
    if stroke.advance(next, 0.0) is some(beat) { beats.push(beat) }
  }

  beats
}

test "the second press makes the second push, a third does nothing, and there's one jab" {
  var stroke = Stroke(5, 30, 0)
  expect run(edit stroke, 100, 5) == [:pushed]
  stroke.press(100)
  expect run(edit stroke, 1, 5) == [:pushed]
  stroke.press(101)
  expect run(edit stroke, 1000, 5) is [:missed, :finished(5, _)]

  // With 30 g, 91% of a swing is left in the next.
  expect stroke.move.pushes == [Push { start: 0, share: 523 }, Push { start: 100, share: 477 }]
}

test "the second push comes by itself after a second and a half" {
  var stroke = Stroke(0, 0, 0)
  expect run(edit stroke, 360, 0) == [:pushed]
  expect run(edit stroke, 1, 0) == [:pushed]
  stroke.press(361)
  expect run(edit stroke, 1000, 0) is [:missed, :finished(0, _)]
}

test "it doesn't jab at a switch that's no longer the next" {
  var stroke = Stroke(5, 30, 0)
  while stroke.stage != :over {
    expect not run(edit stroke, 1, 2).has(:missed)
    expect stroke.pose.reach == ready_reach
  }
}
