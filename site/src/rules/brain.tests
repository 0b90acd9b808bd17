// Runs the brain with a finger that never bends, and gives its thoughts.
fn run(edit brain: Brain, ticks: Int, next: Switch?, is_held: Bool = false) -> List<Thought> {
  var thoughts = List<Thought>()
  for _ in 0..ticks {
    senses = Senses { next, bend: 0.0, reach: brain.pose.reach, is_held }
    if brain.think(senses) is some(thought) { thoughts.push(thought) }
  }

  thoughts
}

test "it stays in while every switch is off" {
  var brain = Brain()
  expect run(edit brain, 1000, none) == []
  expect brain.phase is :resting and brain.pose == Pose {}
}

test "it jabs three times at a switch that stays on, and then stops to watch" {
  var brain = Brain()
  thoughts = run(edit brain, 340, 5)
  expect thoughts is [:pushed, :missed(_), :missed(_), :missed(_), :tried(Try { misses: 3, .. })]
  expect brain.phase is :watching and brain.pose.angle.is_near(0.96, 1e-9)
}

test "it finishes a swing at a switch that has gone off, but doesn't jab" {
  var brain = Brain()
  _ = run(edit brain, 10, 5)
  for _ in 0..100 {
    _ = run(edit brain, 1, none)
    expect brain.pose.reach == ready_reach
  }

  expect brain.pose.angle.is_near(0.96, 1e-9)
}

test "it learns nothing from a finger that's let go without a wobble" {
  var brain = Brain()
  _ = run(edit brain, 100, none, is_held: true)
  expect brain.phase is :struggling
  expect run(edit brain, 400, none) == []
  expect brain.phase is :resting and brain.memory.wobble is none
}
