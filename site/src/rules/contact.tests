import ./switches { throw }

// A fingertip `out` from the pivot toward the last switch, and `aside` clockwise of that line.
fn contact_at(out: F64, aside: F64) -> Contact? {
  var panel = Panel()
  panel.flip(5)
  while panel.levers[5] > -throw { _ = panel.advance(none) }
  find(polar(0.96, out) + polar(0.96 + 1.570796, aside), panel)
}

test "a knob travels from 308 to 352 from the pivot, along its own switch's line" {
  for switch, angle in [-0.96, -0.576, -0.192, 0.192, 0.576, 0.96] {
    for (lever, radius) in [(-throw, 308.0), (0, 330.0), (throw, 352.0)] {
      at = knob(switch, lever)
      expect at.x.is_near(radius * angle.sin(), 1e-9) and at.y.is_near(-radius * angle.cos(), 1e-9)
    }
  }
}

test "the fingertip has to reach the knob, which rests 308 from the pivot" {
  expect contact_at(281.0, 0.0) is none and contact_at(308.0, 27.0) is none
  expect contact_at(283.05, 0.0) == Contact { press: Press { switch: 5, to: -210 }, skid: 0.0 }
}

test "a fingertip that's off center pushes less far, and skids away" {
  expect contact_at(300.05, 24.0) == Contact { press: Press { switch: 5, to: -200 }, skid: 0.06 }
  expect contact_at(300.05, -24.0)?.skid == -0.06
}

test "a fingertip behind the knob doesn't push it" { expect contact_at(320.0, 0.0) is none }
