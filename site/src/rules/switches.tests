fn run(edit panel: Panel, ticks: Int, press: Press? = none) {
  for _ in 0..ticks { _ = panel.advance(press) }
}

fn with_on(switches: [Switch]) -> Panel {
  var panel = Panel()
  for switch in switches { panel.flip(switch) }
  run(edit panel, 30)
  panel
}

test "switches wait in the order they were turned on" {
  expect with_on([4, 0, 2]).waiting == [4, 0, 2]
}

test "a switch that's turned off and on again goes to the back" {
  expect with_on([4, 0, 2, 4, 4]).waiting == [0, 2, 4]
}

test "a lever that's pushed short of its middle springs back" {
  var panel = with_on([3])
  run(edit panel, 100, press: Press { switch: 3, to: -1 })
  expect panel.levers[3] == -1
  run(edit panel, 30)
  expect panel.levers[3] == -throw and panel.waiting == [3]
}

test "a lever that's pushed to its middle snaps over" {
  var panel = with_on([3, 1])
  run(edit panel, 16, press: Press { switch: 3, to: 0 })
  run(edit panel, 30)
  expect panel.levers[3] == throw and panel.waiting == [1] and panel.is_still()
}

test "a deep push that's over too soon only rattles the lever" {
  var panel = with_on([3])
  run(edit panel, 8, press: Press { switch: 3, to: 100 })
  expect not panel.is_still()
  run(edit panel, 30)
  expect panel.is_on(3)
}
