import test_tabs { css, wait }
import ../helpers { open_muted }

with test_tabs

test "the score shows a wild swing and then a steady one" {
  tab = open_muted()
  expect tab.texts(css(".tally")) == ["0 switched off, 0 jabs missed"]
  expect tab.count(css(".no-swings")) == 1 and tab.texts(css(".managed")) == ["0 of 8"]

  tab.click("Switch 6")
  wait(10s)
  expect tab.texts(css(".tally")) == ["1 switched off, 3 jabs missed"]
  expect tab.texts(css(".bars li")) == ["38° ●", "0° ●●"]
  expect tab.name_of(css(".bars li.hit")) == "Switch 6, 2 pushes, hit, 0° off"
  expect tab.attribute(css(".bars li:first-child .bar"), "style") == "height: 32px;"
  expect tab.texts(css(".done")) == ["Make it miss (done)", "Let it land a steady swing (done)"]
  expect tab.texts(css(".managed")) == ["2 of 8"]
}

test "a hold that never moves is timed, but isn't a twang" {
  tab = open_muted()
  tab.click("Hold it")
  wait(1.5s)
  tab.click("Hold it")
  wait(8s)
  expect tab.texts(css(".figures dd"))[0] == "0.58 s"
  expect tab.texts(css(".managed")) == ["0 of 8"]
}
