import test_tabs { BrowserTab, css, wait }
import ../helpers { figures, line, open_muted }

with test_tabs

// The height of the added-up wobble in the right half of its picture.
fn late_wobble(tab: BrowserTab) -> F64 {
  line(tab, ".sum").filter(point => point.0 > 185.0).map(point => point.1.abs()).max() else 0.0
}

fn twang(tab: BrowserTab) {
  tab.click("Twang it")
  wait(6s)
}

test "an untaught machine plans one shove" {
  tab = open_muted()
  expect tab.is_visible("Next move: one big shove")
  expect figures(tab) == ["Not yet", "0.59 s", "100%"] and late_wobble(tab) > 15.0
}

test "a taught machine plans two pushes half a wobble apart, which cancel" {
  tab = open_muted()
  twang(tab)
  expect tab.is_visible("Next move: two timed pushes")
  expect figures(tab) == ["0.58 s", "0.59 s", "1%"] and late_wobble(tab) < 0.3
  expect tab.texts(css(".share")) == ["54%", "46%"]
  expect tab.texts(css(".start")) == ["0.00 s", "0.29 s"]
}

test "a weight changes the real wobble at once, and the plan only once it's measured" {
  tab = open_muted()
  twang(tab)
  tab.click("Clothes peg, 15 g")
  tab.click("Padlock, 50 g")
  expect tab.is_visible("Real, with 65 g")
  expect figures(tab) == ["0.58 s", "1.21 s", "71%"] and late_wobble(tab) > 15.0
  expect tab.texts(css(".start")) == ["0.00 s", "0.29 s"]

  twang(tab)
  expect figures(tab) == ["1.21 s", "1.21 s", "0%"]
  expect tab.texts(css(".start")) == ["0.00 s", "0.60 s"]

  tab.click("Padlock, 50 g")
  twang(tab)
  expect tab.is_visible("Next move: three wary pushes")
  expect tab.texts(css(".share")) == ["28%", "50%", "22%"]
}
