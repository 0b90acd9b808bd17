import test_tabs { css, wait }
import ../helpers { line, number_in, open_muted }

with test_tabs

test "the chart shows the motor stop at switch 6, the tip overshoot it, and four timed peaks" {
  tab = open_muted()
  expect line(tab, ".tip-line") == []
  tab.click("Switch 6")
  wait(3s)

  // Switch 6 is at 0.96 radians, which is drawn 38.4 above the middle.
  expect line(tab, ".root-line").map(point => point.1).min() == -38.4
  expect line(tab, ".tip-line").any(point => point.1 < -60.0)
  expect (tab.attribute(css(".goal"), "d") else "").ends_with(" -38.4h-1.2")

  expect tab.texts(css("svg text.row-label")) == ["1", "2", "3", "4", "5", "6"]
  expect number_in(tab, "text.row-label:last-of-type", "y").is_near(-38.4 + 4.0, 0.01)

  // The peaks lie on both sides of the motor's line.
  heights = [1, 2].map(nth => number_in(tab, ".mark:nth-of-type({nth})", "cy") + 38.4)
  expect heights[0] * heights[1] < -100.0

  // Half a wobble takes 0.293 s, and 8 s are 330 wide.
  expect tab.count(css(".mark")) == 4
  first = number_in(tab, ".mark:nth-of-type(1)", "cx")
  expect (number_in(tab, ".mark:nth-of-type(4)", "cx") - first).is_near(3.0 * 12.08, 0.3)
}

test "the tape keeps only its last eight seconds" {
  tab = open_muted()
  tab.click("Twang it")
  wait(3s)
  tab.click("Hold it")
  wait(9s)
  expect line(tab, ".tip-line").size == 321 and tab.count(css(".mark")) == 0
}
