import test_tabs { BrowserTab, becomes_true, css, open_tab, wait }

with test_tabs

fn waiting(tab: BrowserTab) -> List<Text> { tab.texts(css(".waiting .numeral")) }

fn number_in(tab: BrowserTab, selector: Str, attribute: Str) -> F64 {
  (tab.attribute(css(selector), attribute) else "").to_float() else panic("it isn't a number")
}

// Where the fingernail is drawn. Its transform begins "translate(X Y)".
fn drawn_tip(tab: BrowserTab) -> (F64, F64) {
  transform = tab.attribute(css(".nail"), "transform") else panic("the nail has no transform")
  (place, _) = transform["translate(".size..].cut(')')
  (x, some(y)) = place.cut(' ') else panic("the nail's transform has another form")
  (x.to_float() else panic("x isn't a number"), y.to_float() else panic("y isn't a number"))
}

test "the finger comes out, pushes the switch off with its tip, and goes back in" {
  tab = open_tab("/")
  expect drawn_tip(tab) == (0.0, -62.0) and tab.is_visible("ALL OFF. THANK YOU.")
  tab.click("Switch 6")
  expect tab.is_checked("Switch 6") and not tab.is_visible("ALL OFF. THANK YOU.")

  // In the last frame before it flips, the tip (radius 15) is touching the knob (radius 11).
  var gap = 999.0
  while tab.is_checked("Switch 6") {
    (x, y) = drawn_tip(tab)
    knob = 330.0 - number_in(tab, ".toggle.on .knob", "cy")
    gap = (x - knob * 0.96.sin()).hypot(y + knob * 0.96.cos())
    wait(16ms)
  }

  expect gap < 26.0
  wait(5s)
  expect drawn_tip(tab).0.abs() < 0.1 and drawn_tip(tab).1 == -62.0
}

test "the box lists the switches in the order they were turned on, and works through them" {
  tab = open_tab("/")
  for number in [5, 1, 6, 2] { tab.click("Switch {number}") }
  tab.click("Switch 1")
  expect waiting(tab) == ["5", "6", "2"]
  expect becomes_true(20s, () => waiting(tab) == ["6", "2"])
  expect becomes_true(20s, () => waiting(tab) == ["2"])
  expect becomes_true(20s, () => waiting(tab) == [])
}

test "a switch flips once for a key, a tap or a screen reader's click" {
  tab = open_tab("/")
  tab.press_in("Switch 1", "space")
  tab.press_in("Switch 2", "enter")
  tab.fire_event("Switch 3", "click")
  tab.tap("Switch 4")
  expect waiting(tab) == ["1", "2", "3", "4"]
}
