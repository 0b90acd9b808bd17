// Ways to read the page back, for the page tests.
import test_tabs { BrowserTab, becomes_true, css, open_tab, wait }

// The simulated browser has no audio, and a test that made a noise would move to a slower one.
pub fn open_muted() -> BrowserTab {
  tab = open_tab("/")
  tab.click("Sound")
  tab
}

pub fn waiting(tab: BrowserTab) -> List<Text> { tab.texts(css(".waiting .numeral")) }

pub fn number_in(tab: BrowserTab, selector: Str, attribute: Str) -> F64 {
  (tab.attribute(css(selector), attribute) else "").to_float() else panic("it isn't a number")
}

// Where the fingernail is drawn. Its transform begins "translate(X Y)".
pub fn drawn_tip(tab: BrowserTab) -> (F64, F64) {
  transform = tab.attribute(css(".nail"), "transform") else panic("the nail has no transform")
  (place, _) = transform["translate(".size..].cut(')')
  (x, some(y)) = place.cut(' ') else panic("the nail's transform has another form")
  (x.to_float() else panic("x isn't a number"), y.to_float() else panic("y isn't a number"))
}

pub const picture = css("#scene")

pub fn is_held(tab: BrowserTab) -> Bool { tab.count(css(".pinch")) == 1 }

pub fn tip_is_near(tab: BrowserTab, x: F64, y: F64) -> Bool {
  tip = drawn_tip(tab)
  (tip.0 - x).hypot(tip.1 - y) < 15.0
}

// The ways to press a control. The last two are given up partway.
pub type Way = mouse | touch | second_touch | space | screen_reader | slid_off | interrupted

pub const whole_presses: List<Way> = [:mouse, :touch, :second_touch, :space, :screen_reader]

pub fn press_by(tab: BrowserTab, control: Str, way: Way) {
  match way {
    :mouse => tab.click(control)
    :touch => tab.tap(control)
    :second_touch => {
      tab.finger_down(picture, 0.0, 100.0)
      tab.finger_down(control, 20.0, 20.0, finger: 2)
      tab.finger_up(finger: 2)
      tab.finger_up()
    }
    :space => tab.press_in(control, "space")
    :screen_reader => tab.fire_event(control, "click")
    :slid_off => {
      tab.hover(control)
      tab.pointer_down()
      tab.point_at(picture, -300.0, 100.0)
      tab.pointer_up()
    }
    :interrupted => {
      tab.finger_down(control, 20.0, 20.0)
      tab.cancel_touch()
    }
  }
}

// The points of a polyline.
pub fn line(tab: BrowserTab, selector: Str) -> List<(F64, F64)> {
  text = tab.attribute(css(selector), "points") else panic("it has no points")
  text.words().list().map(point => {
    (x, some(y)) = point.cut(',') else panic("a point has another form")
    (x.to_float() else panic("x isn't a number"), y.to_float() else panic("y isn't a number"))
  })
}

pub fn text_of(tab: BrowserTab, selector: Str) -> Text { tab.texts(css(selector)).join(" | ") }

pub fn press_keys(tab: BrowserTab, keys: Str) {
  for key in keys.words() { tab.press(key) }
}

pub fn tab_to(tab: BrowserTab, control: Str) {
  for _ in 0..30 {
    tab.press("tab")
    if tab.is_focused(control) { return }
  }

  panic("Tab never reached it")
}

pub fn open_with(keys: Str) -> BrowserTab {
  tab = open_muted()
  press_keys(tab, keys)
  tab
}

pub fn wait_for_turn(tab: BrowserTab) {
  expect becomes_true(30s, () => text_of(tab, ".headline").starts_with("Your turn at"))
}

pub fn swing_with(tab: BrowserTab, gap: Duration) {
  wait_for_turn(tab)
  tab.press("n")
  wait(gap)
  tab.press("n")
}
