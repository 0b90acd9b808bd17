// What the page tests share: ways to open the page, to read it back, and to play with it.
import test_tabs { BrowserTab, becomes_true, css, open_tab, wait }

pub const picture = css("#scene")

// The simulated browser has no audio, and a test that made a noise would move to a slower one.
// Tabs that name different browsers share nothing that's saved.
pub fn open_muted(browser: Str = "tab") -> BrowserTab {
  tab = open_tab("/", browser: browser)
  tab.click("Sound")
  tab
}

pub fn open_with(keys: Str) -> BrowserTab {
  tab = open_muted()
  press_keys(tab, keys)
  tab
}

pub fn text_of(tab: BrowserTab, selector: Str) -> Text { tab.texts(css(selector)).join(" | ") }

pub fn waiting(tab: BrowserTab) -> List<Text> { tab.texts(css(".waiting .numeral")) }

// The wobble that it timed, the real one, and the shaking that's left.
pub fn figures(tab: BrowserTab) -> List<Text> { tab.texts(css(".figures dd")) }

pub fn timed_wobble(tab: BrowserTab) -> Text { figures(tab)[0] }

// The mischief that's ticked off.
pub fn ticked(tab: BrowserTab) -> List<Text> { tab.texts(css(".done")) }

pub fn is_pressed(tab: BrowserTab, button: Str) -> Bool {
  match tab.attribute(button, "aria-pressed") {
    some("true") => true
    some("false") => false
    else => panic("the button doesn't say whether it's pressed")
  }
}

pub fn is_held(tab: BrowserTab) -> Bool { tab.count(css(".pinch")) == 1 }

pub fn number_in(tab: BrowserTab, selector: Str, attribute: Str) -> F64 {
  (tab.attribute(css(selector), attribute) else "").to_float() else panic("it isn't a number")
}

// The points of a polyline.
pub fn line(tab: BrowserTab, selector: Str) -> List<(F64, F64)> {
  text = tab.attribute(css(selector), "points") else panic("it has no points")
  text.words().list().map(point => {
    (x, some(y)) = point.cut(',') else panic("a point has another form")
    (x.to_float() else panic("x isn't a number"), y.to_float() else panic("y isn't a number"))
  })
}

// Where the fingernail is drawn. Its transform begins "translate(X Y)".
pub fn drawn_tip(tab: BrowserTab) -> (F64, F64) {
  transform = tab.attribute(css(".nail"), "transform") else panic("the nail has no transform")
  (place, _) = transform["translate(".size..].cut(')')
  (x, some(y)) = place.cut(' ') else panic("the nail's transform has another form")
  (x.to_float() else panic("x isn't a number"), y.to_float() else panic("y isn't a number"))
}

pub fn tip_is_near(tab: BrowserTab, x: F64, y: F64) -> Bool {
  tip = drawn_tip(tab)
  (tip.0 - x).hypot(tip.1 - y) < 15.0
}

// The ways to press a control. The last two are given up partway.
pub type Way = mouse | touch | second_touch | space | screen_reader | slid_off | interrupted

pub const whole_presses: List<Way> = [:mouse, :touch, :second_touch, :space, :screen_reader]

pub fn press_by(tab: BrowserTab, control: Str, way: Way) {
  match way {
    :mouse => tab.click(control)
    :touch => tab.tap(control)
    :second_touch => {
      tab.finger_down(picture, 0.0, 100.0)
      tab.finger_down(control, 20.0, 20.0, finger: 2)
      tab.finger_up(finger: 2)
      tab.finger_up()
    }
    :space => tab.press_in(control, "space")
    :screen_reader => tab.fire_event(control, "click")
    :slid_off => {
      tab.hover(control)
      tab.pointer_down()
      tab.point_at(picture, -300.0, 100.0)
      tab.pointer_up()
    }
    :interrupted => {
      tab.finger_down(control, 20.0, 20.0)
      tab.cancel_touch()
    }
  }
}

pub fn press_keys(tab: BrowserTab, keys: Str) {
  for key in keys.words() { tab.press(key) }
}

pub fn tab_to(tab: BrowserTab, control: Str) {
  for _ in 0..30 {
    tab.press("tab")
    if tab.is_focused(control) { return }
  }

  panic("Tab never reached it")
}

// Twangs the finger, and waits until the machine has timed it and dozed off.
pub fn teach(tab: BrowserTab) {
  tab.press("t")
  wait(8s)
}

// Teaches it, and then fools it with each of two weights' keys.
pub fn make_wary(tab: BrowserTab, weight_keys: Str = "p p") {
  teach(tab)
  for key in weight_keys.words() {
    tab.press(key)
    teach(tab)
  }

  expect tab.is_visible("Next move: three wary pushes")
}

pub fn wait_for_turn(tab: BrowserTab) {
  expect becomes_true(30s, () => text_of(tab, ".headline").starts_with("Your turn at"))
}

pub fn swing_with(tab: BrowserTab, gap: Duration) {
  wait_for_turn(tab)
  tab.press("n")
  wait(gap)
  tab.press("n")
}

// Flips each switch on, swings at it once, and waits until either side has got it off.
pub fn play_for(tab: BrowserTab, switches: Str, gap: Duration) {
  for switch in switches.words() {
    tab.press(switch)
    swing_with(tab, gap)
    expect becomes_true(10s, () => waiting(tab) == [])
  }
}
