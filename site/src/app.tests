import test_tabs { BrowserTab, becomes_true, css, wait }
import ./helpers {
  Way, drawn_tip, is_held, is_pressed, number_in, open_muted, open_with, picture, press_by,
  press_keys, text_of, ticked, timed_wobble, tip_is_near, waiting, whole_presses,
}

with test_tabs

test "the finger comes out, pushes the switch off with its tip, and goes back in" {
  set_time_limit(120s)
  tab = open_muted()
  expect drawn_tip(tab) == (0.0, -62.0) and tab.is_visible("ALL OFF. THANK YOU.")
  tab.press("6")
  expect tab.is_checked("Switch 6") and not tab.is_visible("ALL OFF. THANK YOU.")

  // In the last frame before it flips, the tip (radius 15) is touching the knob (radius 11).
  var gap = 999.0
  while tab.is_checked("Switch 6") {
    (x, y) = drawn_tip(tab)
    knob = 330.0 - number_in(tab, ".toggle.on .knob", "cy")
    gap = (x - knob * 0.96.sin()).hypot(y + knob * 0.96.cos())
    wait(16ms)
  }

  expect gap < 26.0
  wait(5s)
  expect drawn_tip(tab).0.abs() < 0.1 and drawn_tip(tab).1 == -62.0
}

// Where a switch's knob is drawn, worked out from its "rotate(A) translate(0 -R)" and its height.
fn drawn_knob(tab: BrowserTab, number: Int) -> (F64, F64) {
  toggle = ".toggle[aria-label='Switch {number}']"
  transform = tab.attribute(css(toggle), "transform") else panic("the switch has no transform")
  parts = transform.replace("(", " ").replace(")", " ").words().list()
  ["rotate", degrees, "translate", "0", shift] = parts else panic("it has another form")
  angle = (degrees.to_float() else panic("the angle isn't a number")).to_radians()
  y = (shift.to_float() else panic("the shift isn't a number"))
    + number_in(tab, "{toggle} .knob", "cy")
  (-y * angle.sin(), y * angle.cos())
}

test "each switch is drawn where the fingertip is seen to push it" {
  set_time_limit(120s)
  tab = open_muted()
  tab.press("t")
  wait(5s)
  expect number_in(tab, ".skin", "stroke-width") == 30.0
  for number in 1..=6 {
    tab.press("{number}")
    expect number_in(tab, ".toggle.on .knob", "r") == 11.0
    var gap = 999.0
    while tab.is_checked("Switch {number}") {
      (tip, knob) = (drawn_tip(tab), drawn_knob(tab, number))
      gap = (tip.0 - knob.0).hypot(tip.1 - knob.1)
      wait(16ms)
    }

    // They touch at 26, and the drawing is rounded to a tenth of a degree.
    expect gap < 26.5
  }
}

test "the box lists the switches in the order they were turned on, and works through them" {
  tab = open_muted()
  for number in [5, 1, 6, 2] { tab.click("Switch {number}") }
  tab.click("Switch 1")
  expect waiting(tab) == ["5", "6", "2"]
  expect becomes_true(20s, () => waiting(tab) == ["6", "2"])
  expect becomes_true(20s, () => waiting(tab) == ["2"])
  expect becomes_true(20s, () => waiting(tab) == [])
}

test "a switch flips once for a key, a tap or a screen reader's click" {
  tab = open_muted()
  tab.press_in("Switch 1", "space")
  tab.press_in("Switch 2", "enter")
  tab.fire_event("Switch 3", "click")
  tab.tap("Switch 4")
  expect waiting(tab) == ["1", "2", "3", "4"]
}

test "a screen reader's click flips a switch that the mouse has slid off" {
  tab = open_muted()
  tab.press("h")
  tab.hover("Switch 3")
  tab.pointer_down()
  tab.point_at(picture, 0.0, 100.0)
  tab.pointer_up()
  expect waiting(tab) == ["3"]
  tab.fire_event("Switch 3", "click")
  expect waiting(tab) == []
}

test "every press flips a switch just once, even after one that had no click" {
  set_time_limit(120s)
  tab = open_muted()
  tab.press("h")
  press_by(tab, "Switch 3", each(Way.second_touch, Way.slid_off, Way.interrupted))
  expect waiting(tab) == ["3"]
  wait(600ms)
  press_by(tab, "Switch 3", each(whole_presses))
  expect waiting(tab) == []
}

test "a key that's held down on a switch flips it only once" {
  tab = open_muted()
  for (switch, key) in [("Switch 1", "space"), ("Switch 2", "enter")] {
    tab.focus(switch)
    tab.key_down(key)
    tab.key_repeat(key)
    tab.key_up(key)
  }

  expect waiting(tab) == ["1", "2"]
}

test "a switch doesn't flip for a hover, the focus, a right click or another key" {
  tab = open_muted()
  tab.press("h")
  tab.click("Switch 2")
  for switch in ["Switch 2", "Switch 5"] {
    tab.hover(switch)
    expect waiting(tab) == ["2"]
    tab.right_click(switch)
    expect waiting(tab) == ["2"]
    for key in ["escape", "up", "7", "tab"] {
      tab.press_in(switch, key)
      expect waiting(tab) == ["2"]
    }
  }
}

test "no other button or key changes the switches, or their line" {
  tab = open_muted()
  tab.press("t")
  wait(6s)
  for number in [5, 1, 6] { tab.click("Switch {number}") }
  for button in ["Hold it", "Twang it", "Slow-mo", "Padlock, 50 g", "Wipe memory"] {
    tab.click(button)
    expect waiting(tab) == ["5", "1", "6"]
  }

  for key in ["c", "d", "p", "t", "h", "s"] {
    tab.press(key)
    expect waiting(tab) == ["5", "1", "6"]
  }
}

test "the fingertip can be pulled out and bent, and springs across when it's let go" {
  tab = open_muted()
  tab.point_at(picture, 0.0, -62.0)
  tab.pointer_down()
  tab.point_at(picture, 150.0, -170.0)
  wait(1s)
  expect is_held(tab) and tip_is_near(tab, 150.0, -170.0)
  tab.pointer_up()
  wait(300ms)
  expect not is_held(tab) and drawn_tip(tab).0 < -80.0
}

test "one touch holds the finger while another flips a switch, until the touch is interrupted" {
  tab = open_muted()
  tab.finger_down(picture, 0.0, -62.0)
  tab.finger_down(picture, 270.0, -189.0, finger: 2)
  tab.finger_up(finger: 2)
  wait(2s)
  expect is_held(tab) and waiting(tab) == ["6"]
  tab.cancel_touch()
  expect not is_held(tab)
}

test "Hold it keeps the finger from its switch until it's pressed again" {
  set_time_limit(120s)
  tab = open_muted()
  tab.click("Hold it")
  tab.click("Switch 2")
  wait(15s)
  expect tab.is_checked("Switch 2") and is_pressed(tab, "Hold it")
  tab.click("Hold it")
  expect becomes_true(15s, () => not tab.is_checked("Switch 2"))
}

test "Hold it keeps hold while the player uses the weights, the switches and the other buttons" {
  tab = open_muted()
  tab.press("t")
  wait(6s)
  tab.click("Hold it")
  for control in ["Padlock, 50 g", "Switch 3", "Slow-mo", "Wipe memory", "Padlock, 50 g"] {
    tab.click(control)
    wait(100ms)
    expect is_held(tab)
  }
}

test "Twang it takes over from Hold it, and lets go by itself" {
  tab = open_muted()
  tab.click("Hold it")
  tab.click("Twang it")
  wait(400ms)
  expect not is_pressed(tab, "Hold it") and tip_is_near(tab, -158.0, -170.0)
  wait(200ms)
  expect not is_held(tab)
}

// Everything that the machine says over the next while, without repeats.
fn overheard(tab: BrowserTab, seconds: Int) -> List<Text> {
  var remarks = List<Text>()
  for _ in 0..seconds * 10 {
    wait(100ms)
    words = text_of(tab, ".speech")
    if remarks.last() != words { remarks.push(words) }
  }

  remarks
}

test "the machine talks through its first switch, and then hints at the weights" {
  set_time_limit(120s)
  tab = open_muted()
  expect tab.is_visible("I'm off, and I like it. Please don't flip my switches.")
  tab.click("Switch 1")
  expect overheard(tab, 12) == [
    "Oh, come on.",
    "Missed.",
    "Missed again.",
    "Oh, bother.",
    "Wait. Let me time this wobble.",
    "One wobble takes 0.58 s. Now I know when to push.",
    "Not a quiver.",
    "Whatever you do, don't clip a weight on me and then flip a switch.",
  ]
  expect tab.count(css(".face.asleep")) == 1
}

test "it says nothing about a weight until it has felt the difference" {
  tab = open_muted()
  tab.click("Twang it")
  wait(6s)
  tab.click("Padlock, 50 g")
  expect overheard(tab, 2) == ["I'm off, and I like it. Please don't flip my switches."]
  tab.click("Twang it")
  expect overheard(tab, 5).has("1.10 s? That's slower. Who's been hanging things on me?")
}

test "it owns up to the small change from 45 to 50 g, once it has timed it" {
  tab = open_with("c d t")
  expect overheard(tab, 6).has("One wobble takes 1.06 s. Now I know when to push.")
  press_keys(tab, "c d p 6")
  expect overheard(tab, 8).has("1.10 s? That's slower. Who's been hanging things on me?")
  expect ticked(tab).has("Spoil its timing with a weight (done)")
}

test "the invitation goes once the machine wakes" {
  tab = open_muted()
  expect tab.is_visible("Flip a switch. Go on.")
  tab.click("Switch 2")
  wait(100ms)
  expect not tab.is_visible("Flip a switch. Go on.")
}

test "random use never breaks the page" {
  set_time_limit(120s)
  open_muted().run_random_steps(40)
}

test "the sleeve points at the switch, and a weight rides on the fingertip" {
  tab = open_muted()
  tab.click("Rubber duck, 30 g")
  tab.click("Switch 6")
  wait(1s)
  (x, y) = drawn_tip(tab)
  expect tab.attribute(css(".turret > g"), "transform") == "rotate(55.0)"
  expect tab.attribute(css(".clipped"), "transform") == "translate({x.to_fixed(1)} {y.to_fixed(1)})"
}

test "a twang teaches it under the heaviest load, with an end switch on" {
  tab = open_with("c d p 6")
  tab.set_frame_rate(20)
  wait(1s)
  tab.press("t")
  wait(100ms)
  misses = text_of(tab, ".tally").cut(',').1
  bars = tab.count(css(".bars li"))
  expect becomes_true(10s, () => timed_wobble(tab) != "Not yet")
  expect timed_wobble(tab) is "1.39 s" | "1.40 s" | "1.41 s"
  expect ticked(tab).has("Teach it its wobble with a twang (done)")
  expect tab.count(css(".bars li")) == bars

  wait(5s)
  expect waiting(tab) == [] and tab.texts(css(".bars .dots"))[bars..] == ["●●"]
  expect text_of(tab, ".tally").cut(',').1 == misses
}
