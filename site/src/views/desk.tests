import test_tabs { css, wait }
import ../helpers {
  is_held, is_pressed, open_muted, open_with, picture, press_by, teach, text_of, timed_wobble,
  whole_presses,
}

with test_tabs

test "every button answers each way of pressing it, just once" {
  set_time_limit(120s)
  way = each(whole_presses)
  tab = open_muted()
  press_by(tab, "Twang it", way)
  expect is_held(tab)
  tab.set_frame_rate(10)
  wait(3s)
  expect tab.is_visible("Next move: two timed pushes")
  press_by(tab, "Wipe memory", way)
  expect tab.is_visible("Next move: one big shove")

  for button in ["Hold it", "Slow-mo", "Padlock, 50 g", "Sound"] {
    for is_on in [true, false] {
      press_by(tab, button, way)
      expect (button, is_pressed(tab, button)) == (button, is_on)
    }
  }
}

test "a touch does nothing on a button that's disabled, or that it has slid off" {
  tab = open_muted()
  (tools, wipe) = (tab.bounding_box(css(".tools")), tab.bounding_box("Wipe memory"))
  tab.finger_down(css(".tools"), wipe.x - tools.x + 20.0, wipe.y - tools.y + 10.0)
  tab.finger_up()
  expect tab.is_visible("I'm off, and I like it. Please don't flip my switches.")

  tab.finger_down(picture, 0.0, 100.0)
  tab.finger_down("Hold it", 20.0, 20.0, finger: 2)
  tab.finger_move(picture, 200.0, 100.0, finger: 2)
  tab.finger_up(finger: 2)
  expect not is_held(tab)
}

test "Wipe memory leaves the weight on, and the mischief ticked" {
  tab = open_with("d")
  teach(tab)
  expect timed_wobble(tab) == "0.92 s"
  tab.click("Wipe memory")
  expect tab.is_visible("Next move: one big shove") and timed_wobble(tab) == "Not yet"
  expect tab.is_visible("Real, with 30 g")
  expect text_of(tab, ".tray small") == "Clip on 15 g | Take off | Clip on 50 g"
  expect text_of(tab, ".managed") == "1 of 9"
}
