import test_tabs { wait }
import ../helpers { is_held, open_muted, press_by, whole_presses }

with test_tabs

test "every button answers each way of pressing it, just once" {
  set_time_limit(120s)
  way = each(whole_presses)
  tab = open_muted()
  press_by(tab, "Twang it", way)
  expect is_held(tab)
  tab.set_frame_rate(10)
  wait(3s)
  expect tab.is_visible("Next move: two timed pushes")
  press_by(tab, "Wipe memory", way)
  expect tab.is_visible("Next move: one big shove")

  for button in ["Hold it", "Slow-mo", "Padlock, 50 g", "Sound"] {
    for is_on in ["true", "false"] {
      press_by(tab, button, way)
      expect (button, tab.attribute(button, "aria-pressed")) == (button, is_on)
    }
  }
}
