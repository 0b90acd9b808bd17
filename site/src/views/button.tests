import test_tabs { BrowserTab }
import ../helpers { Way, is_pressed, open_muted, press_by, tab_to, teach }

with test_tabs

// The buttons whose press loses something that can't be got back.
const costly_buttons: List<Text> = ["Start over", "Duel", "Wipe memory"]

fn open_tall() -> BrowserTab {
  tab = open_muted()
  tab.resize(1280, 1400)
  tab.set_frame_rate(4)
  tab
}

fn give_it_a_memory(tab: BrowserTab) {
  teach(tab)
  expect tab.is_enabled("Wipe memory")
}

test "however a pointer has been on a costly button, Space and Enter then lose nothing" {
  set_time_limit(120s)
  button = each(costly_buttons)
  way: Way = each(:mouse, :touch, :second_touch, :slid_off, :interrupted)
  tab = open_tall()
  give_it_a_memory(tab)
  for had_focus in [false, true] {
    if had_focus { tab_to(tab, button) }
    press_by(tab, button, way)
    give_it_a_memory(tab)
    before = tab.screen()
    for key in ["space", "enter"] {
      tab.press(key)
      expect tab.screen() == before
    }
  }
}

test "Space and Enter press a costly button that Tab has reached, even after a click" {
  set_time_limit(120s)
  button = each(costly_buttons)
  tab = open_tall()
  give_it_a_memory(tab)
  tab.click(button)
  for key in ["space", "enter"] {
    give_it_a_memory(tab)
    tab_to(tab, button)
    before = tab.screen()
    tab.press(key)
    expect tab.screen() != before
  }
}

test "any other button keeps the focus after a click" {
  tab = open_muted()
  tab.click("Slow-mo")
  tab.press("space")
  expect not is_pressed(tab, "Slow-mo")
}
