import test_tabs { becomes_true, css, wait }
import ../helpers {
  open_with, press_by, press_keys, swing_with, text_of, wait_for_turn, waiting, whole_presses,
}

with test_tabs

test "Duel starts a duel and abandons it, and changes no switch" {
  tab = open_with("5 2")
  expect tab.count(css(".owners, .push")) == 0
  tab.click("Duel")
  expect text_of(tab, ".owners li") == "1 – | 2 – | 3 – | 4 – | 5 – | 6 –"
  expect tab.attribute("Duel", "aria-pressed") == "true" and tab.is_visible("Push")
  expect text_of(tab, ".headline") == "You're next. Get ready…" and waiting(tab) == ["5", "2"]
  tab.click("Duel")
  expect tab.count(css(".owners")) == 0 and waiting(tab) == ["5", "2"]
}

test "switches are won in the line's order, and one that's won is left to the machine" {
  tab = open_with("d v 4 2")
  swing_with(tab, 460ms)
  wait(1s)
  expect text_of(tab, ".owners .yours") == "4 You"
  swing_with(tab, 460ms)
  wait(1s)
  expect text_of(tab, ".headline") == "Flip a switch to play for it."
  tab.press("4")
  expect text_of(tab, ".headline") == "Switch 4 is already won."
  expect becomes_true(15s, () => waiting(tab) == [])
  expect text_of(tab, ".owners li") == "1 – | 2 You | 3 – | 4 You | 5 – | 6 –"
  expect text_of(tab, ".score") == "You 2, machine 0"
}

test "a twang leaves the turn mine, and a switch that I flip off isn't won" {
  tab = open_with("d v 3")
  wait_for_turn(tab)
  tab.press("t")
  wait(8s)
  expect tab.texts(css(".figures dd"))[0] == "0.92 s"
  expect text_of(tab, ".headline") == "Your turn at switch 3"
  press_keys(tab, "3 n")
  wait(500ms)
  expect tab.attribute(css(".turret > g"), "transform") == "rotate(0.0)"
  expect text_of(tab, ".headline, .score") == "Flip a switch to play for it. | You 0, machine 0"
}

test "a press that comes just after a hold leaves the turn mine" {
  tab = open_with("v 3")
  wait_for_turn(tab)
  press_keys(tab, "h n")
  wait(1s)
  expect text_of(tab, ".headline") == "You're next. Get ready…"
}

test "Push pushes once for each way of pressing it" {
  set_time_limit(120s)
  way = each(whole_presses)
  tab = open_with("v 1")
  wait_for_turn(tab)
  press_by(tab, "Push", way)
  expect text_of(tab, ".headline") == "Your turn: push again!"
  wait(290ms)
  press_by(tab, "Push", way)
  expect text_of(tab, ".headline") == "Your swing…"
}

test "Push acts as it goes down, by mouse or touch, and not as it comes up" {
  is_touch = each(false, true)
  tab = open_with("v 1")
  wait_for_turn(tab)
  tab.right_click("Push")
  expect text_of(tab, ".headline") == "Your turn at switch 1"
  if is_touch { tab.finger_down("Push", 20.0, 20.0) } else { tab.pointer_down() }
  expect text_of(tab, ".headline") == "Your turn: push again!"
  wait(700ms)
  if is_touch { tab.finger_up() } else { tab.pointer_up() }
  expect text_of(tab, ".headline") == "Your turn: push again!"
}

test "a key that repeats pushes only once" {
  key = each("n", "space", "enter")
  tab = open_with("v 1")
  wait_for_turn(tab)
  tab.focus("Push")
  tab.key_down(key)
  wait(500ms)
  tab.key_repeat(key)
  tab.key_up(key)
  expect text_of(tab, ".headline") == "Your turn: push again!"
}
