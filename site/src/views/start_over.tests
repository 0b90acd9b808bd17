import test_tabs { BrowserTab, becomes_true, css, open_tab, wait }
import ../helpers {
  is_held, line, open_with, picture, press_by, press_keys, swing_with, text_of, wait_for_turn,
  waiting, whole_presses,
}

with test_tabs

fn start_over(tab: BrowserTab) {
  tab.click("Start over")
  wait(10s)
}

fn expect_as_new(tab: BrowserTab) {
  for words in [
    "Next move: one big shove",
    "Not yet",
    "Real, with 0 g",
    "0 switched off, 0 jabs missed",
    "0 of 9",
    "Can you beat it? Press Duel.",
    "Duels: 0 won, 0 drawn, 0 lost",
    "I'm off, and I like it. Please don't flip my switches.",
    "Flip a switch. Go on.",
    "ALL OFF. THANK YOU.",
  ] {
    expect (words, tab.is_visible(words)) == (words, true)
  }

  expect line(tab, ".tip-line") == [] and line(tab, ".root-line") == []
  expect tab.count(css(".bars li, .mark, .owners, .push, .your-swing, .verdict, .pinch")) == 0
  expect tab.count(css(".face.asleep")) == 1 and not tab.is_visible("Starting over…")
}

fn is_pressed(tab: BrowserTab, button: Str) -> Bool {
  tab.attribute(button, "aria-pressed") == "true"
}

test "Start over leaves it as new, with Slow-mo off and the sound still muted" {
  tab = open_with("d 1")
  wait(15s)
  tab.press("s")
  start_over(tab)
  expect_as_new(tab)
  expect not is_pressed(tab, "Slow-mo") and not is_pressed(tab, "Sound")
}

test "a wary machine starts again from one big shove" {
  tab = open_with("")
  for keys in ["t", "d t", "p t"] {
    press_keys(tab, keys)
    wait(8s)
  }

  expect tab.is_visible("Next move: three wary pushes")
  start_over(tab)
  tab.press("1")
  wait(15s)
  expect text_of(tab, ".bars li") == "38° ● | 0° ●●"
    and tab.texts(css(".figures dd"))[0] == "0.58 s"
  expect text_of(tab, ".tally, .managed") == "1 switched off, 3 jabs missed | 2 of 9"
}

test "a wobble that it's timing is forgotten" {
  tab = open_with("d t")
  wait(1s)
  expect tab.is_visible("Wait. Let me time this wobble.")
  start_over(tab)
  expect_as_new(tab)
}

test "Start over ends a hold, which is neither timed nor ticked" {
  tab = open_with("h left left left left left")
  wait(each(0s, 1s))
  tab.click("Start over")
  expect not is_pressed(tab, "Hold it")
  wait(10s)
  expect_as_new(tab)
}

fn win(tab: BrowserTab, switches: Str) {
  for switch in switches.words() {
    tab.press(switch)
    swing_with(tab, 460ms)
    expect becomes_true(10s, () => waiting(tab) == [])
  }

  wait(5s)
}

test "a duel's result goes, and the count stays at zero after a reload" {
  set_time_limit(120s)
  tab = open_with("d v")
  tab.set_frame_rate(20)
  win(tab, "1 2 3 4 5 6")
  expect tab.is_visible("Duels: 1 won, 0 drawn, 0 lost") and tab.is_visible("Your last swing")
  start_over(tab)
  expect_as_new(tab)
  tab.reload()
  expect_as_new(tab)
}

test "two presses drop a duel that I'm leading, and the next starts level" {
  tab = open_with("d v")
  win(tab, "3")
  expect text_of(tab, ".score") == "You 1, machine 0"
  tab.click("Start over")
  start_over(tab)
  expect_as_new(tab)
  tab.press("v")
  expect text_of(tab, ".score") == "You 0, machine 0"
}

test "a weight that's clipped on before it has settled stays on" {
  tab = open_with("t")
  wait(1s)
  tab.click("Start over")
  tab.press("p")
  wait(10s)
  expect tab.count(css(".clipped .padlock")) == 1
  expect tab.is_visible("Not yet") and tab.is_visible("Real, with 50 g")
}
