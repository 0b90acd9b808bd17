import test_tabs { BrowserTab, becomes_true, css, open_tab, wait }
import ../helpers {
  drawn_tip, is_held, is_pressed, line, make_wary, open_muted, open_with, picture, play_for,
  press_by, press_keys, swing_with, tab_to, text_of, ticked, timed_wobble, wait_for_turn, waiting,
  whole_presses,
}

with test_tabs

fn start_over(tab: BrowserTab) {
  tab.click("Start over")
  wait(10s)
}

fn expect_as_new(tab: BrowserTab) {
  for words in [
    "Next move: one big shove",
    "Not yet",
    "Real, with 0 g",
    "0 switched off, 0 jabs missed",
    "0 of 9",
    "Can you beat it? Press Duel.",
    "Duels: 0 won, 0 drawn, 0 lost",
    "I'm off, and I like it. Please don't flip my switches.",
    "Flip a switch. Go on.",
    "ALL OFF. THANK YOU.",
  ] {
    expect (words, tab.is_visible(words)) == (words, true)
  }

  expect line(tab, ".tip-line") == [] and line(tab, ".root-line") == []
  expect tab.count(css(".bars li, .mark, .owners, .push, .your-swing, .verdict, .pinch")) == 0
  expect tab.count(css(".face.asleep")) == 1 and not tab.is_visible("Starting over…")
}

test "Start over leaves it as new, with Slow-mo off and the sound still muted" {
  tab = open_with("d 1")
  wait(15s)
  tab.press("s")
  start_over(tab)
  expect_as_new(tab)
  expect not is_pressed(tab, "Slow-mo") and not is_pressed(tab, "Sound")
}

test "a wary machine starts again from one big shove" {
  set_time_limit(120s)
  tab = open_muted()
  make_wary(tab, weight_keys: "d p")
  start_over(tab)
  tab.press("1")
  wait(15s)
  expect text_of(tab, ".bars li") == "38° ● | 0° ●●" and timed_wobble(tab) == "0.58 s"
  expect text_of(tab, ".tally, .managed") == "1 switched off, 3 jabs missed | 2 of 9"
}

test "a wobble that it's timing is forgotten" {
  tab = open_with("d t")
  wait(1s)
  expect tab.is_visible("Wait. Let me time this wobble.")
  start_over(tab)
  expect_as_new(tab)
}

test "Start over ends a hold, which is neither timed nor ticked" {
  tab = open_with("h left left left left left")
  wait(each(0s, 1s))
  tab.click("Start over")
  expect not is_pressed(tab, "Hold it")
  wait(10s)
  expect_as_new(tab)
}

test "a duel's result goes, and the count stays at zero after a reload" {
  set_time_limit(120s)
  tab = open_with("d v")
  tab.set_frame_rate(20)
  play_for(tab, "1 2 3 4 5 6", 460ms)
  wait(5s)
  expect tab.is_visible("Duels: 1 won, 0 drawn, 0 lost") and tab.is_visible("Your last swing")
  start_over(tab)
  expect_as_new(tab)
  tab.reload()
  expect_as_new(tab)
}

test "Start over in the middle of a second duel zeroes the count, also after a reload" {
  set_time_limit(120s)
  tab = open_with("d v")
  tab.set_frame_rate(20)
  play_for(tab, "1 2 3 4 5 6", 460ms)
  expect text_of(tab, ".record") == "Duels: 1 won, 0 drawn, 0 lost"
  tab.press("v")
  play_for(tab, "3", 460ms)
  expect text_of(tab, ".score") == "You 1, machine 0"
  tab.click("Start over")
  expect text_of(tab, ".record") == "Duels: 0 won, 0 drawn, 0 lost"
  tab.reload()
  expect text_of(tab, ".record") == "Duels: 0 won, 0 drawn, 0 lost"
}

test "two presses drop a duel that I'm leading, and the next starts level" {
  tab = open_with("d v")
  play_for(tab, "3", 460ms)
  wait(5s)
  expect text_of(tab, ".score") == "You 1, machine 0"
  tab.click("Start over")
  start_over(tab)
  expect_as_new(tab)
  tab.press("v")
  expect text_of(tab, ".score") == "You 0, machine 0"
}

test "a weight that's clipped on before it has settled stays on" {
  tab = open_with("t")
  wait(1s)
  tab.click("Start over")
  tab.press("p")
  wait(10s)
  expect tab.count(css(".clipped .padlock")) == 1
  expect tab.is_visible("Not yet") and tab.is_visible("Real, with 50 g")
}

fn wait_until_settled(tab: BrowserTab, within: Duration = 15s) {
  expect becomes_true(within, () => not tab.is_visible("Starting over…"))
}

test "it says that it's starting over while it pushes off the switches, and leaves no trace" {
  set_time_limit(120s)
  tab = open_with("d 6 1 4 2 5 3")
  tab.set_frame_rate(20)
  wait(1s)
  tab.click("Start over")
  expect text_of(tab, ".speech") == "Starting over. Let me just tidy up."
  var left: List<Text> = ["6", "1", "4", "2", "5", "3"]
  while not left.is_empty() {
    expect waiting(tab) == left
    expect text_of(tab, ".invitation, .start-over p") == "Starting over… | Starting over…"
    expect tab.is_visible("Not yet") and tab.is_visible("0 switched off, 0 jabs missed")
    expect becomes_true(6s, () => waiting(tab) != left)
    _ = left.remove(0)
  }

  wait_until_settled(tab)
  expect_as_new(tab)
}

// What the page shows after each of a friend's games, with the way that their twang went.
fn play_as_friend(tab: BrowserTab) -> List<Text> {
  var seen: List<Text> = [tab.screen()]
  tab.press("t")
  wait(400ms)
  seen.push("{drawn_tip(tab).0 < 0.0}")
  for keys in ["", "d 2 6", "p 1"] {
    press_keys(tab, keys)
    wait(15s)
    seen.push(tab.screen())
  }

  seen
}

test "once it has settled, it plays and talks just as it does for a first-time visitor" {
  set_time_limit(480s)
  var seen = List<List<Text>>()
  for keys in ["", "p 3 1", "c v 1 h"] {
    tab = open_muted(browser: "owner of {keys}")
    tab.set_frame_rate(20)
    if keys != "" {
      press_keys(tab, keys)
      wait(3s)
      tab.click("Start over")
      wait_until_settled(tab)
    }

    seen.push(play_as_friend(tab))
    tab.close()
  }

  expect seen[1] == seen[0] and seen[2] == seen[0]
}

test "a switch and Slow-mo that come before it has settled count, and stay" {
  set_time_limit(120s)
  tab = open_with("d 6 3")
  tab.set_frame_rate(20)
  wait(1s)
  tab.click("Start over")
  press_keys(tab, "1 s")
  wait_until_settled(tab, within: 40s)
  expect waiting(tab) == ["1"] and is_pressed(tab, "Slow-mo")
  expect text_of(tab, ".speech") == "Oh, come on."
  tab.press("s")
  wait(15s)
  expect text_of(tab, ".bars li") == "38° ● | 0° ●●"
  expect text_of(tab, ".tally, .managed") == "1 switched off, 3 jabs missed | 2 of 9"
}

test "a twang that comes before it has settled is timed and ticked" {
  tab = open_with("d 6 3")
  tab.set_frame_rate(20)
  wait(1s)
  tab.click("Start over")
  press_keys(tab, "p t")
  wait(15s)
  expect waiting(tab) == [] and timed_wobble(tab) == "1.10 s"
  expect ticked(tab) == ["Teach it its wobble with a twang (done)"]
  expect tab.is_visible("0 switched off, 0 jabs missed") and tab.count(css(".bars li")) == 0
}

test "a duel that's started before it has settled goes on, with all six still to be won" {
  tab = open_with("v 6 3")
  tab.set_frame_rate(20)
  wait_for_turn(tab)
  tab.click("Start over")
  press_keys(tab, "d v n")
  expect text_of(tab, ".headline") == "Flip a switch to play for it."
  tab.press("2")
  expect text_of(tab, ".headline") == "You're next. Get ready…"
  swing_with(tab, 460ms)
  wait(1s)
  expect text_of(tab, ".owners li") == "1 – | 2 You | 3 – | 4 – | 5 – | 6 –"
  expect waiting(tab) == [] and tab.is_visible("0 switched off, 0 jabs missed")
}

test "a touch that's on the finger or a weight at the press does nothing afterward" {
  set_time_limit(120s)
  grasp = each("finger", "pressed weight", "dragged weight")
  tab = open_muted()
  tab.resize(1280, 1400)
  tab.set_frame_rate(10)
  if grasp == "finger" {
    tab.finger_down(picture, 0.0, -62.0)
  } else {
    tab.finger_down("Padlock, 50 g", 20.0, 20.0)
  }

  if grasp != "pressed weight" { tab.finger_move(picture, 150.0, -170.0) }
  wait(500ms)
  tab.finger_down("Start over", 20.0, 20.0, finger: 2)
  tab.finger_up(finger: 2)
  expect not is_held(tab) and tab.count(css(".drop-here")) == 0
  if grasp != "pressed weight" { tab.finger_move(picture, 0.0, -62.0) }
  tab.finger_up()
  wait_until_settled(tab)
  expect_as_new(tab)
}

test "Start over answers each way of pressing it, and leaves the sound on" {
  set_time_limit(120s)
  tab = open_tab("/")
  tab.resize(1280, 1400)
  tab.press("s")
  press_by(tab, "Start over", each(whole_presses))
  expect not is_pressed(tab, "Slow-mo") and is_pressed(tab, "Sound")
}

test "Space and Enter don't press Start over or Duel again after a click" {
  set_time_limit(120s)
  tab = open_muted()
  tab.set_frame_rate(20)
  tab.click("Start over")
  wait(5s)
  tab.press("1")
  wait(15s)
  press_keys(tab, "space enter")
  expect text_of(tab, ".tally") == "1 switched off, 3 jabs missed"

  tab.click("Duel")
  tab.press("1")
  wait_for_turn(tab)
  press_keys(tab, "space n")
  expect text_of(tab, ".headline") == "Your turn: push again!"

  tab_to(tab, "Start over")
  tab.press("space")
  expect tab.is_visible("Can you beat it? Press Duel.")
  expect text_of(tab, ".tally") == "0 switched off, 0 jabs missed"
}
