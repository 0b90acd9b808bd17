import test_tabs { BrowserTab, becomes_true, css, wait }
import ../helpers {
  figures, is_pressed, line, open_muted, open_with, play_for, press_by, press_keys, swing_with,
  teach, text_of, ticked, timed_wobble, wait_for_turn, waiting, whole_presses,
}

with test_tabs

test "Duel starts a duel and abandons it, and changes no switch" {
  tab = open_with("5 2")
  expect tab.count(css(".owners, .push")) == 0
  tab.click("Duel")
  expect text_of(tab, ".owners li") == "1 – | 2 – | 3 – | 4 – | 5 – | 6 –"
  expect is_pressed(tab, "Duel") and tab.is_visible("Push")
  expect text_of(tab, ".headline") == "You're next. Get ready…" and waiting(tab) == ["5", "2"]
  tab.click("Duel")
  expect tab.count(css(".owners")) == 0 and waiting(tab) == ["5", "2"]
}

test "the page and the machine tell a newcomer what to do" {
  tab = open_with("v")
  expect tab.is_visible("How do I duel?") and tab.is_visible("A duel? You? After you, then.")
  expect text_of(tab, ".hint") == "Push once, then again just before the tip turns back."
  wait(3s)
  expect text_of(tab, ".speech") == "Well? Flip a switch, if you dare."
  tab.press("v")
  expect text_of(tab, ".speech") == "Giving up? Very wise."
}

test "switches are won in the line's order, and one that's won is left to the machine" {
  tab = open_with("d v 4 2")
  swing_with(tab, 460ms)
  wait(1s)
  expect text_of(tab, ".owners .yours") == "4 You"
  swing_with(tab, 460ms)
  wait(1s)
  expect text_of(tab, ".headline") == "Flip a switch to play for it."
  tab.press("4")
  expect text_of(tab, ".headline") == "Switch 4 is already won."
  expect becomes_true(15s, () => waiting(tab) == [])
  expect text_of(tab, ".owners li") == "1 – | 2 You | 3 – | 4 You | 5 – | 6 –"
  expect text_of(tab, ".score") == "You 2, machine 0"
}

test "a twang leaves the turn mine, and a switch that I flip off isn't won" {
  tab = open_with("d v 3")
  wait_for_turn(tab)
  teach(tab)
  expect timed_wobble(tab) == "0.92 s"
  expect text_of(tab, ".headline") == "Your turn at switch 3"
  press_keys(tab, "3 n")
  wait(500ms)
  expect tab.attribute(css(".turret > g"), "transform") == "rotate(0.0)"
  expect text_of(tab, ".headline, .score") == "Flip a switch to play for it. | You 0, machine 0"
}

test "a press that comes just after a hold leaves the turn mine" {
  tab = open_with("v 3")
  wait_for_turn(tab)
  press_keys(tab, "h n")
  wait(1s)
  expect text_of(tab, ".headline") == "You're next. Get ready…"
}

test "Push pushes once for each way of pressing it" {
  set_time_limit(120s)
  way = each(whole_presses)
  tab = open_with("v 1")
  wait_for_turn(tab)
  press_by(tab, "Push", way)
  expect text_of(tab, ".headline") == "Your turn: push again!"
  wait(290ms)
  press_by(tab, "Push", way)
  expect text_of(tab, ".headline") == "Your swing…"
}

test "Push acts as it goes down, by mouse or touch, and not as it comes up" {
  is_touch = each(false, true)
  tab = open_with("v 1")
  wait_for_turn(tab)
  tab.right_click("Push")
  expect text_of(tab, ".headline") == "Your turn at switch 1"
  if is_touch { tab.finger_down("Push", 20.0, 20.0) } else { tab.pointer_down() }
  expect text_of(tab, ".headline") == "Your turn: push again!"
  wait(700ms)
  if is_touch { tab.finger_up() } else { tab.pointer_up() }
  expect text_of(tab, ".headline") == "Your turn: push again!"
}

test "a key that repeats pushes only once" {
  key = each("n", "space", "enter")
  tab = open_with("v 1")
  wait_for_turn(tab)
  tab.focus("Push")
  tab.key_down(key)
  wait(500ms)
  tab.key_repeat(key)
  tab.key_up(key)
  expect text_of(tab, ".headline") == "Your turn: push again!"
}

test "the finger waits for me, and the best gap wins without teaching or counting" {
  set_time_limit(120s)
  tab = open_with("d v 3")
  wait(20s)
  expect waiting(tab) == ["3"] and text_of(tab, ".headline") == "Your turn at switch 3"
  swing_with(tab, 460ms)
  wait(8s)
  expect tab.name_of(css(".bars li")) == "Your swing at switch 3, 2 pushes, hit, 0° off"
  expect text_of(tab, ".score") == "You 1, machine 0"
  expect text_of(tab, ".gaps").ends_with("best 0.46 s")
  expect timed_wobble(tab) == "Not yet"
  expect text_of(tab, ".tally, .managed") == "0 switched off, 0 jabs missed | 0 of 9"
}

test "we take turns at missing, until the machine has learned enough to win" {
  set_time_limit(120s)
  tab = open_with("d v 1")
  swing_with(tab, 930ms)
  wait(1s)
  expect text_of(tab, ".timing p") == "0.47 s late | Your gap 0.93 s, best 0.46 s"
  expect text_of(tab, ".headline") == "Machine's turn at switch 1"
  expect text_of(tab, ".tally, .managed") == "0 switched off, 0 jabs missed | 0 of 9"

  wait_for_turn(tab)
  expect text_of(tab, ".tally") == "0 switched off, 3 jabs missed"
  expect timed_wobble(tab) == "0.92 s" and text_of(tab, ".verdict") == "0.47 s late"
  tab.press("n")
  expect tab.count(css(".verdict")) == 0
  wait(8s)
  expect text_of(tab, ".timing p") == "1.04 s late | Your gap 1.50 s, best 0.46 s"
  expect text_of(tab, ".bars li > :last-child") == "You | ● | You | ●●"
  expect text_of(tab, ".bars .hit > :last-child") == "●●"
  expect text_of(tab, ".owners .its, .score") == "1 It | You 0, machine 1"
}

test "a weight that's added after my miss spoils its swing, and leaves my figures alone" {
  tab = open_with("d")
  teach(tab)
  press_keys(tab, "v 1")
  swing_with(tab, 930ms)
  expect becomes_true(1s, () => tab.count(css(".bars .yours")) == 1)
  tab.press("p")
  expect becomes_true(5s, () => tab.count(css(".bars li")) == 2)
  expect timed_wobble(tab) == "0.92 s" and tab.is_visible("Real, with 80 g")
  expect text_of(tab, ".bars .dots") == "●●" and not tab.is_visible("0°")
  expect text_of(tab, ".gaps") == "Your gap 0.93 s, best 0.46 s"
  expect text_of(tab, ".your-swing header p") == "With 30 g, 91% shaking left"
}

test "a hold ends my swing before its second push, and the machine swings next" {
  tab = open_with("d v 1")
  wait_for_turn(tab)
  tab.press("n")
  wait(150ms)
  tab.press("h")
  wait(1s)
  press_keys(tab, "h n")
  expect text_of(tab, ".headline") == "Machine's turn at switch 1"
  expect becomes_true(15s, () => tab.count(css(".bars li")) == 1)
  expect tab.count(css(".bars .yours, .gaps")) == 0
}

test "the chart shows my two pushes, and a sum that's flat only for the best gap" {
  tab = open_with("d v 1 2")
  for (gap, is_flat) in [(460ms, true), (200ms, false)] {
    swing_with(tab, gap)
    expect text_of(tab, ".your-swing .share") == "52% | 48%"
    expect tab.count(css(".your-swing .each")) == 2
    late = line(tab, ".your-swing .sum").filter(point => point.0 > 185.0)
    expect late.all(point => point.1.abs() < 2.0) == is_flat
  }

  expect text_of(tab, ".your-swing .start") == "0.00 s | 0.20 s"
  expect text_of(tab, ".verdict") == "0.26 s early"
}

test "slow motion stretches my gap, but not the figures" {
  tab = open_with("d v s 1")
  swing_with(tab, 3.1s)
  expect text_of(tab, ".timing p") == "0.47 s late | Your gap 0.93 s, best 0.46 s"
}

test "slow motion that starts or stops between my presses stretches only its own part" {
  (keys, before, after) = each(("d v 1", 300ms, 1s), ("d v s 1", 1s, 300ms))
  tab = open_with(keys)
  wait_for_turn(tab)
  tab.press("n")
  wait(before)
  tab.press("s")
  wait(after)
  tab.press("n")
  expect text_of(tab, ".gaps") == "Your gap 0.60 s, best 0.46 s"
}

test "the best gap that's shown lands a steady hit, under each load" {
  set_time_limit(120s)
  (keys, gap) = each(
    ("", 290ms),
    ("c", 390ms),
    ("d", 460ms),
    ("c d", 530ms),
    ("p", 550ms),
    ("c p", 600ms),
    ("d p", 660ms),
    ("c d p", 700ms),
  )
  tab = open_with("{keys} v 1 6 2 5")
  tab.set_frame_rate(20)
  for pause in [1ms, 6ms, 10ms, 15ms] {
    wait_for_turn(tab)
    wait(pause)
    swing_with(tab, gap)
    expect text_of(tab, ".verdict") == "Spot on: 0.00 s off"
  }

  wait(1s)
  expect text_of(tab, ".score") == "You 4, machine 0"
  expect tab.texts(css(".bars li > :first-child")).all(stray => stray is "0°" | "1°" | "2°")
}

// A machine that has timed the duck, so that it wins any switch that the player misses.
fn open_taught() -> BrowserTab {
  tab = open_with("d")
  tab.set_frame_rate(20)
  teach(tab)
  tab
}

const summary = ".headline, .score, .record"

test "a duel that I win is announced, ticked and counted, and only the count outlasts a reload" {
  set_time_limit(120s)
  tab = open_taught()
  tab.press("v")
  play_for(tab, "3 4 2 5", 460ms)
  play_for(tab, "1", 930ms)
  expect text_of(tab, ".record") == "Duels: 0 won, 0 drawn, 0 lost"
  play_for(tab, "6", 930ms)
  result = "You won the duel! | You 4, machine 2 | Duels: 1 won, 0 drawn, 0 lost"
  expect text_of(tab, summary) == result
  expect text_of(tab, ".owners li") == "1 It | 2 You | 3 You | 4 You | 5 You | 6 It"
  expect ticked(tab).has("Beat it in a duel (done)")

  // The machine is back to normal, and the result stays.
  tab.press("3")
  wait(8s)
  expect waiting(tab) == [] and text_of(tab, summary) == result

  tab.reload()
  expect tab.count(css(".owners, .push")) == 0
  expect text_of(tab, ".record, .managed") == "Duels: 1 won, 0 drawn, 0 lost | 0 of 9"
}

test "a draw and a loss are announced and counted, and tick nothing" {
  set_time_limit(120s)
  tab = open_taught()
  tab.press("v")
  play_for(tab, "1 2 6", 930ms)
  play_for(tab, "3 4 5", 460ms)
  expect text_of(tab, summary)
    == "The duel is a draw. | You 3, machine 3 | Duels: 0 won, 1 drawn, 0 lost"

  tab.press("v")
  expect text_of(tab, ".score") == "You 0, machine 0"
  play_for(tab, "3 4", 460ms)
  play_for(tab, "1 2 5 6", 930ms)
  expect text_of(tab, summary)
    == "The machine won the duel. | You 2, machine 4 | Duels: 0 won, 1 drawn, 1 lost"
  expect not ticked(tab).has("Beat it in a duel (done)")
}

test "after a duel is abandoned, the machine does just what it does without one" {
  set_time_limit(120s)
  var seen = List<List<Text>>()
  for has_dueled in [false, true] {
    tab = open_muted(browser: "{has_dueled}")
    press_keys(tab, if has_dueled { "v 1" } else { "1" })
    if has_dueled {
      wait_for_turn(tab)
      tab.press("v")
    }

    wait(10s)
    expect waiting(tab) == [] and text_of(tab, ".record") == "Duels: 0 won, 0 drawn, 0 lost"
    seen.push(figures(tab) + ticked(tab) + [text_of(tab, ".bars li, .tally")])
    tab.close()
  }

  expect seen[0] == seen[1]
}

test "giving up between my two pushes leaves no gap, no bar of mine and no count" {
  set_time_limit(120s)
  tab = open_with("v 1")
  wait(2s)
  tab.press("n")
  expect text_of(tab, ".headline") == "Your turn: push again!"
  wait(150ms)
  tab.press("v")
  expect text_of(tab, ".speech") == "Giving up? Very wise." and tab.count(css(".gaps")) == 0
  wait(12s)
  expect text_of(tab, ".tally") == "1 switched off, 3 jabs missed"
  expect text_of(tab, ".bars li") == "38° ● | 0° ●●" and tab.count(css(".bars .yours")) == 0
  expect text_of(tab, ".record") == "Duels: 0 won, 0 drawn, 0 lost"
}

test "a reload abandons a duel that I'm leading, and doesn't count it" {
  tab = open_with("d v")
  play_for(tab, "3", 460ms)
  tab.reload()
  expect text_of(tab, summary) == "Can you beat it? Press Duel. | Duels: 0 won, 0 drawn, 0 lost"
}

test "a switch that's won doesn't stop the machine talking through its later tries" {
  tab = open_with("d v")
  play_for(tab, "1", 460ms)
  wait(2s)
  tab.press("1")
  expect becomes_true(5s, () => text_of(tab, ".speech") == "Wait. Let me time this wobble.")
}
