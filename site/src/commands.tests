import test_tabs { css, wait }
import ./helpers {
  drawn_tip, is_held, is_pressed, open_muted, open_with, swing_with, text_of, ticked, timed_wobble,
  tip_is_near, waiting,
}

with test_tabs

test "each number flips its own switch, and holding it down flips only once" {
  tab = open_with("h 3 1 6 2 5")
  tab.key_down("4")
  tab.key_repeat("4")
  expect waiting(tab) == ["3", "1", "6", "2", "5", "4"] and is_held(tab)
}

test "letters clip the weights and twang the finger" {
  tab = open_muted()
  for (key, grams) in [("c", 15), ("d", 45), ("p", 95), ("d", 65)] {
    tab.press(key)
    expect tab.is_visible("Real, with {grams} g")
  }

  tab.press("t")
  wait(6s)
  expect timed_wobble(tab) == "1.21 s"
}

test "the keyboard alone can push a switch off with the machine's own finger" {
  tab = open_with("h 4 right right right right")
  for _ in 0..16 { tab.press("up") }
  wait(1s)
  expect waiting(tab) == []
  expect ticked(tab) == ["Push a switch off with its own finger (done)"]
}

test "the arrow keys take a held fingertip to wherever a pointer can" {
  (x, y) = each((-225.0, -160.0), (0.0, -320.0), (225.0, -160.0), (-120.0, -40.0), (150.0, -90.0))
  tab = open_muted()
  tab.press("h")
  for _ in 0..24 {
    (tip_x, tip_y) = drawn_tip(tab)
    if (tip_x - x).abs() > 10.0 {
      tab.press(if tip_x < x { "right" } else { "left" })
    }

    if (tip_y - y).abs() > 10.0 {
      tab.press(if tip_y < y { "down" } else { "up" })
    }

    wait(150ms)
  }

  expect tip_is_near(tab, x, y)
}

test "an arrow repeats while it's down, and doesn't take hold by itself" {
  tab = open_muted()
  tab.press("up")
  wait(1s)
  expect not is_held(tab) and drawn_tip(tab) == (0.0, -62.0)
  tab.press("h")
  tab.key_down("up")
  for _ in 0..9 { tab.key_repeat("up") }
  wait(1s)
  expect tip_is_near(tab, 0.0, -222.0)
}

test "the arrows scroll the page, except while they're steering" {
  tab = open_muted()
  tab.resize(800, 400)
  tab.press("h")
  top = tab.bounding_box(css("h1")).y
  tab.press("down")
  wait(1s)
  expect tab.bounding_box(css("h1")).y == top
  tab.press("h")
  tab.press("down")
  wait(1s)
  expect tab.bounding_box(css("h1")).y < top
}

test "slow motion runs at three tenths of the speed" {
  tab = open_muted()
  tab.press("s")
  expect is_pressed(tab, "Slow-mo")
  tab.press("1")
  wait(1s)

  // The finger slides out at 620 a second, from 62.
  expect drawn_tip(tab).1.is_near(-62.0 - 0.3 * 620.0, 10.0)
}

test "a wiped machine goes back to shoving, and there's nothing to wipe twice" {
  tab = open_muted()
  expect tab.is_disabled("Wipe memory")
  tab.press("t")
  wait(6s)
  tab.click("Wipe memory")
  expect tab.is_visible("Next move: one big shove") and tab.is_disabled("Wipe memory")
  expect tab.is_visible("Wobble? What wobble?")
  wait(3s)
  expect tab.count(css(".face.asleep")) == 1
}

test "N is timed by the test's clock in Chromium, though nothing has the focus" {
  set_time_limit(120s)
  tab = open_with("d 1 2")
  tab.set_frame_rate(20)

  // The first step moves the test to Chromium, and the second drops the focus.
  _ = tab.bounding_box("Duel")
  tab.click("Duel")
  expect tab.count(css(":focus")) == 0
  for (gap, shown) in [(460ms, "0.46 s"), (1.2s, "1.20 s")] {
    swing_with(tab, gap)
    expect text_of(tab, ".gaps") == "Your gap {shown}, best 0.46 s"
  }
}
