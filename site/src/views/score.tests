import test_tabs { BrowserTab, css, wait }
import ../helpers { open_muted, open_with, picture, press_keys, text_of, ticked, timed_wobble }

with test_tabs

test "the score shows a wild swing and then a steady one" {
  set_time_limit(120s)
  tab = open_muted()
  expect tab.texts(css(".tally")) == ["0 switched off, 0 jabs missed"]
  expect tab.count(css(".no-swings")) == 1 and tab.texts(css(".managed")) == ["0 of 9"]

  tab.click("Switch 6")
  wait(10s)
  expect tab.texts(css(".tally")) == ["1 switched off, 3 jabs missed"]
  expect tab.texts(css(".bars li")) == ["38° ●", "0° ●●"]
  expect tab.name_of(css(".bars li.hit")) == "Switch 6, 2 pushes, hit, 0° off"
  expect tab.attribute(css(".bars li:first-child .bar"), "style") == "height: 32px;"
  expect ticked(tab) == ["Make it miss (done)", "Let it land a steady swing (done)"]
  expect tab.texts(css(".managed")) == ["2 of 9"]
}

test "a hold that never moves is timed, but isn't a twang" {
  tab = open_muted()
  tab.click("Hold it")
  wait(1.5s)
  tab.click("Hold it")
  wait(8s)
  expect timed_wobble(tab) == "0.58 s"
  expect tab.texts(css(".managed")) == ["0 of 9"]
}

const twang_ticked: List<Text> = ["Teach it its wobble with a twang (done)"]

test "Twang it is a twang" {
  tab = open_muted()
  tab.click("Twang it")
  wait(8s)
  expect ticked(tab) == twang_ticked
}

test "a hold that the arrows have moved is a twang" {
  tab = open_muted()
  tab.click("Hold it")
  for _ in 0..10 { tab.press("up") }
  for _ in 0..8 { tab.press("left") }
  wait(1s)
  tab.click("Hold it")
  wait(8s)
  expect ticked(tab) == twang_ticked
}

test "a press on the fingertip is a twang only if it's dragged" {
  is_dragged = each(false, true)
  tab = open_muted()
  tab.set_frame_rate(10)
  tab.point_at(picture, 0.0, -62.0)
  tab.pointer_down()
  if is_dragged { tab.point_at(picture, 150.0, -170.0) }
  wait(1.5s)
  tab.pointer_up()
  wait(4s)
  expect tab.is_visible("Next move: two timed pushes")
  expect ticked(tab) == if is_dragged { twang_ticked } else { [] }
}

test "a new load that's timed after a hold that never moved ticks nothing" {
  set_time_limit(120s)
  tab = open_muted()
  tab.click("Switch 6")
  wait(10s)
  tab.click("Padlock, 50 g")
  tab.click("Hold it")
  wait(1.5s)
  tab.click("Hold it")
  wait(8s)
  expect timed_wobble(tab) == "1.10 s"
  expect ticked(tab) == ["Make it miss (done)", "Let it land a steady swing (done)"]
}

test "a still hold that it tugs hard against is watched for over 4 s, and is no twang" {
  set_time_limit(120s)
  tab = open_with("c d p 1 h")
  wait(1s)
  tab.press("h")
  wait(4.5s)
  expect text_of(tab, ".speech") == "Wait. Let me time this wobble."
  wait(1.5s)
  expect timed_wobble(tab) == "1.41 s"
  wait(9s)
  expect text_of(tab, ".tally") == "1 switched off, 0 jabs missed"
  expect ticked(tab) == ["Let it land a steady swing (done)"]
}

// This is the example in README.md.
test "it misses, learns and hits, and does it all again when the duck is clipped on" {
  set_time_limit(120s)
  tab = open_with("1")
  wait(12s)
  expect text_of(tab, ".tally") == "1 switched off, 3 jabs missed" and timed_wobble(tab) == "0.58 s"
  press_keys(tab, "d 1")
  wait(12s)
  expect text_of(tab, ".tally") == "2 switched off, 6 jabs missed" and timed_wobble(tab) == "0.92 s"
  expect text_of(tab, ".bars li > :first-child") == "38° | 0° | 30° | 0°"
  expect text_of(tab, ".managed") == "3 of 9"
}
