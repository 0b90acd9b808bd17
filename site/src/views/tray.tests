import test_tabs { BrowserTab, css, wait }
import ../helpers {
  figures, is_held, make_wary, open_muted, open_with, picture, press_by, teach, text_of,
  timed_wobble, waiting,
}

with test_tabs

const peg = "Clothes peg, 15 g"
const padlock = "Padlock, 50 g"

fn clipped(tab: BrowserTab) -> List<Str> {
  Weight.all.map(weight => weight.name).filter(name => tab.count(css(".clipped .{name}")) > 0)
}

fn drag_to(tab: BrowserTab, weight: Str, x: F64, y: F64) {
  tab.hover(weight)
  tab.pointer_down()
  tab.point_at(picture, x, y)
  tab.pointer_up()
}

test "pressing a weight clips it on, and pressing it again takes it off" {
  tab = open_muted()
  tab.click(padlock)
  tab.press_in(peg, "enter")
  expect clipped(tab) == ["peg", "padlock"]
  expect tab.texts(css(".tray small")) == ["Take off", "Clip on 30 g", "Take off"]
  tab.click(padlock)
  expect clipped(tab) == ["peg"]
}

test "a dragged weight clips on only if it's dropped on the finger" {
  tab = open_muted()
  drag_to(tab, peg, 250.0, -200.0)
  drag_to(tab, padlock, 10.0, -70.0)
  expect clipped(tab) == ["padlock"] and tab.count(css(".drop-here")) == 0
  tab.press_in(peg, "space")
  expect clipped(tab) == ["peg", "padlock"]
}

test "a drag that's interrupted puts the weight back" {
  tab = open_muted()
  tab.finger_down(peg, 20.0, 20.0)
  tab.finger_move(picture, 0.0, -62.0)
  expect tab.count(css(".drop-here.near")) == 1
  tab.cancel_touch()
  expect clipped(tab) == [] and tab.count(css(".drop-here")) == 0
  tab.tap(peg)
  expect clipped(tab) == ["peg"]
}

test "a screen reader's click clips on a weight whose drag was interrupted" {
  tab = open_muted()
  tab.finger_down(peg, 20.0, 20.0)
  tab.finger_move(picture, 0.0, -62.0)
  tab.cancel_touch()
  press_by(tab, peg, :screen_reader)
  expect clipped(tab) == ["peg"]
}

test "a weight can be tapped while another touch holds the finger" {
  tab = open_muted()
  tab.finger_down(picture, 0.0, -62.0)
  tab.finger_down(padlock, 20.0, 20.0, finger: 2)
  tab.finger_up(finger: 2)
  expect clipped(tab) == ["padlock"]
}

test "a second touch on a weight's button doesn't take it from the one that's dragging it" {
  tab = open_muted()
  tab.finger_down(padlock, 10.0, 10.0)
  tab.finger_move(picture, 250.0, -200.0)
  tab.finger_down(padlock, 30.0, 30.0, finger: 2)
  tab.finger_up(finger: 2)
  expect clipped(tab) == [] and tab.count(css(".drop-here")) == 1
  tab.finger_move(picture, 0.0, -62.0)
  tab.finger_up()
  expect clipped(tab) == ["padlock"] and tab.count(css(".drop-here")) == 0
}

test "a weight's key doesn't clip on a second copy while it's being dragged" {
  tab = open_muted()
  tab.hover(padlock)
  tab.pointer_down()
  tab.point_at(picture, 250.0, -200.0)
  tab.press("p")
  expect tab.count(css("#scene .padlock")) == 1 and tab.is_visible("Real, with 0 g")
}

// What the machine has timed, and what it's saying.
fn mind(tab: BrowserTab) -> List<Text> { [timed_wobble(tab), text_of(tab, ".speech")] }

test "a sleeping machine doesn't notice a weight, however it comes or goes" {
  tab = open_muted()
  tab.click("Twang it")
  wait(8s)
  before = mind(tab)
  expect before[0] == "0.58 s"

  drag_to(tab, padlock, 10.0, -70.0)
  tab.click(peg)
  tab.press("d")
  wait(100ms)
  expect clipped(tab) == ["peg", "duck", "padlock"]
  expect mind(tab) == before and tab.count(css(".face.asleep")) == 1

  drag_to(tab, padlock, 250.0, -200.0)
  tab.press("c")
  tab.finger_down("Rubber duck, 30 g", 20.0, 20.0)
  tab.finger_move(picture, 0.0, -62.0)
  tab.cancel_touch()
  wait(100ms)
  expect clipped(tab) == []
  expect mind(tab) == before and tab.count(css(".face.asleep")) == 1
}

test "a dropped weight leaves the switches and their line alone" {
  tab = open_muted()
  tab.click("Hold it")
  for number in [5, 1, 6, 2] { tab.click("Switch {number}") }
  drag_to(tab, padlock, 0.0, -62.0)
  expect clipped(tab) == ["padlock"] and waiting(tab) == ["5", "1", "6", "2"]
  expect [1, 2, 3, 4, 5, 6].filter(number => tab.is_checked("Switch {number}")) == [1, 2, 5, 6]
}

test "a weight leaves a wary machine's memory alone" {
  tab = open_muted()
  tab.set_frame_rate(10)
  make_wary(tab)
  expect timed_wobble(tab) == "0.58 s"
  tab.press("d")
  expect tab.is_visible("Next move: three wary pushes") and tab.is_visible("Real, with 30 g")
  expect figures(tab)[..2] == ["0.58 s", "0.93 s"]
}

test "a dropped weight doesn't end a hold" {
  tab = open_muted()
  tab.set_frame_rate(10)
  tab.click("Hold it")
  drag_to(tab, padlock, 0.0, -62.0)
  wait(5s)
  expect is_held(tab) and tab.is_visible("Real, with 50 g") and timed_wobble(tab) == "Not yet"
}

test "the other buttons and keys leave the weights alone" {
  set_time_limit(120s)
  tab = open_with("c p")
  tab.set_frame_rate(10)
  teach(tab)
  for control in [
    "Duel",
    "Switch 3",
    "Push",
    "Slow-mo",
    "Hold it",
    "Twang it",
    "Sound",
    "Wipe memory",
    "Duel",
  ] {
    tab.click(control)
    wait(1.5s)
    expect (control, tab.is_visible("Real, with 65 g")) == (control, true)
  }

  for key in ["v", "4", "n", "s", "h", "up", "t", "v"] {
    tab.press(key)
    wait(1.5s)
    expect (key, tab.is_visible("Real, with 65 g")) == (key, true)
  }
}
