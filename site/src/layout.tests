// The layout, on the screens of phones from the smallest to the largest.
import test_tabs { BoundingBox, BrowserTab, css, open_blank_tab, wait }
import ./helpers { Way, open_muted, picture, press_by, wait_for_turn }

with test_tabs

const phones = [(320, 568), (344, 882), (360, 640), (375, 667), (390, 844), (412, 915), (440, 956)]

// A page whose sheets are filled in, and whose machine is making one of its longest remarks.
fn open_played(has_touch: Bool) -> BrowserTab {
  tab = open_blank_tab()

  // A touch screen gets larger words and buttons.
  if has_touch { tab.add_touch_screen() }
  tab.visit("/")
  tab.click("Sound")
  tab.set_frame_rate(10)
  tab.press("6")
  wait(12s)
  expect tab.is_visible("Whatever you do, don't clip a weight on me and then flip a switch.")
  tab
}

fn is_inside(inner: BoundingBox, outer: BoundingBox) -> Bool {
  outer.x <= inner.x
    and outer.y <= inner.y
    and inner.x + inner.width <= outer.x + outer.width
    and inner.y + inner.height <= outer.y + outer.height
}

fn expect_nothing_sticks_out(tab: BrowserTab) {
  expect not tab.overflows_horizontally(css("html"))
  expect not tab.overflows_horizontally(css(".desk button"))
  desk = tab.bounding_box(css(".desk"))
  for button in tab.bounding_boxes(css(".desk button")) { expect is_inside(button, desk) }
}

test "the page fits a phone, with the weights on the first screen" {
  tab = open_muted()
  tab.resize(360, 740)
  expect not tab.overflows_horizontally(css("html"))
  desk = tab.bounding_box(css(".desk"))
  expect desk.y + desk.height < 740.0
}

test "a phone that's held sideways shows the face and the desk without scrolling" {
  tab = open_muted()
  tab.resize(844, 390)
  for part in [".face", ".speech", ".desk"] {
    box = tab.bounding_box(css(part))
    expect box.y + box.height <= 390.0
  }
}

test "the page doesn't scroll sideways at 320 wide" {
  tab = open_muted()
  tab.resize(320, 568)
  expect not tab.overflows_horizontally(css("html"))
}

test "on any upright phone, nothing sticks out of the page, the desk or a button" {
  set_time_limit(120s)
  tab = open_played(each(false, true))
  for (width, height) in phones {
    tab.resize(width, height)

    // Without a duel, and then in one.
    for _ in 0..2 {
      expect_nothing_sticks_out(tab)
      duel = tab.bounding_box("Duel")
      expect not tab.bounding_boxes(css(".toggle .lamp")).any(lamp => lamp.overlaps(duel))
      tab.press("v")
    }
  }
}

test "on any sideways phone, all that's played with is on the screen, and nothing is covered" {
  set_time_limit(120s)
  tab = open_played(each(false, true))
  for (short, long) in phones {
    // The browser's own bar may take some of the height.
    for height in [short, short - 50] {
      tab.resize(long, height)
      expect_nothing_sticks_out(tab)
      screen = BoundingBox { x: 0.0, y: 0.0, width: F64(long), height: F64(height) }
      expect is_inside(tab.bounding_box(picture), screen)

      // Six switches, the line, the face, the speech, three weights and five buttons. A switch is
      // measured by its plate, since the upright boxes around two tilted ones would overlap.
      parts =
        tab.bounding_boxes(css(".toggle .plate, .waiting, .face, .speech, .desk button, #duel"))
      expect parts.size == 17
      for i, part in parts {
        expect is_inside(part, screen) and not parts[..i].any(other => other.overlaps(part))
      }
    }
  }
}

test "on a sideways phone, a weight can be dragged to the finger" {
  tab = open_muted()
  tab.resize(844, 390)
  tab.finger_down("Padlock, 50 g", 20.0, 20.0)
  tab.finger_move(picture, 0.0, -62.0)
  expect tab.count(css(".drop-here.near")) == 1
  tab.finger_up()
  expect tab.is_visible("Real, with 50 g")
}

test "on a laptop, the speech is on the box, the desk under it and the sheets beside it" {
  tab = open_muted()
  tab.resize(1280, 800)
  (box, desk) = (tab.bounding_box(picture), tab.bounding_box(css(".desk")))
  expect is_inside(tab.bounding_box(css(".speech")), box)
  expect (desk.x, desk.width) == (box.x, box.width) and desk.y + desk.height < 800.0
  expect tab.bounding_box(css(".notebook")).x > box.x + box.width
}

fn expect_duel_is_in_sight(tab: BrowserTab, screen: BoundingBox) {
  expect_nothing_sticks_out(tab)
  parts = tab.bounding_boxes(
    css("h1, #duel, .toggle .plate, .speech, .desk button, .owners, .news p, .push")
  )
  expect parts.size >= 21
  for i, part in parts {
    expect is_inside(part, screen) and not parts[..i].any(other => other.overlaps(part))
  }
}

test "a whole duel can be played and read without scrolling, and its buttons stay put" {
  set_time_limit(120s)
  (width, height) = each((1280, 800), (390, 800), (844, 390))
  has_touch = each(false, true)
  screen = BoundingBox { x: 0.0, y: 0.0, width: F64(width), height: F64(height) }
  tab = open_played(has_touch)
  tab.resize(width, height)
  duel = tab.bounding_box("Duel")
  way: Way = if has_touch { :touch } else { :mouse }
  press_by(tab, "Duel", way)
  push = tab.bounding_box("Push")

  for number in 1..=6 {
    press_by(tab, "Switch {number}", way)
    wait_for_turn(tab)
    for pause in [if number == 1 { 580ms } else { 290ms }, 1s] {
      expect (tab.bounding_box("Duel"), tab.bounding_box("Push")) == (duel, push)
      press_by(tab, "Push", way)
      wait(pause)
      expect_duel_is_in_sight(tab, screen)
    }

    expect tab.is_visible(if number == 1 { "0.29 s late" } else { "Spot on: 0.00 s off" })
  }

  expect tab.is_visible("You won the duel!") and tab.is_visible("You 5, machine 1")
}

test "on a short laptop, the switches, the weights and the four buttons need no scrolling" {
  set_time_limit(120s)
  tab = open_played(each(false, true))
  for (width, height) in [(1366, 650), (1280, 620), (1024, 650), (1366, 768), (1366, 800)] {
    tab.resize(width, height)
    screen = BoundingBox { x: 0.0, y: 0.0, width: F64(width), height: F64(height) }

    // Without a duel, and then in one.
    for _ in 0..2 {
      expect_nothing_sticks_out(tab)
      expect tab.bounding_boxes(css(".toggle")).all(switch => is_inside(switch, screen))
      buttons = tab.bounding_boxes(css(".desk button"))
      expect buttons.size == 7
      for i, button in buttons {
        expect is_inside(button, screen) and not buttons[..i].any(other => other.overlaps(button))
      }

      tab.press("v")
    }
  }
}
