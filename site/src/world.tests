// Play on the page, in which each move has to change just what it's for. This would notice a new
// function in world.stet that had no claims.
import random
import test_tabs { BrowserTab, css, wait }
import ./helpers {
  is_held, is_pressed, make_wary, open_muted, picture, press_keys, text_of, timed_wobble, waiting,
}
import ./rules/switches { switch_count }

with test_tabs

// What the page shows of the switches, the machine's memory and the player's hold.
data Seen { line: List<Text>, memory: List<Text>, is_held: Bool, is_pinned: Bool }

fn look(tab: BrowserTab) -> Seen {
  line = waiting(tab)
  expect tab.texts(css(".toggle.on .digit")) == line.sorted()
  Seen {
    line,
    memory: [text_of(tab, "#plan"), timed_wobble(tab)],
    is_held: is_held(tab),
    is_pinned: is_pressed(tab, "Hold it"),
  }
}

const blank_memory: List<Text> = ["Next move: one big shove", "Not yet"]

table Control | label: Str          | key: Str {
  peg         | "Clothes peg, 15 g" | "c"
  duck        | "Rubber duck, 30 g" | "d"
  padlock     | "Padlock, 50 g"     | "p"
  slow_motion | "Slow-mo"           | "s"
  hold        | "Hold it"           | "h"
  twang       | "Twang it"          | "t"
  duel        | "Duel"              | "v"
}

type Drop = on_finger | elsewhere | interrupted

type Move =
  | flip(Switch, by_key: Bool)
  | press(Control, by_key: Bool)
  | carry(Weight, Drop)
  | arrow(Direction)
  | tug
  | push
  | wipe
  | start_over
  | mute

// Makes a move, while the page's clock stands still.
fn expect_only_its_own_change(tab: BrowserTab, move: Move) {
  var expected = look(tab)
  match move {
    :flip(switch, by_key) => {
      number = "{switch + 1}"
      if by_key { tab.press(number) } else { tab.click("Switch {number}") }
      others = expected.line.filter(other => other != number)
      expected.line = if expected.line.has(number) { others } else { others + [number] }
    }
    :press(control, by_key) => {
      if by_key { tab.press(control.key) } else { tab.click(control.label) }
      if control == :twang { (expected.is_held, expected.is_pinned) = (true, false) }
      if control == :hold {
        expected.is_pinned = not expected.is_pinned
        expected.is_held = expected.is_pinned
      }
    }
    :carry(weight, drop) => {
      tab.finger_down("{weight.label}, {weight.grams} g", 20.0, 20.0)
      tab.finger_move(picture, if drop == :elsewhere { 400.0 } else { 0.0 }, 0.0)
      if drop == :interrupted { tab.cancel_touch() } else { tab.finger_up() }
    }
    :arrow(direction) => tab.press(direction.name)
    :tug => {
      tab.point_at(picture, 0.0, -10.0)
      tab.pointer_down()
      tab.point_at(picture, 90.0, -90.0)
      tab.pointer_up()
      expected.is_held = expected.is_pinned
    }
    :push => if tab.count(css(".push")) == 1 { tab.click("Push") } else { tab.press("n") }
    :wipe => {
      if tab.is_enabled("Wipe memory") { tab.click("Wipe memory") }
      expected.memory = blank_memory
    }
    :start_over => {
      // The second step scrolls back up to the box.
      tab.click("Start over")
      tab.hover("Sound")
      expected = Seen {
        line: expected.line,
        memory: blank_memory,
        is_held: false,
        is_pinned: false,
      }
    }
    :mute => tab.double_click("Sound")
  }

  expect (move, look(tab)) == (move, expected)
}

// How play begins. A wary machine is asleep, and a swamped one is also held, with five switches on.
type Opening = fresh | wary | swamped

fn open(opening: Opening) -> BrowserTab {
  tab = open_muted()
  tab.set_frame_rate(10)
  if opening == :fresh { return tab }

  make_wary(tab)
  if opening == :swamped {
    press_keys(tab, "h 5 1 6 2 4")
    wait(200ms)
  }

  tab
}

// Those that could undo an opening come last.
fn all_moves() -> List<Move> {
  var moves: List<Move> = [:mute, :tug, :press(:duel, true), :push, :press(:duel, true)]
  moves += Direction.all.map(direction => Move.arrow(direction))
  for weight in Weight.all { moves += Drop.all.map(drop => Move.carry(weight, drop)) }
  for control in Control.all { moves += [:press(control, true), :press(control, false)] }
  for switch in 0..switch_count { moves += [:flip(switch, true), :flip(switch, false)] }
  moves + [:wipe, :start_over]
}

test "every control and key changes only what it's for" {
  set_time_limit(120s)
  tab = open(each(Opening.wary, Opening.swamped))
  for move in all_moves() { expect_only_its_own_change(tab, move) }
}

// An opening takes seconds in Chromium, so this plays a few long games and not many short ones.
test "in random play, a move changes only what it's for" {
  set_time_limit(120s)
  opening = each(Opening.all)
  var dice = random.new(each(0..3) * Opening.all.size + Int(opening))
  tab = open(opening)
  moves = all_moves()
  for _ in 0..40 {
    expect_only_its_own_change(tab, moves[dice.below(moves.size)])

    // Time alone turns no switch on, keeps the line's order, and doesn't end Hold it.
    before = look(tab)
    wait([0s, 100ms, 300ms, 2s][dice.below(4)])
    after = look(tab)
    expect after.line == before.line.filter(number => after.line.has(number))
    expect after.is_pinned == before.is_pinned
    if before.is_pinned { expect after.is_held and after.memory == before.memory }
    if before.memory != blank_memory { expect after.memory != blank_memory }
  }
}
