// The keyboard's shortcuts.
import browser
import widgets/shortcuts { Command }
import ./play
import ./rules/hand { Direction }
import ./rules/switches { Switch }
import ./rules/weights { Weight }
import ./world

pub type Deed = flip(Switch) | clip(Weight) | twang | hold | slow_motion | duel | push

pub const all: List<Command<Deed>> = [
  Command { id: :flip(0), label: "Flip switch 1", keys: "1" },
  Command { id: :flip(1), label: "Flip switch 2", keys: "2" },
  Command { id: :flip(2), label: "Flip switch 3", keys: "3" },
  Command { id: :flip(3), label: "Flip switch 4", keys: "4" },
  Command { id: :flip(4), label: "Flip switch 5", keys: "5" },
  Command { id: :flip(5), label: "Flip switch 6", keys: "6" },
  Command { id: :clip(:peg), label: "Clip the peg", keys: "c" },
  Command { id: :clip(:duck), label: "Clip the duck", keys: "d" },
  Command { id: :clip(:padlock), label: "Clip the padlock", keys: "p" },
  Command { id: :twang, label: "Twang the finger", keys: "t" },
  Command { id: :hold, label: "Hold or let go", keys: "h" },
  Command { id: :slow_motion, label: "Slow it down", keys: "s" },
  Command { id: :duel, label: "Start or quit a duel", keys: "v" },
  Command { id: :push, label: "Push, in a duel", keys: "n" },
]

pub const arrows: List<Command<Direction>> = [
  Command { id: :left, label: "Bend it left", keys: "left" },
  Command { id: :right, label: "Bend it right", keys: "right" },
  Command { id: :up, label: "Pull it up", keys: "up" },
  Command { id: :down, label: "Pull it down", keys: "down" },
]

var listener = shortcuts.Listener()

// While nothing has the focus, the page is given a copy of each key's event, which has the time of
// the copying. This is when the key really went down.
var unfocused_key_ms: F64? = none

task time_unfocused_keys {
  window.on_keydown(event => note_if_unfocused(event), capture: true)
}

fn note_if_unfocused(event: KeyboardEvent) {
  if event.target?.as<HTMLBodyElement>() is not none { @unfocused_key_ms = event.time_stamp }
}

fn time_of(key: KeyEvent) -> F64 {
  original_ms = @unfocused_key_ms.take() else return key.time_stamp

  // The browser's own events are stamped by the real clock, even when a page test gives the page
  // another. The original's time is only any use if the two agree about the copy.
  is_same_clock = browser.event_of(key.handle)?.time_stamp == key.time_stamp
  if is_same_clock { original_ms } else { key.time_stamp }
}

// Only a switch's own number stands for flipping it.
claim every command in all {
  if command.id is :flip(switch) { command.keys == "{switch + 1}" }
}

pub fn press(key: KeyEvent) {
  claim before play.flip(switch) { shortcuts.Listener.press<Deed> returned :flip(switch) }
  claim play.flip.calls.size <= 1
  claim before world.twang() { shortcuts.Listener.press<Deed> returned :twang }
  claim before world.toggle_pin() { shortcuts.Listener.press<Deed> returned :hold }
  claim before play.toggle_duel() { shortcuts.Listener.press<Deed> returned :duel }
  claim before play.push(_) { shortcuts.Listener.press<Deed> returned :push }

  time_ms = time_of(key)
  if key.repeat { return }
  deed = @listener.press(key, all) else return
  match deed {
    :flip(switch) => play.flip(switch)
    :clip(weight) => play.toggle_weight(weight)
    :twang => world.twang()
    :hold => world.toggle_pin()
    :slow_motion => play.toggle_slow_motion()
    :duel => play.toggle_duel()
    :push => play.push(time_ms)
  }
}

// The arrows repeat while they're down. Unless Hold it has the finger, they scroll the page.
pub fn steer(key: KeyEvent) {
  if not world.hand.is_pinning { return }
  world.steer(@listener.press(key, arrows) else return)
}
