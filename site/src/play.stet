// The page's state, and the loop that keeps the machine running.
import ./rules/blueprint { tick_seconds }
import ./rules/machine { Machine }
import ./rules/switches { Switch }

// A hidden tab gets no frames, so a long gap counts as a short one.
const longest_frame_ms = 100.0

pub var toy = Machine()

pub fn flip(switch: Switch) { @toy.flip(switch) }

task run_machine {
  run while not @toy.is_asleep()

  var last_frame = await Window.next_frame(), owed = 0.0
  loop {
    now = await Window.next_frame()
    owed += min(now - last_frame, longest_frame_ms) / 1000.0
    last_frame = now
    while owed >= tick_seconds {
      owed -= tick_seconds
      tick()
    }
  }
}

fn tick() { _ = @toy.advance(none) }
