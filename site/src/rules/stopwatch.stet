// Times the gap between the player's two presses, in the machine's time. That runs at `speed` times
// the real clock's, and Slow-mo may change it partway through.
import ./blueprint { tick_seconds }

// It had counted `counted_ms` of the machine's time when the real clock read `since_ms`.
pub type Stopwatch { counted_ms: F64 = 0.0, since_ms: F64 }

pub fn Stopwatch.new(now_ms: F64) -> Stopwatch { Stopwatch { since_ms: now_ms } }

// Call this just before the speed changes, so that the time gone by keeps its length.
pub fn Stopwatch.count_up_to(edit self, now_ms: F64, speed: F64) {
  self = Stopwatch { counted_ms: @read_ms(now_ms, speed), since_ms: now_ms }
}

pub fn Stopwatch.ticks_at(self, now_ms: F64, speed: F64) -> Size {
  ticks = @read_ms(now_ms, speed) / 1000.0 / tick_seconds
  max(ticks.round().to_int_clamped(), 0)
}

fn Stopwatch.read_ms(self, now_ms: F64, speed: F64) -> F64 {
  @counted_ms + speed * (now_ms - @since_ms)
}
