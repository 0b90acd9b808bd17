// Measuring a wobble from nothing but the finger's bend, a tick at a time.
import ./blueprint { tick_seconds, ticks_a_second }

// A wobble that's faster or slower than this isn't the finger's own.
pub type HalfPeriod = Int where 20 <= it <= 400

// How much of each swing is left in the next, in thousandths.
pub type Carry = Int where 500 <= it <= 1000

pub data Wobble { half_period: HalfPeriod, carry: Carry }

pub fn Wobble.seconds(self) -> F64 { 2.0 * F64(@half_period) * tick_seconds }

// Whether these could be two timings of one wobble, since each may be a tick out.
pub fn Wobble.is_like(self, other: Wobble) -> Bool { (@half_period - other.half_period).abs() <= 2 }

// A moment at which the finger stopped and turned back.
pub data Turn { tick: Int, bend: F64 }

const turns_needed = 4
const faintest_swing = 0.004

pub type Gauge {
  pub readonly ticks: Int = 0,
  pub readonly turns: List<Turn> = [],
  last_bend: F64 = 0.0,
  last_change: F64 = 0.0,
  travel: F64 = 0.0,
}
  claim @turns.size <= turns_needed

pub fn Gauge.new() -> Gauge { Gauge {} }

// Takes the next tick's reading, and returns the wobble once it has seen three good swings.
pub fn Gauge.record(edit self, bend: F64) -> Wobble? {
  claim result is none or result == wobble_of(@turns)
  claim @ticks == old @ticks + 1 and identical(@last_bend, bend)

  // It knows which way the bend last moved.
  claim if old @ticks > 0 and bend > old @last_bend { @last_change > 0.0 }
  claim if old @ticks > 0 and bend < old @last_bend { @last_change < 0.0 }
  claim if old @ticks == 0 or bend - old @last_bend == 0.0 {
    identical(@last_change, old @last_change)
  }

  // It notes a turn only at the last reading, if the bend was going one way and has now started
  // back. Only the oldest turn is dropped to make room.
  spec peak = Turn { tick: old @ticks - 1, bend: old @last_bend }
  spec has_reversed = (old @last_change > 0.0 and bend < old @last_bend)
    or (old @last_change < 0.0 and bend > old @last_bend)
  claim identical(@turns, old @turns)
    or (has_reversed
      and identical(@turns[..], (old @turns + [peak])[max(old @turns.size - 3, 0)..]))

  change = if @ticks == 0 { 0.0 } else { bend - @last_bend }
  has_turned = change * @last_change < 0.0
  if has_turned { @turns.push(Turn { tick: @ticks - 1, bend: @last_bend }) }
  if @turns.size > turns_needed { _ = @turns.remove(0) }
  if change != 0.0 { @last_change = change }
  @last_bend = bend
  @travel += change.abs()
  @ticks += 1

  if has_turned { wobble_of(@turns) } else { none }
}

// This is for claims, which can't call a method that edits.
pub fn Gauge.after_record(self, bend: F64) -> Gauge {
  var gauge = copy self
  _ = gauge.record(bend)
  gauge
}

// A turn shows one reading late, when the bend starts back the other way.
pub fn Gauge.has_just_turned(self) -> Bool { @turns.last()?.tick == @ticks - 2 }

// Whether it has watched for half a second, and seen nothing worth measuring.
pub fn Gauge.is_flat(self) -> Bool { @ticks > ticks_a_second / 2 and @travel < faintest_swing }

// A free wobble keeps time and fades steadily. Swings that don't were knocked or reweighted
// partway through, and would teach the wrong timing.
pub fn wobble_of(turns: [Turn]) -> Wobble? {
  claim if result is some(wobble) {
    turns.size == turns_needed
      and (every i in 1..turns_needed {
        (turns[i].tick - turns[i - 1].tick - wobble.half_period).abs() <= 1
      })
  }

  [a, b, c, d] = turns else return none
  half_period = try HalfPeriod.of((d.tick - a.tick + 1) / 3)
  gaps = [b.tick - a.tick, c.tick - b.tick, d.tick - c.tick]
  if gaps.any(gap => (gap - half_period).abs() > 1) { return none }

  // Measuring from peak to peak leaves out the droop, which shifts every peak alike.
  (first, second, third) = (swing(a, b), swing(b, c), swing(c, d))
  if third < faintest_swing or (second / first - third / second).abs() > 0.03 { return none }
  carry = try Carry.of(try (1000.0 * (third / first).sqrt()).round().to_int())
  Wobble { half_period, carry }
}

fn swing(from: Turn, to: Turn) -> F64 { (to.bend - from.bend).abs() }
