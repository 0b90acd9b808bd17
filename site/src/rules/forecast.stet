// What a set of pushes will really do to the finger. This uses the weights, so it's shown to the
// player and never to the machine.
import math { tau }
import ./blueprint { tick_seconds }
import ./finger { fade_rate, wobble_seconds }
import ./moves { Push, whole }

pub fn start_seconds(push: Push) -> F64 { F64(push.start) * tick_seconds }

// The wobble that one push has set off by this time, as a part of the whole move.
pub fn wobble_from(push: Push, grams: Int, seconds: F64) -> F64 {
  age = seconds - start_seconds(push)
  if age < 0.0 { return 0.0 }
  size = F64(push.share) / F64(whole) * (-fade_rate(grams) * age).exp()
  size * (tau * age / wobble_seconds(grams)).sin()
}

pub fn combined(pushes: [Push], grams: Int, seconds: F64) -> F64 {
  pushes.sum(push => wobble_from(push, grams, seconds))
}

// How much shaking is left after the last push, compared with one shove at that moment.
pub fn leftover(pushes: [Push], grams: Int) -> F64 {
  end = start_seconds(pushes.last() else return 0.0)

  // Two readings a quarter of a wobble apart give its size, once the fading is undone.
  quarter = wobble_seconds(grams) / 4.0
  later = combined(pushes, grams, end + quarter) * (fade_rate(grams) * quarter).exp()
  combined(pushes, grams, end).hypot(later)
}
