// What the machine has learned about its finger.
import ./gauge { Wobble }
import ./moves { Style }

// After being caught out this many times, it stops trusting its timing to be exact.
const times_until_wary = 2

// How a new measurement compares with the one before.
pub type Lesson = first | same | slower | quicker

pub type Memory { pub readonly wobble: Wobble? = none, times_fooled: Int = 0 }

pub fn Memory.new() -> Memory { Memory {} }

pub fn Memory.learn(edit self, wobble: Wobble) -> Lesson {
  claim @wobble == wobble

  // It has been fooled when the new timing is more than two ticks away from the old one.
  spec is_fooled = old @wobble is some(known) and (wobble.half_period - known.half_period).abs() > 2
  claim (result is :slower | :quicker) == is_fooled
  claim @times_fooled == if is_fooled { min(old @times_fooled + 1, 2) } else { old @times_fooled }

  lesson: Lesson = match @wobble {
    none => :first
    some(known) if known.is_like(wobble) => :same
    some(known) if known.half_period < wobble.half_period => :slower
    else => :quicker
  }

  if lesson is :slower | :quicker { @times_fooled = min(@times_fooled + 1, times_until_wary) }
  @wobble = wobble
  lesson
}

// This is for claims, which can't call a method that edits.
pub fn Memory.after_learn(self, wobble: Wobble) -> Memory {
  var memory = copy self
  _ = memory.learn(wobble)
  memory
}

// How it will make its next move.
pub fn Memory.style(self) -> Style {
  claim match result {
    :one_shove => @wobble is none
    :two_pushes(wobble) | :three_pushes(wobble) => @wobble == wobble
  }

  claim (result is :three_pushes(_)) == (@wobble is not none and @times_fooled >= 2)

  wobble = @wobble else return :one_shove
  if @times_fooled < times_until_wary { :two_pushes(wobble) } else { :three_pushes(wobble) }
}
