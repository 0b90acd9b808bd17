// What the machine has learned about its finger.
import ./gauge { Wobble }
import ./moves { Style }

// After being caught out this many times, it stops trusting its timing to be exact.
const patience = 2

// How a new measurement compares with the one before.
pub type Lesson = first | same | slower | quicker

pub type Memory { pub readonly wobble: Wobble? = none, times_fooled: Int = 0 }

pub fn Memory.new() -> Memory { Memory {} }

pub fn Memory.learn(edit self, wobble: Wobble) -> Lesson {
  claim @wobble == wobble

  lesson: Lesson = match @wobble {
    none => :first
    some(known) if known.is_like(wobble) => :same
    some(known) if known.half_period < wobble.half_period => :slower
    else => :quicker
  }

  if lesson is :slower | :quicker { @times_fooled = min(@times_fooled + 1, patience) }
  @wobble = wobble
  lesson
}

// How it will make its next move.
pub fn Memory.style(self) -> Style {
  claim match result {
    :one_shove => @wobble is none
    :two_pushes(wobble) | :three_pushes(wobble) => @wobble == wobble
  }

  wobble = @wobble else return :one_shove
  if @times_fooled < patience { :two_pushes(wobble) } else { :three_pushes(wobble) }
}
