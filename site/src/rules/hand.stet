// The player's hold on the finger, whether it's by a pointer or by one of the buttons.
import ./finger { Finger, Grip }
import ./vector { Vector, polar }

const twang_ticks = 110
const twang_angle = 0.75

// How far an arrow key moves the hold, and how far from the pivot it can take it.
const step_length = 16.0
const steering_range = 340.0

pub table Direction | x: F64 | y: F64 {
  left              | -1.0   | 0.0
  right             | 1.0    | 0.0
  up                | 0.0    | -1.0
  down              | 0.0    | 1.0
}

pub type Hand {
  pub readonly grip: Grip? = none,
  // While this is true, the finger stays held wherever the pointer leaves it.
  pub readonly is_pinning: Bool = false,
  // Whether the latest hold was a twang, or has been moved. This outlasts the hold.
  pub readonly has_pulled: Bool = false,
  pub readonly pointer: Int? = none,
  twang_left: Int = 0,
}
  // The finger is held exactly while something is holding it.
  claim (@grip is not none) == (@is_pinning or @pointer is not none or @twang_left > 0)
  // There are only three ways to take hold, and app.stet says which controls may use them.
  claim every method except [grab, toggle_pin, twang] {
    if old @grip is none { @grip is none }
  }
  // Nothing else makes a pull of a hold, and only a new hold or Start over forgets one.
  claim every method except [drag, steer, twang] { old @has_pulled or not @has_pulled }
  claim every method except [grab, toggle_pin, start_over] { @has_pulled or not old @has_pulled }

pub fn Hand.new() -> Hand { Hand {} }

// Whether the same things have hold in both, wherever they've moved to.
pub spec fn Hand.has_same_holders(self, other: Hand) -> Bool {
  @is_pinning == other.is_pinning and @pointer == other.pointer and @twang_left == other.twang_left
}

// The first pointer to take hold keeps it.
pub fn Hand.grab(edit self, pointer: Int, finger: Finger, at: Vector) {
  claim @pointer == (old @pointer else pointer) and @is_pinning == old @is_pinning
  claim if old @grip is none { not @has_pulled }

  if @pointer is not none and @pointer != pointer { return }

  // A pinned finger is still in the same hold.
  has_pulled = @is_pinning and @has_pulled
  self = Hand { grip: finger.grip_at(at), pointer, is_pinning: @is_pinning, has_pulled }
}

pub fn Hand.drag(edit self, pointer: Int, at: Vector) {
  claim @has_pulled == (old @has_pulled or (old @pointer == pointer and old @grip?.at != at))

  if @pointer == pointer and @grip is some(grip) {
    if at != grip.at { @has_pulled = true }
    @grip = Grip { ..grip, at }
  }
}

pub fn Hand.release(edit self, pointer: Int) {
  claim if old @pointer == pointer { @pointer is none } else { identical(self, old self) }
  claim @is_pinning == old @is_pinning

  if @pointer != pointer { return }
  @pointer = none
  if not @is_pinning and @twang_left <= 0 { @grip = none }
}

pub fn Hand.toggle_pin(edit self, finger: Finger) {
  claim @is_pinning != old @is_pinning and @pointer == old @pointer
  claim @has_pulled == (old @has_pulled and (old @is_pinning or @pointer is not none))

  self = if @pointer is not none {
    Hand { ..self, is_pinning: not @is_pinning }
  } else if @is_pinning {
    Hand { has_pulled: @has_pulled }
  } else {
    Hand { grip: Grip { from_tip: 0.0, at: finger.tip() }, is_pinning: true }
  }
}

// Moves a pinned finger by a step, and keeps it above the box.
pub fn Hand.steer(edit self, direction: Direction) {
  claim identical(self, Hand { ..old self, grip: @grip, has_pulled: @has_pulled })
  claim @has_pulled == (old @has_pulled or (@is_pinning and @grip?.at != old @grip?.at))

  if not @is_pinning { return }
  grip = @grip else panic("a pinned finger is held")
  x = (grip.at.x + direction.x * step_length).clamp(-steering_range, steering_range)
  y = (grip.at.y + direction.y * step_length).clamp(-steering_range, 0.0)
  at = Vector { x, y }
  if at != grip.at { @has_pulled = true }
  @grip = Grip { ..grip, at }
}

// Pulls the tip across the middle of the box, and lets go a moment later.
pub fn Hand.twang(edit self, finger: Finger) {
  claim @has_pulled

  at = polar(finger.root.angle - twang_angle.copysign(finger.root.angle), 232.0)
  self = Hand { grip: Grip { from_tip: 0.0, at }, has_pulled: true, twang_left: twang_ticks }
}

pub fn Hand.start_over(edit self) {
  claim @grip is none and not @has_pulled

  self = Hand {}
}

pub fn Hand.advance(edit self) {
  // Only a twang runs out.
  claim @is_pinning == old @is_pinning and @pointer == old @pointer
  claim @grip is none or identical(@grip, old @grip)
  claim if old @twang_left > 0 { @twang_left == old @twang_left - 1 }

  if @twang_left <= 0 { return }
  @twang_left -= 1
  if @twang_left == 0 and not @is_pinning and @pointer is none { @grip = none }
}
