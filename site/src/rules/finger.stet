// The rubber finger. It's a mass on a spring, whose root is turned and pushed out by motors.
import math { tau }
import ./blueprint { Pose, gravity, jab_reach, ready_reach, tick_seconds, tucked_reach }
import ./vector { Vector, polar }

const own_grams = 20.0
const stiffness = 2300.0
const friction = 20.0

// Nothing can bend the finger further than this, or swing its tip through the top of the box.
const sharpest_bend = 1.45
const lowest_angle = 1.62

// The sleeve in the hatch starts to grip the finger when this much of it is out.
const sleeve_reach = 170.0
const longest_reach = 345.0
const slide_speed = 620.0

// Past where it waits, a hand can stretch it no faster than a lever moves, or its tip would go
// straight through a knob.
const stretch_speed = 330.0

pub const joint_count = 16

// The player has hold of the finger, `from_tip` along it, and is pulling that part to `at`.
pub data Grip { from_tip: F64, at: Vector }

// An angle, and how fast it's changing.
data Motion { angle: F64 = 0.0, speed: F64 = 0.0 }

pub type Finger {
  pub readonly root: Pose = Pose {},
  // The direction from the pivot to the tip.
  lean: Motion = Motion {},
  // A quicker ripple, which curls the end one way and the middle the other.
  ripple: Motion = Motion {},
}

pub fn Finger.new() -> Finger { Finger {} }

// How far the tip trails or leads the root. This is what the machine's strain gauge feels.
pub fn Finger.bend(self) -> F64 { @lean.angle - @root.angle }

pub fn Finger.is_still(self) -> Bool {
  @lean.speed.abs() + @ripple.speed.abs() + @bend().abs() < 0.002
}

// The true time for one wobble, which the machine is never told.
pub fn wobble_seconds(grams: Int) -> F64 { tau * ((own_grams + F64(grams)) / stiffness).sqrt() }

// How quickly a wobble dies away: it shrinks by a factor of e this many times a second.
pub fn fade_rate(grams: Int) -> F64 { friction / (2.0 * (own_grams + F64(grams))) }

// Moves the finger on by a tick, with `grams` clipped to its tip.
pub fn Finger.advance(edit self, wanted: Pose, grams: Int, grip: Grip?) {
  // The root points just where it's told to, so the pushes arrive as they were timed.
  claim identical(@root.angle, wanted.angle)

  root_speed = (wanted.angle - @root.angle) / tick_seconds
  @root.angle = wanted.angle
  if grip is some(held) {
    @follow(held)
  } else {
    @slide_to(wanted.reach)
    @lean.speed += @acceleration(root_speed, grams) * tick_seconds
  }

  @lean.angle += @lean.speed * tick_seconds
  @bounce_off_limits()
  @shiver(root_speed, if grip is none { @hang() } else { 0.0 })
}

// Something hits the tip sideways, and changes how fast it's swinging.
pub fn Finger.nudge(edit self, speed: F64) {
  @lean.speed += speed
  @ripple.speed += speed * 6.0
}

fn Finger.slide_to(edit self, reach: F64) {
  most = slide_speed * tick_seconds
  @root.reach += (reach - @root.reach).clamp(-most, most)
}

// This goes from 0 when the finger is well out to 1 when it's tucked in.
fn Finger.tuck(self) -> F64 {
  ((sleeve_reach - @root.reach) / (sleeve_reach - tucked_reach)).clamp(0.0, 1.0)
}

fn Finger.acceleration(self, root_speed: F64, grams: Int) -> F64 {
  mass = own_grams + F64(grams)
  spring = stiffness / mass + 500.0 * @tuck()
  drag = friction / mass + 40.0 * @tuck()
  gravity * @root.angle.sin() - spring * @bend() - drag * (@lean.speed - root_speed)
}

// The finger bends into the arc that leaves the root straight and passes through the hand.
fn Finger.follow(edit self, grip: Grip) {
  turn = (grip.at.angle() - @root.angle).clamp(-sharpest_bend, sharpest_bend)
  stretch = if turn.abs() < 0.001 { 1.0 } else { turn / turn.sin() }
  arc = max(grip.at.length() * stretch, 30.0)
  reach = (arc + grip.from_tip).clamp(tucked_reach, longest_reach)
  bend = turn * max(reach / arc, 1.0)
  furthest = max(@root.reach, ready_reach) + stretch_speed * tick_seconds
  @root.reach = min(@root.reach + (reach - @root.reach) * 0.12, furthest)
  @lean.speed = ((bend - @bend()) * 28.0).clamp(-16.0, 16.0)
}

fn Finger.bounce_off_limits(edit self) {
  low = max(-lowest_angle, @root.angle - sharpest_bend)
  high = min(lowest_angle, @root.angle + sharpest_bend)
  allowed = min(max(@lean.angle, low), high)
  if (@lean.angle - allowed) * @lean.speed > 0.0 { @lean.speed *= -0.4 }
  @lean.angle = allowed
}

// How far the end of the finger flops over, which is less while a jab is straightening it.
fn Finger.hang(self) -> F64 {
  limpness = ((jab_reach - @root.reach) / (jab_reach - ready_reach)).clamp(0.3, 1.0)
  0.8 * (3.5 * @lean.angle).tanh() * limpness * (1.0 - @tuck())
}

// The end of the finger whips about whenever the finger flexes, and settles at `hang`.
fn Finger.shiver(edit self, root_speed: F64, hang: F64) {
  whip = -60.0 * (@lean.speed - root_speed)
  pull = 700.0 * (hang - @ripple.angle) + whip - 7.0 * @ripple.speed
  @ripple.speed += pull * tick_seconds
  @ripple.angle = (@ripple.angle + @ripple.speed * tick_seconds).clamp(-1.6, 1.6)
}

// Which way the finger points at `along`, which is 0 at the root and 1 at the tip.
pub fn Finger.direction(self, along: F64) -> F64 {
  @root.angle + 2.0 * along * @bend() + along * (3.0 * along - 2.0) * @ripple.angle
}

// Points down the middle of the finger, from the pivot to the tip. The picture is drawn from these,
// and the switches are pushed by the last of them.
pub fn Finger.joints(self) -> List<Vector> {
  var joints: List<Vector> = [Vector {}]
  for i in 0..joint_count {
    along = (F64(i) + 0.5) / F64(joint_count)
    joints.push(joints[i] + polar(@direction(along), @root.reach / F64(joint_count)))
  }

  joints
}

pub fn Finger.tip(self) -> Vector { @joints()[joint_count] }

// The grip of a hand that closes on the finger near `at`. It slips up to the outer half, since the
// root is too stiff to bend.
pub fn Finger.grip_at(self, at: Vector) -> Grip {
  joints = @joints()
  var nearest = joint_count
  for i in joint_count / 2..joint_count {
    if (joints[i] - at).length() < (joints[nearest] - at).length() { nearest = i }
  }

  Grip { from_tip: @root.reach * F64(joint_count - nearest) / F64(joint_count), at }
}

// The finger keeps no record of its load, and its motors don't feel it. All that a load can change
// is how it swings, and while it's held, not even that.
pub proof fn a_load_only_changes_the_swing(finger: Finger, wanted: Pose, grams: Int, grip: Grip?) {
  spec loaded = finger.after_advance(wanted, grams, grip)
  spec bare = finger.after_advance(wanted, 0, grip)
  claim identical(loaded, Finger { ..bare, lean: loaded.lean, ripple: loaded.ripple })
  claim if grip is not none { identical(loaded, bare) }
}

// These two are for claims, which can't call a method that edits.
pub fn Finger.after_advance(self, wanted: Pose, grams: Int, grip: Grip?) -> Finger {
  var finger = copy self
  finger.advance(wanted, grams, grip)
  finger
}

pub fn Finger.after_nudge(self, speed: F64) -> Finger {
  var finger = copy self
  finger.nudge(speed)
  finger
}
