// The machine's dimensions, which it knows about itself. Nothing here depends on the weights.
import ./switches { Switch, switch_count }

pub const ticks_a_second = 240
pub const tick_seconds = 1.0 / F64(ticks_a_second)

// How much of the finger is out of the box: when it's resting, swinging and jabbing.
pub const tucked_reach = 62.0
pub const ready_reach = 256.0
pub const jab_reach = 314.0

// The switches stand on an arch around the pivot.
pub const switch_radius = 330.0
const switch_spacing = 0.384

// How hard gravity tips the finger over when it's level, in radians a second squared.
pub const gravity = 3.0

pub fn switch_angle(switch: Switch) -> F64 {
  (F64(switch) - F64(switch_count - 1) / 2.0) * switch_spacing
}

// What the motors are told to do: where to point the finger's root, and how far to push it out.
pub data Pose { angle: F64 = 0.0, reach: F64 = tucked_reach }
