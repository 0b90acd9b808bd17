// What a press on the picture is for. A browser hands a touch to any switch that it nearly covers,
// so this goes by where its middle is.
import ../rules/blueprint { switch_angle, switch_radius }
import ../rules/contact { tip_radius }
import ../rules/finger { Finger }
import ../rules/switches { Switch, switch_count }
import ../rules/vector { Vector, polar }

pub type Target = finger | switch(Switch)

// A rectangle with round corners, measured from the middle of a switch.
pub data Shape { x: F64, y: F64, width: F64, height: F64, radius: F64 }

// The knob stays on the plate. The surround takes in the lamp and the number, which are further out
// than the finger reaches.
pub const plate = Shape { x: -21.0, y: -37.0, width: 42.0, height: 74.0, radius: 12.0 }
pub const surround = Shape { x: -54.0, y: -78.0, width: 108.0, height: 124.0, radius: 14.0 }

// How far the ink stands out from a plate, and from the finger.
const plate_outline = 1.25
pub const finger_outline = 2.5

// `nearest` is the browser's choice, which stands for a press that's on nothing.
pub fn target_at(at: Vector, finger: Finger, nearest: Target) -> Target {
  if switch_at(at, plate, margin: plate_outline) is some(switch) { return :switch(switch) }
  if is_on_finger(at, finger) { return :finger }
  if switch_at(at, surround) is some(switch) { :switch(switch) } else { nearest }
}

fn switch_at(at: Vector, shape: Shape, margin: F64 = 0.0) -> Switch? {
  Shape { x, y, width, height, radius } = shape
  for switch in 0..switch_count {
    upright = polar(at.angle() - switch_angle(switch), at.length()) + Vector { y: switch_radius }
    core = Vector {
      x: upright.x.clamp(x + radius, x + width - radius),
      y: upright.y.clamp(y + radius, y + height - radius),
    }

    if (upright - core).length() <= radius + margin { return switch }
  }

  none
}

fn is_on_finger(at: Vector, finger: Finger) -> Bool {
  joints = finger.joints()
  for i in 1..joints.size {
    (bone, offset) = (joints[i] - joints[i - 1], at - joints[i - 1])
    along = (offset.dot(bone) / bone.dot(bone)).clamp(0.0, 1.0)
    if (offset - bone * along).length() <= tip_radius + finger_outline { return true }
  }

  false
}
