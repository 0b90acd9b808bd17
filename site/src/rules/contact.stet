// Where the fingertip meets the switches' knobs.
import ./blueprint { switch_angle, switch_radius }
import ./switches { Panel, Position, Press, Switch, switch_count }
import ./vector { Vector, polar }

pub const tip_radius = 15.0
pub const knob_radius = 11.0
const touch_distance = tip_radius + knob_radius

// A lever's position is in tenths of the picture's units.
pub const lever_scale = 10.0

// The rubber grips a knob that's this near its middle, and skids off one that's further out.
const pad_radius = 14.0
const skid_speed = 0.06

// A press, and the sideways speed that it gives the finger.
pub data Contact { press: Press, skid: F64 }

pub fn knob(switch: Switch, lever: Position) -> Vector {
  polar(switch_angle(switch), switch_radius + F64(lever) / lever_scale)
}

pub spec fn overlaps(tip: Vector, panel: Panel, switch: Switch) -> Bool {
  (tip - knob(switch, panel.levers[switch])).length() < tip_radius + knob_radius
}

// The switch whose knob the fingertip is touching. They're too far apart for it to touch two.
pub fn touched(tip: Vector, panel: Panel) -> Switch? {
  claim match result {
    some(switch) => overlaps(tip, panel, switch)
    none => every switch in 0..switch_count { not overlaps(tip, panel, switch) }
  }

  for switch in 0..switch_count {
    if (tip - knob(switch, panel.levers[switch])).length() < touch_distance { return switch }
  }

  none
}

// Whether the fingertip is touching a knob from beyond it, where it can't push it outward.
pub fn is_behind(tip: Vector, panel: Panel) -> Bool {
  switch = touched(tip, panel) else return false
  depth_of(tip, switch) * lever_scale > F64(panel.levers[switch])
}

// How far the fingertip is beyond the middle of a switch.
fn depth_of(tip: Vector, switch: Switch) -> F64 {
  tip.dot(polar(switch_angle(switch), 1.0)) - switch_radius
}

pub fn find(tip: Vector, panel: Panel) -> Contact? {
  claim result?.press.switch == if is_behind(tip, panel) { none } else { touched(tip, panel) }

  if is_behind(tip, panel) { return none }
  against(tip, try touched(tip, panel))
}

fn against(tip: Vector, switch: Switch) -> Contact {
  outward = polar(switch_angle(switch), 1.0)
  aside = tip.dot(Vector { x: -outward.y, y: outward.x })
  room = max(touch_distance * touch_distance - aside * aside, 0.0).sqrt()
  to = ((depth_of(tip, switch) + room) * lever_scale).floor().to_int_clamped()
  skid = if aside.abs() > pad_radius { skid_speed.copysign(aside) } else { 0.0 }
  Contact { press: Press { switch, to }, skid }
}
