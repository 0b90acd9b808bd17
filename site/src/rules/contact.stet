// Where the fingertip meets the switches' knobs.
import ./blueprint { switch_angle, switch_radius }
import ./switches { Panel, Position, Press, Switch, switch_count }
import ./vector { Vector, polar }

pub const tip_radius = 15.0
pub const knob_radius = 11.0
const touch_distance = tip_radius + knob_radius

// A lever's position is in tenths of the picture's units.
pub const lever_scale = 10.0

// The rubber grips a knob that's this near its middle, and skids off one that's further out.
const pad_radius = 14.0
const skid_speed = 0.06

// A press, and the sideways speed that it gives the finger.
pub data Contact { press: Press, skid: F64 }

pub fn knob(switch: Switch, lever: Position) -> Vector {
  polar(switch_angle(switch), switch_radius + F64(lever) / lever_scale)
}

pub spec fn overlaps(tip: Vector, panel: Panel, switch: Switch) -> Bool {
  (tip - knob(switch, panel.levers[switch])).length() < tip_radius + knob_radius
}

// The switch whose knob the fingertip is touching. They're too far apart for it to touch two.
pub fn touched(tip: Vector, panel: Panel) -> Switch? {
  claim match result {
    some(switch) => overlaps(tip, panel, switch)
    none => every switch in 0..switch_count { not overlaps(tip, panel, switch) }
  }

  for switch in 0..switch_count {
    if (tip - knob(switch, panel.levers[switch])).length() < touch_distance { return switch }
  }

  none
}

pub fn find(tip: Vector, panel: Panel) -> Contact? {
  claim if result is some(contact) { touched(tip, panel) == contact.press.switch }

  switch = try touched(tip, panel)
  against(tip, switch, panel.levers[switch])
}

fn against(tip: Vector, switch: Switch, lever: Position) -> Contact? {
  outward = polar(switch_angle(switch), 1.0)
  depth = tip.dot(outward) - switch_radius
  aside = tip.dot(Vector { x: -outward.y, y: outward.x })

  // A fingertip that's beyond the knob can't push it outward.
  if depth * lever_scale > F64(lever) { return none }

  room = max(touch_distance * touch_distance - aside * aside, 0.0).sqrt()
  to = ((depth + room) * lever_scale).floor().to_int_clamped()
  skid = if aside.abs() > pad_radius { skid_speed.copysign(aside) } else { 0.0 }
  Contact { press: Press { switch, to }, skid }
}
