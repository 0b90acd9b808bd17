// The drawing of one switch, with its lamp and its number.
import ../rules/blueprint { switch_angle, switch_radius }
import ../rules/contact { knob_radius, lever_scale }
import ../rules/switches { Position, Switch }
import ./drawing { rotated }

// A rectangle with round corners, measured from the middle of a switch.
pub data Shape { x: F64, y: F64, width: F64, height: F64, radius: F64 }

// The knob stays on the plate. The surround takes in the lamp and the number, which are further out
// than the finger reaches.
pub const plate = Shape { x: -21.0, y: -37.0, width: 42.0, height: 74.0, radius: 12.0 }
pub const surround = Shape { x: -54.0, y: -78.0, width: 108.0, height: 124.0, radius: 14.0 }

// How far the ink stands out from the plate, which is half of its stroke in toggle.css.
pub const plate_outline = 1.25

pub view Toggle(switch: Switch, lever: Position, ...g) {
  live knob_y = -F64(lever) / lever_scale

  <g
    class="toggle"
    class.on={lever < 0}
    transform="{rotated(switch_angle(switch))} translate(0 {-switch_radius})"
    role="switch"
    tabindex="0"
    aria-label="Switch {switch + 1}"
    aria-checked={lever < 0}
    ...
  >
    <Rounded class="target" shape={surround}/>
    <circle class="glow" cy="-58" r="22"/>
    <circle class="lamp" cy="-58" r="12"/>
    <circle class="glint" cx="-4" cy="-62" r="3"/>
    <text class="digit" x="-38" y="-48">{switch + 1}</text>
    <text class="setting" x="39" y="-18">"OFF"</text>
    <text class="setting" x="37" y="26">"ON"</text>
    <Rounded class="plate" shape={plate}/>
    <circle class="nut" r="13"/>
    <circle class="hole" r="7"/>
    <path class="stem" d="M -4 0 L -7 {@knob_y} H 7 L 4 0 Z"/>
    <circle class="knob" cy={@knob_y} r={knob_radius}/>
    <circle class="glint" cx="-3" cy={@knob_y - 4.0} r="3"/>
  </g>
}

view Rounded(shape: Shape, ...rect) {
  <rect x={shape.x} y={shape.y} width={shape.width} height={shape.height} rx={shape.radius} .../>
}
