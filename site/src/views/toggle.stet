// One switch, with its lamp and its number.
import ../rules/blueprint { switch_angle, switch_radius }
import ../rules/contact { knob_radius, lever_scale }
import ../rules/switches { Position, Switch }
import ./aim { Shape, plate, surround }
import ./drawing { rotated }

// `on.flip` is for the keys. A pointer may be meant for the finger, so scene.stet answers those.
pub view Toggle(switch: Switch, lever: Position, on.flip, ...g) {
  live knob_y = -F64(lever) / lever_scale

  <g
    class="toggle"
    class.on={lever < 0}
    transform="{rotated(switch_angle(switch))} translate(0 {-switch_radius})"
    role="switch"
    tabindex="0"
    aria-label="Switch {switch + 1}"
    aria-checked={lever < 0}
    on.keydown.enter={if not event.repeat { on.flip() }}
    on.keydown.space.prevent={if not event.repeat { on.flip() }}
    ...
  >
    <Rounded class="target" shape={surround}/>
    <circle class="glow" cy="-58" r="22"/>
    <circle class="lamp" cy="-58" r="12"/>
    <circle class="glint" cx="-4" cy="-62" r="3"/>
    <text class="digit" x="-38" y="-48">{switch + 1}</text>
    <text class="setting" x="39" y="-18">"OFF"</text>
    <text class="setting" x="37" y="26">"ON"</text>
    <Rounded class="plate" shape={plate}/>
    <circle class="nut" r="13"/>
    <circle class="hole" r="7"/>
    <path class="stem" d="M -4 0 L -7 {@knob_y} H 7 L 4 0 Z"/>
    <circle class="knob" cy={@knob_y} r={knob_radius}/>
    <circle class="glint" cx="-3" cy={@knob_y - 4.0} r="3"/>
  </g>
}

view Rounded(shape: Shape, ...rect) {
  <rect x={shape.x} y={shape.y} width={shape.width} height={shape.height} rx={shape.radius} .../>
}
