// One switch, with its lamp and its number.
import ../rules/blueprint { switch_angle, switch_radius }
import ../rules/contact { knob_radius, lever_scale }
import ../rules/switches { Position, Switch }
import ./drawing { rotated }
import ./echo { Echo }

pub view Toggle(switch: Switch, lever: Position, on.flip) {
  // It flips as it's pressed, since a touch gets no click while another is holding the finger. A
  // screen reader sends only the click.
  var echo = Echo()
  live knob_y = -F64(lever) / lever_scale

  <g
    class="toggle"
    class.on={lever < 0}
    transform="{rotated(switch_angle(switch))} translate(0 {-switch_radius})"
    role="switch"
    tabindex="0"
    aria-label="Switch {switch + 1}"
    aria-checked={lever < 0}
    on.pointerdown={if event.button == 0 { on.flip() }}
    on.pointerup={@echo.expect_after(event)}
    on.click={if not @echo.absorbs(event) { on.flip() }}
    on.keydown.enter={if not event.repeat { on.flip() }}
    on.keydown.space.prevent={if not event.repeat { on.flip() }}
  >
    <rect class="target" x="-54" y="-78" width="108" height="124" rx="14"/>
    <circle class="glow" cy="-58" r="22"/>
    <circle class="lamp" cy="-58" r="12"/>
    <circle class="glint" cx="-4" cy="-62" r="3"/>
    <text class="digit" x="-38" y="-48">{switch + 1}</text>
    <text class="setting" x="39" y="-18">"OFF"</text>
    <text class="setting" x="37" y="26">"ON"</text>
    <rect class="plate" x="-21" y="-37" width="42" height="74" rx="12"/>
    <circle class="nut" r="13"/>
    <circle class="hole" r="7"/>
    <path class="stem" d="M -4 0 L -7 {@knob_y} H 7 L 4 0 Z"/>
    <circle class="knob" cy={@knob_y} r={knob_radius}/>
    <circle class="glint" cx="-3" cy={@knob_y - 4.0} r="3"/>
  </g>
}
