// The woodwork and the brass.
import ../rules/switches { Switch, switch_count }
import ./drawing { rotated }

fn arch(radius: Int) -> Text {
  "M {-radius} 30 V 0 A {radius} {radius} 0 0 1 {radius} 0 V 30 Z"
}

pub view Arch() {
  <defs>
    <linearGradient id="walnut" x1="0" y1="0" x2="0" y2="1">
      <stop offset="0" stop-color="#9a5a32"/>
      <stop offset="1" stop-color="#6e3a20"/>
    </linearGradient>
    <radialGradient id="felt" cx="0.5" cy="0.95" r="0.85">
      <stop offset="0" stop-color="#2b7370"/>
      <stop offset="1" stop-color="#123a3e"/>
    </radialGradient>
  </defs>
  <g aria-hidden="true">
    <path class="outlined" fill="url(#walnut)" d={arch(426)}/>
    <path class="dial" d={arch(410)}/>
    <path class="brass-rim" fill="url(#felt)" d={arch(280)}/>
    for step in -20..=20 {
      <path
        class="graduation"
        transform="rotate({F64(step) * 4.4})"
        d="M 0 -272 v {if (step + 20) % 5 == 0 { 16 } else { 8 }}"
      />
    }
    for radius in [110, 180] {
      <path class="ring" d={arch(radius)}/>
    }
    for side in [-1, 1] {
      <g transform="translate({side * 342} -48)">
        <circle class="screw" r="9"/>
        <path class="slot" d="M -6 {side * 3} L 6 {side * -3}"/>
      </g>
    }
  </g>
}

// The sleeve that the finger slides through, which the motor turns.
pub view Turret(angle: F64) {
  <g class="turret" aria-hidden="true">
    <g transform={rotated(angle)}>
      <rect class="steel" x="-22" y="-40" width="44" height="40"/>
      <rect class="steel" x="-27" y="-45" width="54" height="11" rx="4"/>
      <circle class="steel" r="29"/>
      <circle class="screw" r="10"/>
      <path class="slot" d="M 0 -7 V 7"/>
    </g>
    <path class="steel" d="M -52 30 Q -46 14 -28 14 H 28 Q 46 14 52 30 Z"/>
  </g>
}

pub view Base() {
  <g aria-hidden="true">
    for x in [-380, 310] {
      <rect class="foot" x={x} y="168" width="70" height="18" rx="6"/>
    }
    <rect class="outlined" fill="url(#walnut)" x="-426" y="36" width="852" height="138" rx="12"/>
    <path
      class="grain"
      d="M -410 62 q 150 -8 300 0 t 260 2 t 260 -4 M -410 158 q 190 8 330 0 t 250 0 t 240 2"
    />
    <rect class="outlined lid" x="-436" y="28" width="872" height="18" rx="8"/>
  </g>
}

// The switches that are on, in the order that the machine will try them.
pub view WaitingLine(waiting: [Switch]) {
  <g class="waiting" transform="translate(-400 66)">
    <rect class="plate" width="268" height="88" rx="9"/>
    <text class="engraved" x="134" y="25">
      if waiting.is_empty() { "ALL OFF. THANK YOU." } else { "TO SWITCH OFF" }
    </text>
    for place in 0..switch_count {
      <g transform="translate({14 + place * 41} 36)">
        <rect
          class="window"
          class.next={place == 0 and not waiting.is_empty()}
          width="35"
          height="40"
          rx="5"
        />
        if waiting.get(place) is some(switch) {
          <text class="numeral" x="17.5" y="30">{switch + 1}</text>
        }
      </g>
    }
  </g>
}
