// The weights' drawings. Each hangs down from the origin, and fits in 60 by 64.
import ../rules/finger { Finger }
import ../rules/weights { Weight }
import ./drawing { moved, rotated }

pub view Trinket(weight: Weight) {
  <g class="trinket {weight.name}">
    match weight {
      :peg => {
        <path class="wood" d="M -1 0 H -8 L -10 26 L -14 58 H -7 L -1 30 Z"/>
        <path class="wood" d="M 1 0 H 8 L 10 26 L 14 58 H 7 L 1 30 Z"/>
        <circle class="steel" cy="28" r="5.5"/>
      }
      :duck => {
        <circle class="loop" cy="6" r="5"/>
        <path class="beak" d="M -11 19 L -26 24 L -11 29 Z"/>
        <path
          class="plastic"
          d="M -10 33 A 13 13 0 1 1 9 33 Q 19 37 27 29 Q 30 58 2 58 Q -26 56 -10 33 Z"
        />
        <path class="wing" d="M -3 43 q 6 10 17 1"/>
        <circle class="eye" cx="-5" cy="21" r="2.4"/>
      }
      :padlock => {
        <path
          class="steel"
          d="M -16 28 V 16 A 16 16 0 0 1 16 16 V 28 H 9 V 16 A 9 9 0 0 0 -9 16 V 28 Z"
        />
        <rect class="iron" x="-23" y="25" width="46" height="36" rx="7"/>
        <path class="eye" d="M -2 44 a 5 5 0 1 1 4 0 l 1.5 9 h -7 Z"/>
      }
    }
  </g>
}

// The weights on the fingertip, which fan out when there are several.
pub view Clipped(finger: Finger, weights: [Weight]) {
  live middle = F64(weights.size - 1) / 2.0

  <g class="clipped" transform={moved(finger.tip())}>
    for i, weight in weights key weight {
      <g transform={rotated((F64(i) - @middle) * 0.75 - finger.bend() * 0.9)}>
        <path class="loop" d="M 0 8 V 26"/>
        <g transform="translate(0 22)"><Trinket weight={weight}/></g>
      </g>
    }
  </g>
}
