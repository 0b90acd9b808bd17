// The face on the front of the box. Its eyes follow the fingertip.
import ../rules/vector { Vector }
import ../rules/voice { Mood }
import ./drawing { moved }

const center = Vector { y: 100.0 }

table mouth(mood: Mood) -> Str {
  :asleep     => "M -14 48 Q 0 54 14 48"
  :cross      => "M -18 53 Q 0 42 18 53"
  :flustered  => "M -24 50 q 6 -8 12 0 t 12 0 t 12 0 t 12 0"
  :thoughtful => "M -6 51 L 20 46"
  :smug       => "M -20 47 Q 4 60 24 42"
  :sulky      => "M -13 56 Q 0 38 13 56"
  :alarmed    => "M -9 50 a 9 10 0 1 0 18 0 a 9 10 0 1 0 -18 0"
}

pub view Face(mood: Mood, looking_at: Vector) {
  live gaze = Vector { x: looking_at.x / 22.0, y: (looking_at.y - center.y) / 55.0 }

  <g class="face {mood.name}" transform={moved(center)} aria-hidden="true">
    <clipPath id="eyeball"><circle r="29"/></clipPath>
    for side in [-1.0, 1.0] key side > 0.0 {
      // The right eye is the left one's mirror image.
      <g transform="translate({side * 44.0} 0) scale({-side} 1)">
        <g clip-path="url(#eyeball)">
          <circle class="white" r="29"/>
          <g transform="scale({-side} 1) {moved(@gaze)}">
            <circle class="pupil" r="11"/>
            <circle class="white" cx="-4" cy="-4" r="3"/>
          </g>
          <path class="eyelid" d="M -45 -80 H 45 V -8 Q 0 8 -45 -8 Z"/>
        </g>
        <circle class="line" r="29"/>
        <path class="line brow" d="M -22 0 H 22"/>
      </g>
    }
    <path class="line mouth" d={mouth(mood)}/>
  </g>
}
