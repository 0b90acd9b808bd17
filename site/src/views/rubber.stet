// The finger, drawn through the same joints that push the switches.
import ../rules/contact { tip_radius }
import ../rules/finger { Finger, Grip, joint_count }
import ./drawing { moved, points, rotated }

// How far the ink stands out from the finger.
pub const finger_outline = 2.5

// Which joints have a knuckle's creases.
const knuckles = [4, 8, 12]

pub view RubberFinger(finger: Finger) {
  live joints = finger.joints()
  live spine = points(@joints)

  <g class="finger" role="img" aria-label="The rubber finger">
    <polyline class="shadow" points={@spine} transform="translate(7 9)"/>
    <polyline class="edge" points={@spine} stroke-width={2.0 * (tip_radius + finger_outline)}/>
    <polyline class="skin" points={@spine} stroke-width={2.0 * tip_radius}/>
    <polyline class="sheen" points={@spine} transform="translate(-6 -4)"/>
    if finger.root.reach > 130.0 {
      for joint in knuckles {
        <path
          class="crease"
          transform="{moved(@joints[joint])} {rotated(finger.direction(F64(joint) / F64(joint_count)))}"
          d="M -8 -4 q 8 -4 16 0 M -6 3 q 6 3 12 0"
        />
      }
    }
    <path
      class="nail"
      transform="{moved(@joints[joint_count])} {rotated(finger.direction(1.0))}"
      d="M -8.5 -2 a 8.5 8.5 0 0 1 17 0 v 11 q -8.5 7 -17 0 Z"
    />
  </g>
}

// A ring around the part of the finger that's being held.
pub view Pinch(finger: Finger, grip: Grip) {
  live along = 1.0 - grip.from_tip / finger.root.reach
  live joint = (@along * F64(joint_count)).round().to_int_clamped(0, joint_count)

  <circle class="pinch" r="27" transform={moved(finger.joints()[@joint])}/>
}
