// The motions of a jab, which are the same whether it's the machine's or the player's.
import ./blueprint { Pose, jab_reach, ready_reach, switch_angle }
import ./switches { Switch }

const jab_ticks = 52
const jab_speed = 1.6
const recoil_ticks = 44

// A jab that hits is called off, since its switch is then no longer wanted.
pub type Progress = going | called_off | missed

// Sends the finger a step further out, `ticks` into a jab, unless that's over.
pub fn thrust(edit pose: Pose, ticks: Int, is_wanted: Bool) -> Progress {
  if not is_wanted { return :called_off }
  if ticks >= jab_ticks { return :missed }
  pose.reach = min(pose.reach + jab_speed, jab_reach)
  :going
}

// Brings the finger back, `ticks` after its jab ended, and returns whether it has had long enough.
pub fn draw_back(edit pose: Pose, ticks: Int) -> Bool {
  pose.reach = ready_reach
  ticks >= recoil_ticks
}

// The furthest that the tip has been off its mark, given the `stray` before this tick.
pub fn stray_after(stray: F64, pose: Pose, bend: F64, switch: Switch) -> F64 {
  max(stray, (pose.angle + bend - switch_angle(switch)).abs())
}
