// The chart of where the motor pointed the finger, and where its tip really went.
import ../rules/blueprint { switch_angle }
import ../rules/switches { switch_count }
import ../rules/tape { Tape, tape_seconds, tape_ticks }
import ../rules/vector { Vector }
import ./drawing { points }

const width = 330.0
const half_height = 66.0
const units_a_radian = 40.0

fn x_of(tick: Int, now: Int) -> F64 { width * (1.0 - F64(now - tick) / F64(tape_ticks)) }
fn y_of(angle: F64) -> F64 { -angle * units_a_radian }

// A dash for each moment at which the machine wanted a switch.
fn goal_path(tape: Tape) -> Text {
  var path = ""
  for sample in tape.samples {
    goal = sample.goal else continue
    path.add("M{x_of(sample.tick, tape.now).to_fixed(1)} {y_of(goal).to_fixed(1)}h-1.2")
  }

  path
}

pub view Recorder(tape: Tape) {
  live roots = tape.samples.map(it => Vector { x: x_of(it.tick, tape.now), y: y_of(it.root) })
  live tips = tape.samples.map(it => Vector { x: x_of(it.tick, tape.now), y: y_of(it.tip) })

  <section class="sheet" aria-labelledby="recorder">
    <header>
      <h2 id="recorder">"Where the finger went"</h2>
      <p>"Its last {tape_seconds} seconds awake"</p>
    </header>
    <svg
      viewBox="0 {-half_height} {width + 20.0} {2.0 * half_height}"
      role="img"
      aria-label="A chart of the angles of the motor and the fingertip"
    >
      for switch in 0..switch_count {
        y = y_of(switch_angle(switch))
        <path class="rule" d="M 0 {y} H {width}"/>
        <text class="row-label" x={width + 12.0} y={y + 4.0}>{switch + 1}</text>
      }
      if tape.samples.is_empty() {
        <text class="idle" x={width / 2.0} y="-48">"The pen starts when the machine wakes."</text>
      }
      <path class="goal" d={goal_path(tape)}/>
      <polyline class="tip-line" points={points(@tips)}/>
      <polyline class="root-line" points={points(@roots)}/>
      for mark in tape.marks {
        <circle class="mark" cx={x_of(mark.tick, tape.now)} cy={y_of(mark.tip)} r="3"/>
      }
    </svg>
    <ul class="legend">
      <li style.--color="var(--root)">"Motor"</li>
      <li style.--color="var(--tip)">"Fingertip"</li>
      <li style.--color="var(--brass)">"Switch wanted"</li>
      <li class="dot">"Peak timed"</li>
    </ul>
  </section>
}
