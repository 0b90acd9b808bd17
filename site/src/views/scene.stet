// The picture of the machine, whose origin is the finger's pivot.
import ../play
import ../rules/switches { switch_count }
import ./cabinet { Arch, Base, Turret, WaitingLine }
import ./rubber { RubberFinger }
import ./toggle { Toggle }

const left = -440.0
const top = -434.0
const width = 880.0
const height = 620.0

pub view Scene() {
  <svg id="scene" viewBox="{left} {top} {width} {height}" role="group" aria-label="The box">
    <Arch/>
    for switch in 0..switch_count {
      <Toggle switch={switch} lever={play.toy.panel.levers[switch]} on.flip={play.flip(switch)}/>
    }
    <RubberFinger finger={play.toy.finger}/>
    <Turret angle={play.toy.finger.root.angle}/>
    <Base/>
    <WaitingLine waiting={play.toy.panel.waiting}/>
  </svg>
}
