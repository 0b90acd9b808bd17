// The picture of the machine. This only draws it, and scene_controls.stet answers the player.
import ../play
import ../world
import ./cabinet { Arch, Base, Turret, WaitingLine }
import ./drawing { moved }
import ./face { Face }
import ./frame { view_box }
import ./rubber { Pinch, RubberFinger }
import ./scene_controls { Handle, Switches }
import ./trinkets { Clipped, Trinket }

pub view Scene() {
  <svg id="scene" viewBox={view_box} role="group" aria-label="The box">
    <Arch/>
    if play.is_starting_over {
      <g class="invitation"><text class="large" y="-168">"Starting over…"</text></g>
    } else if play.chart.now == 0 {
      <Invitation/>
    }
    <Handle><Switches/></Handle>
    <RubberFinger finger={world.toy.finger}/>
    <Turret angle={world.toy.finger.root.angle}/>
    <Base/>
    <Face mood={play.speech.mood} looking_at={world.toy.finger.tip()}/>
    if world.hand.grip is some(grip) { <Pinch finger={world.toy.finger} grip={grip}/> }
    <WaitingLine waiting={world.toy.panel.waiting}/>
    <Clipped finger={world.toy.finger} weights={world.toy.weights}/>
    for weight, at in play.carried {
      <circle
        class="drop-here"
        class.near={play.is_near_finger(at)}
        r="42"
        transform={moved(world.toy.finger.tip())}
      />
      <g transform="{moved(at)} translate(0 -30)"><Trinket weight={weight}/></g>
    }
  </svg>
}

// This shows until the machine first wakes.
view Invitation() {
  <g class="invitation">
    <text class="large" y="-168">"Flip a switch. Go on."</text>
    <text y="-128">"Or give that fingertip a pull."</text>
    <path d="M 22 -208 Q 46 -222 50 -256 m -11 11 l 11 -12 l 9 14"/>
  </g>
}
