// The picture of the machine, whose origin is the finger's pivot.
import page
import ../play
import ../rules/switches { switch_count }
import ../rules/vector { Vector }
import ../world
import ./aim { Target, target_at }
import ./cabinet { Arch, Base, Turret, WaitingLine }
import ./drawing { moved, points }
import ./face { Face }
import ./press { InstantPress }
import ./rubber { Pinch, RubberFinger }
import ./toggle { Toggle }
import ./trinkets { Clipped, Trinket }

const left = -440.0
const top = -434.0
const width = 880.0
const height = 620.0

// The finger and the switches share this, since a touch on one may send its click to another.
var press = InstantPress()

// Where in the picture a pointer is, whichever element heard it.
pub fn point_of(event: PointerEvent) -> Vector {
  box = page.rect("#scene") else panic("the scene isn't drawn")
  scale = width / box.width
  Vector { x: left + (event.client_x - box.x) * scale, y: top + (event.client_y - box.y) * scale }
}

pub view Scene() {
  <svg id="scene" viewBox="{left} {top} {width} {height}" role="group" aria-label="The box">
    <Arch/>
    if world.toy.is_starting_over() {
      <g class="invitation"><text class="large" y="-168">"Starting over…"</text></g>
    } else if play.chart.now == 0 {
      <Invitation/>
    }
    <Handle><Switches/></Handle>
    <RubberFinger finger={world.toy.finger}/>
    <Turret angle={world.toy.finger.root.angle}/>
    <Base/>
    <Face mood={play.speech.mood} looking_at={world.toy.finger.tip()}/>
    if world.hand.grip is some(grip) { <Pinch finger={world.toy.finger} grip={grip}/> }
    <WaitingLine waiting={world.toy.panel.waiting}/>
    <Clipped finger={world.toy.finger} weights={world.toy.weights}/>
    for weight, at in play.carried {
      <circle
        class="drop-here"
        class.near={play.is_near_finger(at)}
        r="42"
        transform={moved(world.toy.finger.tip())}
      />
      <g transform="{moved(at)} translate(0 -30)"><Trinket weight={weight}/></g>
    }
  </svg>
}

// A pointer acts as it lands, since a touch gets no click while another is holding the finger.
pub fn land(event: PointerEvent, nearest: Target) {
  // It takes hold or flips one switch, and never both.
  claim world.grab.calls.size + play.flip.calls.size <= 1
  claim before world.grab(_, _) { target_at returned :finger }
  claim before play.flip(switch) { target_at returned :switch(switch) }

  if not @press.down(event) { return }
  at = point_of(event)
  match target_at(at, world.toy.finger, nearest) {
    :finger => world.grab(event.id, at)
    :switch(switch) => play.flip(switch)
  }
}

// This is the only view that may flip a switch by itself (see app.stet), so it draws nothing else.
// A screen reader sends only the click.
pub view Switches() {
  for switch in 0..switch_count {
    <Toggle
      switch={switch}
      lever={world.toy.panel.levers[switch]}
      on.flip={play.flip(switch)}
      on.click={if @press.click(event) { play.flip(switch) }}
      on.pointerdown={land(event, :switch(switch))}
      on.pointermove={}
    />
  }
}

// An unseen, fatter finger that's easier to catch, which lies under the switches. A hold may begin
// on it or on one of them. Their empty handlers make each follow its pointer, which is heard here.
pub view Handle(children: view()) {
  <g
    on.pointermove={world.drag(event.id, point_of(event))}
    on.pointerup={
      world.release(event.id)
      @press.up(event)
    }
    on.pointercancel={world.release(event.id)}
  >
    <polyline
      class="handle"
      class.held={world.hand.grip is not none}
      points={points(world.toy.finger.joints())}
      on.pointerdown={land(event, :finger)}
      on.pointermove={}
    />
    children()
  </g>
}

// This shows until the machine first wakes.
view Invitation() {
  <g class="invitation">
    <text class="large" y="-168">"Flip a switch. Go on."</text>
    <text y="-128">"Or give that fingertip a pull."</text>
    <path d="M 22 -208 Q 46 -222 50 -256 m -11 11 l 11 -12 l 9 14"/>
  </g>
}
