// The switches and the finger as controls: what a pointer, a click or a key on the picture does.
import ../play
import ../rules/blueprint { switch_angle, switch_radius }
import ../rules/contact { tip_radius }
import ../rules/finger { Finger }
import ../rules/switches { Switch, switch_count }
import ../rules/vector { Vector, polar }
import ../world
import ./drawing { points }
import ./frame { point_of }
import ./press { InstantPress }
import ./rubber { finger_outline }
import ./toggle { Shape, Toggle, plate, plate_outline, surround }

// The finger and the switches share this, since a touch on one may send its click to another.
var press = InstantPress()

// A key or a screen reader's click is for the switch that hears it. A pointer may not be, so that
// goes to `land`. app.stet lets this view flip switches, so it draws nothing else.
pub view Switches() {
  for switch in 0..switch_count {
    <Toggle
      switch={switch}
      lever={world.toy.panel.levers[switch]}
      on.keydown.enter={if not event.repeat { play.flip(switch) }}
      on.keydown.space.prevent={if not event.repeat { play.flip(switch) }}
      on.click={if @press.click(event) { play.flip(switch) }}
      on.pointerdown={if @press.down(event) { land(event, :switch(switch)) }}
      on.pointermove={}
    />
  }
}

// An unseen, fatter finger that's easier to catch, which lies under the switches. A hold may begin
// on it or on one of them. Their empty handlers make each follow its pointer, which is heard here.
pub view Handle(children: view()) {
  <g
    on.pointermove={world.drag(event.id, point_of(event))}
    on.pointerup={
      world.release(event.id)
      @press.up(event)
    }
    on.pointercancel={world.release(event.id)}
  >
    <polyline
      class="handle"
      class.held={world.hand.grip is not none}
      points={points(world.toy.finger.joints())}
      on.pointerdown={if @press.down(event) { land(event, :finger) }}
      on.pointermove={}
    />
    children()
  </g>
}

pub type Target = finger | switch(Switch)

// A browser hands a touch to anything that it nearly covers, which is `nearest`. So either view may
// hear a pointer that's meant for the other, and both can flip a switch or take hold through this.
pub fn land(event: PointerEvent, nearest: Target) {
  // It takes hold or flips one switch, and never both.
  claim world.grab.calls.size + play.flip.calls.size <= 1
  claim before world.grab(_, _) { target_at returned :finger }
  claim before play.flip(switch) { target_at returned :switch(switch) }

  at = point_of(event)
  match target_at(at, world.toy.finger, nearest) {
    :finger => world.grab(event.id, at)
    :switch(switch) => play.flip(switch)
  }
}

// The middle of a press decides, and the browser's choice stands only if that's on nothing.
fn target_at(at: Vector, finger: Finger, nearest: Target) -> Target {
  if switch_at(at, plate, margin: plate_outline) is some(switch) { return :switch(switch) }
  if is_on_finger(at, finger) { return :finger }
  if switch_at(at, surround) is some(switch) { :switch(switch) } else { nearest }
}

fn switch_at(at: Vector, shape: Shape, margin: F64 = 0.0) -> Switch? {
  Shape { x, y, width, height, radius } = shape
  for switch in 0..switch_count {
    upright = polar(at.angle() - switch_angle(switch), at.length()) + Vector { y: switch_radius }
    core = Vector {
      x: upright.x.clamp(x + radius, x + width - radius),
      y: upright.y.clamp(y + radius, y + height - radius),
    }

    if (upright - core).length() <= radius + margin { return switch }
  }

  none
}

fn is_on_finger(at: Vector, finger: Finger) -> Bool {
  joints = finger.joints()
  for i in 1..joints.size {
    (bone, offset) = (joints[i] - joints[i - 1], at - joints[i - 1])
    along = (offset.dot(bone) / bone.dot(bone)).clamp(0.0, 1.0)
    if (offset - bone * along).length() <= tip_radius + finger_outline { return true }
  }

  false
}
