// A referee watches every tick of generated play, and holds it to the brief. It keeps its own line
// and has its own measurements of the box, so that it shares no mistake with the rules.
import ./finger { wobble_seconds }
import ./hand { Direction, Hand }
import ./machine { Machine }
import ./switches { Switch }
import ./vector { Vector }
import ./weights { Weight }

type Game { machine: Machine = Machine(), hand: Hand = Hand(), line: List<Switch> = [] }

// The point that's `radius` from the pivot, toward a switch.
fn toward(switch: Switch, radius: F64) -> Vector {
  angle = [-0.96, -0.576, -0.192, 0.192, 0.576, 0.96][switch]
  Vector { x: radius * angle.sin(), y: -radius * angle.cos() }
}

fn Game.flip(edit self, switch: Switch) {
  @machine.flip(switch)
  if @line.has(switch) { @line.retain(other => other != switch) } else { @line.push(switch) }
}

fn Game.tick(edit self) {
  before = copy @machine
  is_held = @hand.grip is not none
  events = @machine.advance(@hand.grip)
  @hand.advance()

  for event in events {
    :pushed_over(switch, _) = event else continue

    // The fingertip is on the near side, and leaves no room for the knob short of the middle.
    tip = before.finger.tip()
    expect tip.dot(toward(switch, 1.0)) < 330.0 and (tip - toward(switch, 330.0)).length() < 26.001
    expect @line.has(switch)
    @line.retain(other => other != switch)
  }

  expect @machine.panel.waiting == @line
  if @machine.brain.phase is :swinging(switch, _) and before.brain.phase is not :swinging(_, _) {
    expect @line.first() == switch
  }

  // While the motor sends the finger out past where it waits, it points nearer to the front of
  // the line than to any other switch.
  if @machine.brain.pose.reach > max(before.brain.pose.reach, 256.0) {
    front = @line.first() else panic("it jabbed with every switch off")
    expect (@machine.brain.pose.angle - toward(front, 1.0).angle()).abs() < 0.19
  }

  if is_held { expect @machine.brain.memory == before.brain.memory }
}

fn Game.run(edit self, ticks: Int) {
  for _ in 0..ticks { @tick() }
}

// The player lets go, and the machine has a minute to get everything off and fall asleep.
fn Game.settle(edit self) {
  @hand = Hand()
  var ticks = 0
  loop {
    @tick()
    if @machine.is_asleep() { break }
    ticks += 1
    expect ticks < 60 * 240
  }

  expect @line == []
}

type Move =
  | flip(Switch)
  | clip(Weight, Bool)
  | grab(i8, i8)
  | drag(i8, i8)
  | poke(Switch)
  | release
  | pin
  | steer(Direction)
  | twang
  | wipe
  | settle

fn Game.play(edit self, move: Move) {
  match move {
    :flip(switch) => @flip(switch)
    :clip(weight, is_clipped) => @machine.set_clipped(weight, is_clipped)
    :grab(x, y) => @hand.grab(1, @machine.finger, Vector { x: F64(x), y: F64(y) } * 3.0)
    :drag(x, y) => @hand.drag(1, Vector { x: F64(x), y: F64(y) } * 3.0)
    :poke(switch) => {
      @hand.grab(1, @machine.finger, @machine.finger.tip())
      @hand.drag(1, toward(switch, 320.0))
    }
    :release => @hand.release(1)
    :pin => @hand.toggle_pin(@machine.finger)
    :steer(direction) => @hand.steer(direction)
    :twang => @hand.twang(@machine.finger)
    :wipe => @machine.forget()
    :settle => @settle()
  }
}

test "no play breaks a rule, or leaves it unable to learn" (moves: List<(Move, u8)>) {
  var game = Game {}
  for (move, pause) in moves {
    game.play(move)
    game.run(Int(pause) * 2)
  }

  game.settle()
  game.play(:twang)
  game.run(110)
  game.settle()
  wobble = game.machine.brain.memory.wobble else panic("a twang taught it nothing")
  grams = game.machine.weights.sum(weight => weight.grams)
  expect wobble.seconds().is_near(wobble_seconds(grams), 0.012)
}

test "no move breaks a rule, at whatever moment of a busy spell it comes" {
  move: Move = each(:flip(5), :flip(2), :clip(:padlock, true), :poke(0), :pin, :twang, :wipe)
  var busy = Game {}
  for switch in [5, 0, 3] { busy.flip(switch) }
  while not busy.line.is_empty() {
    busy.run(23)
    var game = copy busy
    game.play(move)
    game.run(120)
    game.settle()
  }
}

// The player holds the fingertip `radius` out toward a switch, and `aside` of that line.
fn Game.hold_at(edit self, switch: Switch, radius: F64, aside: F64) {
  outward = toward(switch, 1.0)
  if @hand.grip is none { @hand.grab(1, @machine.finger, @machine.finger.tip()) }
  @hand.drag(1, outward * radius + Vector { x: -outward.y, y: outward.x } * aside)
}

type Aside = Int where -26 <= it <= 26

test "no pull away from a switch flips it" (switch: Switch, aside: Aside, pulls: List<(u8, u8)>) {
  var game = Game {}, radius = 345.0
  game.flip(switch)

  // The fingertip goes round the side of the knob, to get behind it.
  for (out, off_line) in [(200.0, 62.0), (radius, 62.0), (radius, F64(aside))] {
    game.hold_at(switch, out, off_line)
    game.run(120)
  }

  for (distance, pause) in pulls {
    radius = max(radius - F64(distance) / 16.0, 200.0)
    game.hold_at(switch, radius, F64(aside))
    game.run(pause)
    expect game.line == [switch]
  }
}

// Where a push starts and ends, which is short of the knob and past where it tips over.
type Near = Int where 62 <= it <= 275
type Far = Int where 320 <= it <= 500
type Aim = Int where -14 <= it <= 14

test "a push straight at a switch flips it, at any speed" (
  switch: Switch,
  aim: Aim,
  from: Near,
  to: Far,
  ticks: u8,
) {
  var game = Game {}
  game.flip(switch)
  game.hold_at(switch, F64(from), F64(aim))
  game.run(120)
  expect game.line == [switch]

  for tick in 0..ticks {
    game.hold_at(switch, F64(from) + F64(to - from) * F64(tick) / F64(ticks), F64(aim))
    game.tick()
  }

  game.hold_at(switch, F64(to), F64(aim))
  game.run(120)
  expect game.line == []
}
