// A referee watches every tick of generated play, and holds it to the brief. It keeps its own line
// and has its own measurements of the box, so that it shares no mistake with the rules.
import ./duel { Side }
import ./finger { wobble_seconds }
import ./hand { Direction, Hand }
import ./machine { Event, Machine }
import ./switches { Switch }
import ./vector { Vector }
import ./weights { Weight }

data Swing { side: Side, switch: Switch, can_score: Bool, jabs: Int = 0, misses: Int = 0 }

type Game {
  machine: Machine = Machine(),
  hand: Hand = Hand(),
  line: List<Switch> = [],
  // The referee's own card for a duel.
  is_dueling: Bool = false,
  winners: Map<Switch, Side> = Map(),
  machines_turns: Set<Switch> = Set(),
  swing: Swing? = none,
  // From the player's first push until a hold or the sleeve stops its wobble.
  has_players_wobble: Bool = false,
  // The switches that have been on since Start over, and whether anyone has played since then.
  left_on: List<Switch> = [],
  is_untouched: Bool = false,
  ticks_since_flip: Int = 0,
  ticks_since_push: Size = 0,
}

// The point that's `radius` from the pivot, toward a switch.
fn toward(switch: Switch, radius: F64) -> Vector {
  angle = [-0.96, -0.576, -0.192, 0.192, 0.576, 0.96][switch]
  Vector { x: radius * angle.sin(), y: -radius * angle.cos() }
}

fn Game.flip(edit self, switch: Switch) {
  @machine.flip(switch)
  (@is_untouched, @ticks_since_flip) = (false, 0)
  @left_on.retain(other => other != switch)
  if @line.has(switch) { @line.retain(other => other != switch) } else { @line.push(switch) }
}

fn Game.tick(edit self) {
  before = copy @machine
  is_held = @hand.grip is not none
  events = @machine.advance(@hand.grip)
  @hand.advance()

  if is_held { @is_untouched = false }
  if @is_untouched {
    expect @machine.brain.memory.wobble is none
    expect events.all(event => event is :pushed_over(_, :clearing_up))
  }

  for event in events {
    :pushed_over(switch, cause) = event else continue

    // Clearing up takes only what was left on, and only a player's hand gets credit for one of
    // those.
    expect cause == :player or (cause == :clearing_up) == @left_on.has(switch)

    // It touches another only if that was flipped straight into the fingertip.
    if cause == :in_passing { expect @ticks_since_flip < 30 }
    @left_on.retain(other => other != switch)

    // The fingertip is on the near side, and leaves no room for the knob short of the middle.
    tip = before.finger.tip()
    expect tip.dot(toward(switch, 1.0)) < 330.0 and (tip - toward(switch, 330.0)).length() < 26.001
    expect @line.has(switch)
    @line.retain(other => other != switch)
  }

  @ticks_since_flip += 1
  @ticks_since_push += 1
  expect @machine.panel.waiting == @line
  if @machine.brain.phase is :swinging(switch, _) and before.brain.phase is not :swinging(_, _) {
    expect @line.first() == switch
  }

  // While the motor sends the finger out past where it waits, it points nearer to the front of
  // the line than to any other switch.
  if @machine.brain.pose.reach > max(before.brain.pose.reach, 256.0) {
    front = @line.first() else panic("it jabbed with every switch off")
    expect (@machine.brain.pose.angle - toward(front, 1.0).angle()).abs() < 0.19
  }

  if is_held { expect @machine.brain.memory == before.brain.memory }
  @judge_duel(before, events, is_held)
}

fn Game.is_contested(self, switch: Switch) -> Bool {
  @is_dueling and not @winners.has(switch) and not @left_on.has(switch)
}

fn Game.judge_duel(edit self, before: Machine, events: [Event], is_held: Bool) {
  brain = copy @machine.brain
  if edit @swing is some(swing) {
    if brain.pose.reach > 256.0 and before.brain.pose.reach <= 256.0 { swing.jabs += 1 }
    expect swing.jabs <= if swing.side == :player { 1 } else { 3 }
    for event in events {
      if event is :thought(:missed(_)) { swing.misses += 1 }
      if event is :pushed_over(switch, _) and switch == swing.switch and swing.can_score {
        expect swing.jabs > 0
        @winners[switch] = swing.side
      }
    }

    if brain.phase is :watching and swing.can_score and swing.misses == 3 {
      _ = @machines_turns.swap_remove(swing.switch)
    }
  }

  if is_held or brain.phase is :ready | :watching | :ducking(_) { @swing = none }
  if is_held or @machine.finger.root.reach <= 62.0 { @has_players_wobble = false }
  if brain.phase is :lending { @has_players_wobble = true }
  if @has_players_wobble { expect brain.memory == before.brain.memory }

  if brain.phase is :swinging(switch, _) and before.brain.phase is not :swinging(_, _) {
    expect not @has_players_wobble and (@machines_turns.has(switch) or not @is_contested(switch))
    @swing = Swing { side: :machine, switch, can_score: @is_contested(switch) }
  }

  if @winners.size == 6 { @is_dueling = false }
  expect @machine.duel.is_on() == @is_dueling
  expect events.any(event => event is :duel_ended(_)) == (before.duel.is_on() and not @is_dueling)
  for switch, standing in @machine.duel.standings {
    expect @winners.get(switch) == if standing is :won(side) { some(side) } else { none }
  }
}

fn Game.toggle_duel(edit self) {
  @machine.toggle_duel()
  (@is_dueling, @winners, @machines_turns) = (not @is_dueling, Map(), Set())
  if edit @swing is some(swing) { swing.can_score = false }
}

fn Game.start_over(edit self) {
  @machine.start_over()
  @hand.start_over()
  self = Game { machine: @machine, hand: @hand, line: @line, left_on: @line, is_untouched: true }
}

fn Game.push(edit self) {
  if @hand.grip is not none { return }
  if @machine.offered() is some(switch) {
    expect @line.first() == switch and @is_contested(switch) and not @machines_turns.has(switch)
    expect (@machine.finger.tip() - Vector { y: -256.0 }).length() < 1.0
    @swing = Swing { side: :player, switch, can_score: true }
    @machines_turns.add(switch)
    @ticks_since_push = 0
    @machine.first_push(0)
  } else {
    @machine.second_push(@ticks_since_push)
  }
}

fn Game.run(edit self, ticks: Int) {
  for _ in 0..ticks { @tick() }
}

// The player lets go, and the machine has a minute to get everything off and fall asleep.
fn Game.settle(edit self) {
  @hand = Hand()
  var ticks = 0
  loop {
    @tick()
    if @machine.is_asleep() { break }
    ticks += 1
    expect ticks < 60 * 240
  }

  expect @line == [] and @machine.clearing() == :done
}

type Move =
  | flip(Switch)
  | clip(Weight, Bool)
  | grab(i8, i8)
  | drag(i8, i8)
  | poke(Switch)
  | release
  | pin
  | steer(Direction)
  | twang
  | wipe
  | start_over
  | settle

fn Game.play(edit self, move: Move) {
  match move {
    :flip(switch) => @flip(switch)
    :clip(weight, is_clipped) => @machine.set_clipped(weight, is_clipped)
    :grab(x, y) => @hand.grab(1, @machine.finger, Vector { x: F64(x), y: F64(y) } * 3.0)
    :drag(x, y) => @hand.drag(1, Vector { x: F64(x), y: F64(y) } * 3.0)
    :poke(switch) => {
      @hand.grab(1, @machine.finger, @machine.finger.tip())
      @hand.drag(1, toward(switch, 320.0))
    }
    :release => @hand.release(1)
    :pin => @hand.toggle_pin(@machine.finger)
    :steer(direction) => @hand.steer(direction)
    :twang => @hand.twang(@machine.finger)
    :wipe => @machine.forget()
    :start_over => @start_over()
    :settle => @settle()
  }
}

test "no play breaks a rule, or leaves it unable to learn" (moves: List<(Move, u8)>) {
  var game = Game {}
  for (move, pause) in moves {
    game.play(move)
    game.run(Int(pause) * 2)
  }

  game.settle()
  game.play(:twang)
  game.run(110)
  game.settle()
  wobble = game.machine.brain.memory.wobble else panic("a twang taught it nothing")
  grams = game.machine.weights.sum(weight => weight.grams)
  expect wobble.seconds().is_near(wobble_seconds(grams), 0.012)
}

test "no move breaks a rule, at whatever moment of a busy spell it comes" {
  move: Move =
    each(:flip(5), :flip(2), :clip(:padlock, true), :poke(0), :pin, :twang, :wipe, :start_over)
  var busy = Game {}
  for switch in [5, 0, 3] { busy.flip(switch) }
  while not busy.line.is_empty() {
    busy.run(23)
    var game = copy busy
    game.play(move)
    game.run(120)
    game.settle()
  }
}

// The player holds the fingertip `radius` out toward a switch, and `aside` of that line.
fn Game.hold_at(edit self, switch: Switch, radius: F64, aside: F64) {
  outward = toward(switch, 1.0)
  if @hand.grip is none { @hand.grab(1, @machine.finger, @machine.finger.tip()) }
  @hand.drag(1, outward * radius + Vector { x: -outward.y, y: outward.x } * aside)
}

type Aside = Int where -26 <= it <= 26

test "no pull away from a switch flips it" (switch: Switch, aside: Aside, pulls: List<(u8, u8)>) {
  var game = Game {}, radius = 345.0
  game.flip(switch)

  // The fingertip goes round the side of the knob, to get behind it.
  for (out, off_line) in [(200.0, 62.0), (radius, 62.0), (radius, F64(aside))] {
    game.hold_at(switch, out, off_line)
    game.run(120)
  }

  for (distance, pause) in pulls {
    radius = max(radius - F64(distance) / 16.0, 200.0)
    game.hold_at(switch, radius, F64(aside))
    game.run(pause)
    expect game.line == [switch]
  }
}

// Where a push starts and ends, which is short of the knob and past where it tips over.
type Near = Int where 62 <= it <= 275
type Far = Int where 320 <= it <= 500
type Aim = Int where -14 <= it <= 14

test "a push straight at a switch flips it, at any speed" (
  switch: Switch,
  aim: Aim,
  from: Near,
  to: Far,
  ticks: u8,
) {
  var game = Game {}
  game.flip(switch)
  game.hold_at(switch, F64(from), F64(aim))
  game.run(120)
  expect game.line == [switch]

  for tick in 0..ticks {
    game.hold_at(switch, F64(from) + F64(to - from) * F64(tick) / F64(ticks), F64(aim))
    game.tick()
  }

  game.hold_at(switch, F64(to), F64(aim))
  game.run(120)
  expect game.line == []
}

// Waits for a turn and takes it, unless the machine runs out of switches first.
fn Game.take_turn(edit self, gap: Int) {
  @hand = Hand()
  var ticks = 0
  while @machine.offered() is none {
    if @machine.is_asleep() { return }
    @tick()
    ticks += 1
    expect ticks < 60 * 240
  }

  @push()
  @run(gap)
  @push()
}

type DuelMove = prank(Move) | flip(Switch) | swing(Switch, gap: u8) | push | toggle

fn Game.duel(edit self, move: DuelMove) {
  match move {
    // The machine won't fall asleep while it's waiting for the player.
    :prank(:settle) => @take_turn(400)
    :prank(prank) => @play(prank)
    :flip(switch) => @flip(switch)
    :swing(switch, gap) => {
      if not @line.has(switch) { @flip(switch) }
      @take_turn(gap)
    }
    :push => @push()
    :toggle => @toggle_duel()
  }
}

test "no play in a duel breaks a rule, or stops it from being finished" (
  moves: List<(DuelMove, u8)>,
) {
  set_time_limit(120s)
  var game = Game {}
  game.toggle_duel()
  for (move, pause) in moves {
    game.duel(move)
    game.run(pause)
  }

  for _ in 0..20 {
    if not game.is_dueling { return }
    switch =
      [0, 1, 2, 3, 4, 5].first_where(it => not game.winners.has(it)) else panic("all six are won")
    game.duel(:swing(switch, 90))
  }

  panic("the duel never ended")
}

test "no move breaks a rule, at whatever moment of two turns each it comes" {
  set_time_limit(120s)
  moves: List<DuelMove> = each(
    [:flip(0)],
    [:flip(0), :flip(0)],
    [:toggle],
    [:toggle, :toggle],
    [:push],
    [:prank(:twang)],
    [:prank(:poke(0))],
    [:prank(:start_over), :toggle, :flip(3)],
    [:prank(:start_over), :toggle, :flip(0), :flip(0)],
  )
  var busy = Game {}, waited = 0
  busy.toggle_duel()
  busy.flip(0)
  while not busy.line.is_empty() {
    busy.run(17)
    if busy.machine.offered() is not none { waited += 1 }
    if waited == 2 {
      busy.push()
      waited = 0
    }

    var game = copy busy
    for move in moves {
      game.duel(move)
      game.run(9)
    }

    game.run(120)
    game.take_turn(70)
    game.run(200)
  }
}
