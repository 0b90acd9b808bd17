// The whole machine: a brain, a finger and a panel of switches, which meet only here.
import ./brain { Brain, Player, Senses, Thought, jabs_a_try }
import ./contact { Contact }
import ./duel { Duel, Outcome, Side, Standing, next_standing }
import ./finger { Finger, Grip }
import ./memory { Memory }
import ./stroke { Beat, Stroke }
import ./switches { Panel, Press, Switch }
import ./weights { Weight, total_grams }

// What was pushing the finger when it flipped a switch: the machine's jab at that switch or at
// another, the player's hand, or the player's jab at that switch or at another. After Start over,
// it may be clearing up a switch that was left on, or meet a new one in passing.
pub type Cause = aim | accident | player | stroke | stray_stroke | clearing_up | in_passing

pub type Event =
  | pushed_over(Switch, Cause)
  | thought(Thought)
  | stroke(Beat)
  | switch_won(Side)
  | duel_ended(Outcome)

// How far it has got with clearing up after Start over. A hold interrupts that, and if any switches
// are still left on, it's taken up again afterward.
pub type Clearing = under_way | interrupted | done

pub type Machine {
  pub readonly panel: Panel = Panel(),
  pub readonly finger: Finger = Finger(),
  pub readonly brain: Brain = Brain(),
  pub readonly weights: List<Weight> = [],
  pub readonly duel: Duel = Duel(),
  // The player's latest swing, which is kept when it's over.
  pub readonly stroke: Stroke? = none,
  // The switches that have been on since before Start over. They're at the front of the line.
  left_on: List<Switch> = [],
  // A fingertip that has got behind a knob rides over it, and pushes nothing until it's clear.
  is_riding: Bool = false,
}
  // The player swings only while the brain has made way.
  claim if @stroke is some(stroke) and stroke.stage != :over {
    @brain.phase is :offering | :lending
  }
  // The player is never offered the finger while it's clearing up.
  claim if @brain.is_clearing_up() { @brain.phase is not :offering | :lending }
  // Nobody has swung in a duel that began while it was starting over.
  claim if @brain.is_clearing_up() or not @left_on.is_empty() {
    every standing in @duel.standings { standing is :no_duel | :turn(:player) }
  }
  // What was left on heads the line, and the machine swings at nothing until it's clearing that up.
  claim heads(@left_on, @panel.waiting)
  claim @left_on.is_empty()
    or @brain.is_clearing_up()
    or @brain.phase is :struggling | :watching | :twitching(_) | :ducking(_) | :resting
  // Each part has only these ways to change, whatever methods are added later.
  claim every pub method except [flip, advance] { identical(@panel, old @panel) }
  claim every pub method except [advance] {
    identical(@finger, old @finger) and @is_riding == old @is_riding
  }
  claim every pub method except [forget, start_over, advance] { identical(@brain, old @brain) }
  claim every pub method except [flip, start_over, advance] { @left_on == old @left_on }
  claim every pub method except [set_clipped, start_over] { @weights == old @weights }
  claim every pub method except [toggle_duel, first_push, start_over, advance] {
    identical(@duel, old @duel)
  }
  claim every pub method except [toggle_duel, first_push, second_push, start_over, advance] {
    identical(@stroke, old @stroke)
  }

pub fn Machine.new() -> Machine {
  claim result.panel.waiting.is_empty() and result.brain.memory.wobble is none

  Machine {}
}

// Whether nothing more will happen until the player does something.
pub fn Machine.is_asleep(self) -> Bool {
  // The page stops its clock while this is true, so a switch that's on would never be tried.
  claim if result {
    every switch: Switch { not @panel.is_on(switch) }
  }

  claim if result { @clearing() == :done }

  @brain.phase is :resting
    and @clearing() == :done
    and @panel.waiting.is_empty()
    and @panel.is_still()
    and @finger.is_still()
}

pub fn Machine.flip(edit self, switch: Switch) {
  // That switch changes, and no other lever even moves.
  claim @panel.is_on(switch) != old @panel.is_on(switch)
  claim every other: Switch {
    other == switch or @panel.levers[other] == old @panel.levers[other]
  }

  // It joins the line at the back, or leaves it, and the others keep their places.
  claim if @panel.is_on(switch) {
    @panel.waiting == old @panel.waiting + [switch]
  } else {
    @panel.waiting == (old @panel.waiting).filter(other => other != switch)
  }

  // From now on it's this player's switch.
  claim @left_on == (old @left_on).filter(other => other != switch)

  proof it_still_heads(@left_on, @panel.waiting, switch)
  @panel.flip(switch)
  @left_on.retain(other => other != switch)
}

pub fn Machine.forget(edit self) {
  claim @brain.memory == Memory()

  @brain.forget()
}

// Only a push may move a lever or the finger, so those are left for the brain to clear up.
pub fn Machine.start_over(edit self) {
  claim @brain.memory == Memory() and @weights.is_empty() and @duel == Duel() and @stroke is none
  claim @brain.is_clearing_up() and @left_on == @panel.waiting

  @stroke = none
  @duel = Duel()
  @weights = []
  @left_on = @panel.waiting
  @brain.start_over()
}

pub fn Machine.clearing(self) -> Clearing {
  if @brain.is_clearing_up() {
    :under_way
  } else if @left_on.is_empty() {
    :done
  } else {
    :interrupted
  }
}

// The switches in the line that this player turned on, and not someone before Start over.
pub fn Machine.in_play(self) -> [Switch] {
  claim @left_on + result == @panel.waiting

  @panel.waiting[@left_on.size..]
}

// The front of the line, unless that was left on.
pub fn Machine.next_in_play(self) -> Switch? {
  if @left_on.is_empty() { @panel.waiting.first() } else { none }
}

// Clips a weight to the fingertip or takes it off, without the machine being told.
pub fn Machine.set_clipped(edit self, weight: Weight, is_clipped: Bool) {
  claim identical(self, Machine { ..old self, weights: @weights })
  claim every other: Weight {
    @weights.has(other) == if other == weight { is_clipped } else { old @weights.has(other) }
  }

  // Clipping it on twice doesn't double it.
  claim @weights.count(other => other == weight) <= 1

  @weights.retain(other => other != weight)
  if is_clipped { @weights.push(weight) }
}

// Starts a duel, or abandons it. That ends the player's swing, unless its jab is already on the
// way.
pub fn Machine.toggle_duel(edit self) {
  claim @duel.is_on() != old @duel.is_on()
  claim every standing in @duel.standings { standing is :no_duel | :turn(:player) }

  @duel.toggle()
  if edit @stroke is some(stroke) and stroke.stage is :first_push | :second_push { stroke.stop() }
}

pub fn Machine.player(self) -> Player {
  if @stroke is some(stroke) and stroke.stage != :over { return :swinging(stroke.pose) }
  switch = @next_in_play() else return :out
  if @duel.standings[switch] == :turn(:player) { :up } else { :out }
}

// The switch that a press would now start a swing at.
pub fn Machine.offered(self) -> Switch? {
  if @brain.phase is :offering and @player() is :up { @panel.waiting.first() } else { none }
}

// The player's first press of Push. Its push begins `delay` ticks after the latest tick.
pub fn Machine.first_push(edit self, delay: Size) {
  // A swing starts only on the player's turn at the front of the line, and suits the real load.
  claim if old @offered() is some(switch) {
    @panel.waiting.first() == switch
      and old @duel.standings[switch] == :turn(:player)
      and @stroke?.switch == switch
      and @stroke?.grams == total_grams(@weights)
  }

  // At any other time it does nothing, and it never wins or loses a switch.
  claim old @offered() is not none or identical(self, old self)
  claim every switch: Switch {
    @duel.standings[switch]
      == if old @offered() == switch { :in_stroke } else { old @duel.standings[switch] }
  }

  switch = @offered() else return
  @stroke = Stroke(switch, total_grams(@weights), delay)
  @duel.note(switch, :stroke_began)
}

// The player's second press, which was made `gap` ticks after the first.
pub fn Machine.second_push(edit self, gap: Size) {
  // The second push follows the first by the player's own gap, up to 1.5 s, however far the swing
  // has got.
  claim if old @stroke?.stage == :first_push {
    @stroke is some(stroke) and stroke.move.pushes[1].start == min(gap, 360)
  }

  // At any other time it does nothing.
  claim old @stroke?.stage == :first_push or identical(self, old self)

  if edit @stroke is some(stroke) { stroke.press(gap) }
}

// Moves everything on by a tick, while the player holds the finger by `grip`, or doesn't.
//
// Its body is five steps, each of which has a method below that says what it may change. The claims
// here are about the whole tick. They cover the switches, the line, the duel, the clearing up, the
// brain and the finger, in that order.
pub fn Machine.advance(edit self, grip: Grip?) -> List<Event> {
  // A switch changes only by going off, and only while the fingertip is touching its knob.
  spec touched = contact.touched(old @finger.tip(), old @panel)
  claim every switch: Switch {
    @panel.is_on(switch) == old @panel.is_on(switch)
      or (not @panel.is_on(switch) and touched == switch)
  }

  // Pulling the fingertip back over a knob is no push. From when it's behind one until it stops
  // touching it, no lever moves toward its middle.
  spec rides =
    contact.is_behind(old @finger.tip(), old @panel) or (old @is_riding and touched is not none)
  claim @is_riding == rides
  claim every switch: Switch {
    if rides and old @panel.is_on(switch) { @panel.levers[switch] <= old @panel.levers[switch] }
  }

  // The lever has to be pushed all the way. It moves toward its middle only under the fingertip,
  // and goes over exactly when it's a step from there and is pressed that far.
  spec met = if rides { none } else { contact.find(old @finger.tip(), old @panel) }
  spec press = met?.press
  claim every switch: Switch {
    (was, now) = (old @panel.levers[switch], @panel.levers[switch])
    is_pressed_over = press is some(it) and it.switch == switch and it.to >= 0
    (now - was).abs() <= 14
      and (was >= 0 or now <= was or contact.overlaps(old @finger.tip(), old @panel, switch))
      and (was < 0 and now >= 0) == (-14 <= was < 0 and is_pressed_over)
  }

  // The switches that are still on keep their places in the line.
  claim @panel.waiting == (old @panel.waiting).filter(switch => @panel.is_on(switch))

  // Neither side jabs at a switch while another has waited longer.
  claim if @brain.phase is :jabbing(attempt) { @panel.waiting.first() == attempt.switch }
  claim if @stroke is some(stroke) and stroke.stage == :jabbing {
    @panel.waiting.first() == stroke.switch
  }

  // A switch that's won stays won. It's won only as it's pushed off, by the side that's jabbing it.
  claim every switch: Switch {
    (was, now) = (old @duel.standings[switch], @duel.standings[switch])
    if was is :won(_) | :no_duel {
      now == was
    } else if now is :won(side) {
      old @panel.is_on(switch) and not @panel.is_on(switch) and (old self).is_jabbing(side, switch)
    }
  }

  // A jab that's made on its side's turn does win the switch that it pushes off.
  claim every switch: Switch {
    every side: Side {
      turn: Standing = if side == :player { :in_stroke } else { :turn(:machine) }
      is_pushed_off = old @panel.is_on(switch) and not @panel.is_on(switch)
      if is_pushed_off
          and old @duel.standings[switch] == turn
          and (old self).is_jabbing(side, switch) {
        @duel.standings[switch] == :won(side)
      }
    }
  }

  // The machine never takes the player's turn, and learns nothing while they swing. A switch that
  // was left on is nobody's turn until it has gone off.
  claim if @brain.phase is :swinging(switch, _) and old @brain.phase is not :swinging(_, _) {
    @duel.standings[switch] != :turn(:player) or @left_on.has(switch)
  }

  claim if @player() is :swinging(_) {
    @brain.phase is :lending and @brain.memory == old @brain.memory
  }

  // A switch counts as left on until it goes off, and meanwhile nothing can happen to it in a duel.
  claim every switch: Switch {
    @left_on.has(switch) == (old @left_on.has(switch) and @panel.is_on(switch))
  }

  claim if not old @left_on.is_empty() { identical(@duel, old @duel) }

  // Clearing up teaches nothing and scores nothing, and all that's reported is a switch going off.
  claim if old @brain.is_clearing_up() {
    @brain.memory == old @brain.memory
      and identical(@duel, old @duel)
      and (every event in result {
        event is :pushed_over(switch, cause)
          and cause == if old @left_on.has(switch) { :clearing_up } else { :in_passing }
      })
  }

  // Once it has settled it stays so, and a duel that was dropped can't end.
  claim if old @clearing() == :done { @clearing() == :done }
  claim every event in result {
    if event is :duel_ended(_) { old @duel.is_on() }
  }

  // The brain has one thought, and all that it's told is the front of the line, the finger's real
  // bend and reach, whether the player really has hold, their part in a duel, and whether a switch
  // is still left on.
  claim identical(@brain, (old @brain).after_think(Senses {
    next: @panel.waiting.first(),
    bend: old @finger.bend(),
    reach: old @finger.root.reach,
    is_held: grip is not none,
    player: @player(),
    is_next_left_on: not @left_on.is_empty(),
  }))

  // A finger that's held is never timed.
  claim (@brain.phase is :struggling) == (grip is not none)
  claim if grip is not none {
    @brain.memory == old @brain.memory and identical(@brain.gauge, old @brain.gauge)
  }

  // The finger moves only by its own physics, under the brain's pose and the real load.
  spec skid = met?.skid else 0.0
  claim identical(
    @finger,
    (old @finger).after_nudge(skid).after_advance(@brain.pose, total_grams(@weights), grip),
  )

  var events = List<Event>()
  touch = @meet_knob()
  @move_levers(touch?.press, edit events)
  @move_stroke(grip, edit events)
  @think(grip, edit events)
  @move_finger(touch?.skid else 0.0, grip)
  events
}

fn Machine.meet_knob(edit self) -> Contact? {
  claim identical(self, Machine { ..old self, is_riding: @is_riding })

  tip = @finger.tip()
  @is_riding =
    contact.is_behind(tip, @panel) or (@is_riding and contact.touched(tip, @panel) is not none)
  if @is_riding { none } else { contact.find(tip, @panel) }
}

// A switch that goes over is reported, and scored if a jab at it did that.
fn Machine.move_levers(edit self, press: Press?, edit events: List<Event>) {
  claim identical(self, Machine { ..old self, panel: @panel, left_on: @left_on, duel: @duel })
  claim if old @clearing() != :done { identical(@duel, old @duel) }

  switch = @panel.advance(press) else return
  proof it_still_heads(@left_on, old @panel.waiting, switch)
  was_left_on = @left_on.has(switch)
  @left_on.retain(other => other != switch)
  cause = @cause_of(switch, was_left_on)
  events.push(:pushed_over(switch, cause))
  if cause == :aim { events += score(edit @duel, switch, :machine) }
  if cause == :stroke { events += score(edit @duel, switch, :player) }
}

// The player's swing moves on unless a hold stops it, and their turn ends with it.
fn Machine.move_stroke(edit self, grip: Grip?, edit events: List<Event>) {
  claim identical(self, Machine { ..old self, stroke: @stroke, duel: @duel })
  claim if grip is not none { @player() is not :swinging(_) }
  claim if old @clearing() != :done { identical(@duel, old @duel) }
  claim every switch: Switch {
    (was, now) = (old @duel.standings[switch], @duel.standings[switch])
    now == was or (was == :in_stroke and now == :turn(:machine))
  }

  if edit @stroke is some(stroke) and stroke.stage != :over {
    if grip is not none { stroke.stop() }
    beat = stroke.advance(@panel.waiting.first(), @finger.bend())
    if beat is some(it) { events.push(:stroke(it)) }
    if stroke.stage == :over { @duel.note(stroke.switch, :stroke_ended) }
  }
}

fn Machine.think(edit self, grip: Grip?, edit events: List<Event>) {
  proved require grip is none or @player() is not :swinging(_)
  claim identical(self, Machine { ..old self, brain: @brain, duel: @duel })
  claim if old @clearing() != :done { identical(@duel, old @duel) }
  claim every switch: Switch {
    (was, now) = (old @duel.standings[switch], @duel.standings[switch])
    now == was or (was == :turn(:machine) and now == :turn(:player))
  }

  senses = Senses {
    next: @panel.waiting.first(),
    bend: @finger.bend(),
    reach: @finger.root.reach,
    is_held: grip is not none,
    player: @player(),
    is_next_left_on: not @left_on.is_empty(),
  }

  prove if senses.is_next_left_on { senses.player is :out }

  thought = @brain.think(senses) else return
  events.push(:thought(thought))

  // A try that's cut short, by a hold or a flip, doesn't use up the machine's turn.
  if thought is :tried(attempt) and attempt.misses == jabs_a_try {
    @duel.note(attempt.switch, :three_misses)
  }
}

fn Machine.move_finger(edit self, skid: F64, grip: Grip?) {
  claim identical(self, Machine { ..old self, finger: @finger })

  @finger.nudge(skid)
  @finger.advance(@brain.pose, total_grams(@weights), grip)
}

fn Machine.cause_of(self, switch: Switch, was_left_on: Bool) -> Cause {
  claim (result == :aim) == (@is_jabbing(:machine, switch) and not @brain.is_clearing_up())
  claim (result == :stroke) == @is_jabbing(:player, switch)
  claim if @brain.is_clearing_up() {
    result == if was_left_on { :clearing_up } else { :in_passing }
  }

  if @brain.is_clearing_up() {
    return if was_left_on { :clearing_up } else { :in_passing }
  }

  match @brain.phase {
    :jabbing(attempt) | :recoiling(attempt) => if attempt.switch == switch {
      :aim
    } else {
      :accident
    }
    :lending => if @stroke?.switch == switch and @stroke?.stage is some(:jabbing | :recoiling) {
      :stroke
    } else {
      :stray_stroke
    }
    else => :player
  }
}

// A jab includes its recoil, at the start of which the fingertip is still out.
spec fn Machine.is_jabbing(self, side: Side, switch: Switch) -> Bool {
  match side {
    :machine => @brain.phase is :jabbing(attempt) | :recoiling(attempt) and attempt.switch == switch
    :player => @brain.phase is :lending
      and @stroke is some(stroke)
      and stroke.switch == switch
      and stroke.stage is :jabbing | :recoiling
  }
}

fn score(edit duel: Duel, switch: Switch, side: Side) -> List<Event> {
  claim result.is_empty() or (old duel).is_on()
  claim every other: Switch {
    duel.standings[other]
      == if other == switch {
        next_standing(old duel.standings[switch], :hit(side))
      } else {
        old duel.standings[other]
      }
  }

  before = copy duel.standings[switch]
  duel.note(switch, :hit(side))
  if duel.standings[switch] == before { return [] }
  outcome = duel.outcome() else return [:switch_won(side)]
  [:switch_won(side), :duel_ended(outcome)]
}

spec fn heads(part: [Switch], line: [Switch]) -> Bool {
  part.size <= line.size and line[..part.size] == part
}

proof fn it_still_heads(part: [Switch], line: [Switch], gone: Switch) {
  require heads(part, line)
  claim heads(part.filter(other => other != gone), line.filter(other => other != gone))
}

// Whatever is clipped to the finger, the brain and the switches do the same. A weight can only
// reach them later, by how it makes the finger swing (see `a_load_only_changes_the_swing`).
pub proof fn weights_are_hidden(machine: Machine, weights: List<Weight>, grip: Grip?) {
  spec one = machine.after_advance(grip)
  spec other = Machine { ..machine, weights }.after_advance(grip)
  claim identical(one.brain, other.brain) and identical(one.panel, other.panel)
}

pub spec fn Machine.differs_only_in_load(self, other: Machine) -> Bool {
  identical(self, Machine { ..other, weights: @weights })
}

pub spec fn Machine.differs_only_in_duel(self, other: Machine) -> Bool {
  identical(self, Machine { ..other, duel: @duel, stroke: @stroke })
}

// These four are for claims, which can't call a method that edits.
pub fn Machine.after_advance(self, grip: Grip?) -> Machine {
  var machine = copy self
  _ = machine.advance(grip)
  machine
}

pub fn Machine.after_flip(self, switch: Switch) -> Machine {
  var machine = copy self
  machine.flip(switch)
  machine
}

pub fn Machine.after_start_over(self) -> Machine {
  var machine = copy self
  machine.start_over()
  machine
}

pub fn Machine.after_forget(self) -> Machine {
  var machine = copy self
  machine.forget()
  machine
}
