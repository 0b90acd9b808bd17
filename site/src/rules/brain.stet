// The machine's controller. All that it knows of the world comes in through `Senses`, so this file
// imports neither the finger nor the weights.
import ./blueprint { Pose, ready_reach, switch_angle, ticks_a_second, tucked_reach }
import ./gauge { Gauge, Wobble, wobble_of }
import ./jab { draw_back, stray_after, thrust }
import ./memory { Lesson, Memory }
import ./moves { Move, eased, plan }
import ./switches { Switch }

pub const jabs_a_try = 3
const duck_ticks = 190
const linger_ticks = 2 * ticks_a_second
const usual_watch_ticks = 4 * ticks_a_second
const longest_watch_ticks = 8 * ticks_a_second
const twitch_ticks = 15
const twitch_speed = 0.01

// A hold that bends the finger further than this is a twang or a hard pull.
const hard_bend = 0.2

// After this long at rest, the last of a ripple is too small to be drawn.
const calming_ticks = 2 * ticks_a_second

// A fingertip that stays within this angle of its switch is steady enough to carry on with.
pub const steady_angle = 0.04

// In a duel, the player may be up next, or be swinging the finger to a pose.
pub type Player = out | up | swinging(Pose)

pub data Senses {
  // The switch that has been on for longest.
  next: Switch?,
  bend: F64,
  reach: F64,
  is_held: Bool,
  player: Player = :out,
  // Whether `next` has been on since before Start over.
  is_next_left_on: Bool = false,
}

// One swing at a switch, and the jabs that follow. `stray` is the furthest the tip was off its
// mark.
pub data Try {
  switch: Switch,
  pushes: Int,
  misses: Int = 0,
  stray: F64 = 0.0,
  is_done: Bool = false,
}

pub type Phase =
  | resting
  | rising
  | ready
  | swinging(Switch, Move)
  | jabbing(Try)
  | recoiling(Try)
  | watching
  | twitching(speed: F64)
  | ducking(from: F64)
  | struggling
  // It keeps the finger still in the middle, and then lets the player work the motors.
  | offering
  | lending

pub type Thought = pushed | missed(Try) | tried(Try) | measured(Wobble, Lesson)

// After Start over it clears up: it pushes off the switches that were left on, and settles.
// Meanwhile it plans from a scratch memory and learns into that, so that the real one stays blank.
pub type Job = playing | clearing_up(scratch: Memory)

pub type Brain {
  pub readonly phase: Phase = :resting,
  pub readonly pose: Pose = Pose {},
  pub readonly memory: Memory = Memory(),
  job: Job = :playing,
  pub readonly gauge: Gauge = Gauge(),
  // How long it has been in this phase.
  ticks: Int = 0,
  // From a hold that bends it past `hard_bend` until it twitches or ducks. The motor's own tugging
  // can do that, so the player may never have pulled.
  was_bent_hard: Bool = false,
}

pub fn Brain.new() -> Brain { Brain {} }

pub fn Brain.forget(edit self) {
  claim identical(self, Brain { ..old self, memory: Memory() })

  @memory = Memory()
}

pub fn Brain.is_clearing_up(self) -> Bool { @job is :clearing_up(_) }

pub fn Brain.working_memory(self) -> Memory {
  if @job is :clearing_up(scratch) { scratch } else { @memory }
}

// It drops whatever it's doing and ducks, except that a swing always plays out.
pub fn Brain.start_over(edit self) {
  claim @memory == Memory() and @job == :clearing_up((old self).working_memory())
  claim if old @phase is :swinging(_, _) {
    identical(self, Brain { ..old self, memory: @memory, job: @job })
  } else {
    @phase is :ducking(_)
  }

  @begin_clearing_up()
  @memory = Memory()
  if @phase is not :swinging(_, _) { @begin(:ducking(@pose.angle)) }
}

// Decides what the motors do in this tick.
pub fn Brain.think(edit self, senses: Senses) -> Thought? {
  // It only ever sets off for the switch that has waited longest, with pushes timed from memory.
  claim if @phase is :swinging(switch, move) and old @phase is not :swinging(_, _) {
    senses.next == switch
      and senses.player is :out
      and move.pushes == @working_memory().style().pushes()
  }

  claim if @phase is :jabbing(attempt) { senses.next == attempt.switch }

  claim (@phase is :struggling) == senses.is_held
  claim if senses.is_held { identical(@gauge, old @gauge) }

  // The player's swing reaches the motors as it is. Unless it's held, the finger then ducks, and so
  // is neither timed nor swung on from there.
  claim (@phase is :lending)
    == (old @phase is :offering | :lending and senses.player is :swinging(_) and not senses.is_held)
  claim if @phase is :lending and senses.player is :swinging(pose) { identical(@pose, pose) }
  claim if old @phase is :lending { @phase is :lending | :ducking(_) | :struggling }
  claim if @phase is :lending { @memory == old @memory }

  // It only learns what its gauge has just measured, while nobody was holding the finger.
  claim @memory == old @memory
    or (old @phase is :watching
      and not senses.is_held
      and wobble_of(@gauge.turns) is some(wobble)
      and @memory.wobble == wobble
      and @memory == (old @memory).after_learn(wobble))

  // So does its scratch memory, which starts as a copy of the real one.
  claim if @job is :clearing_up(scratch) {
    scratch == (old self).working_memory()
      or (old @phase is :watching
        and wobble_of(@gauge.turns) is some(wobble)
        and scratch == (old self).working_memory().after_learn(wobble))
  }

  // Clearing up teaches it nothing, goes unreported, and touches only the switches that were left
  // on. Unless a hold interrupts that, it ends with a brain that's as good as new.
  claim if old @is_clearing_up() { @memory == old @memory and result is none }
  claim if @is_clearing_up() { old @is_clearing_up() or senses.is_next_left_on }
  claim if @is_clearing_up() and @phase is :jabbing(_) { senses.is_next_left_on }
  claim if @is_clearing_up() and @phase is :offering | :lending {
    old @phase is :offering | :lending or (senses.is_next_left_on and senses.player is not :out)
  }

  claim if old @is_clearing_up() and not @is_clearing_up() and not senses.is_held {
    not senses.is_next_left_on and identical(self, Brain {
      memory: @memory,
      phase: if senses.next is none { :resting } else { :rising },
    })
  }

  // Each watch starts with an empty gauge, which then gets the real bend, while the root is still.
  claim if old @phase is :watching and not senses.is_held {
    identical(@pose.angle, old @pose.angle)
      and identical(
        @gauge,
        if is_out(senses) { (old @gauge).after_record(senses.bend) } else { old @gauge },
      )
  } else {
    has_cleared_up = old @is_clearing_up() and not @is_clearing_up() and not senses.is_held
    identical(@gauge, if @phase is :watching or has_cleared_up { Gauge() } else { old @gauge })
  }

  @ticks += 1
  if @phase is :struggling and senses.bend.abs() > hard_bend { @was_bent_hard = true }
  @choose_job(senses)
  thought = @act(senses)

  // It keeps its thoughts to itself while it clears up.
  if @is_clearing_up() { none } else { thought }
}

// Apart from Start over itself, this is all that begins or ends the clearing up. A hold interrupts
// it at once, and it's otherwise taken up again or finished only at rest.
fn Brain.choose_job(edit self, senses: Senses) {
  if senses.is_held {
    @job = :playing
  } else if @phase is :resting and senses.is_next_left_on {
    @begin_clearing_up()
  } else if @phase is :resting and @is_clearing_up() {
    // A newcomer's switch isn't kept waiting for the last of a ripple.
    if senses.next is not none or @ticks >= calming_ticks { @finish_clearing_up() }
  }
}

fn Brain.begin_clearing_up(edit self) { @job = :clearing_up(@working_memory()) }

// Even the pose has to go, since a duck can leave its angle at -0, which would turn a twang.
fn Brain.finish_clearing_up(edit self) { self = Brain { memory: @memory } }

// Carries on with the phase that it's in.
fn Brain.act(edit self, senses: Senses) -> Thought? {
  // It goes on to the next switch only after a steady try, and otherwise stops to time the wobble.
  claim if result is some(:tried(attempt)) {
    if attempt.is_done and attempt.stray <= steady_angle {
      @phase is :ready
    } else {
      @phase is :watching
    }
  }

  if senses.is_held {
    @struggle(senses.next)
    return none
  }

  // A newcomer's switch waits until it can be tried afresh, from the sleeve.
  is_all_clear = @is_clearing_up() and not senses.is_next_left_on
  next = if is_all_clear { none } else { senses.next }
  match copy @phase {
    :resting => if next is not none { @begin(:rising) }
    :rising => @rise(senses)
    :ready if is_all_clear => @begin(:ducking(@pose.angle))
    :ready => if senses.player is :out { @choose(next) } else { @offer() }
    :swinging(switch, move) => return @swing(switch, move, next)
    :jabbing(attempt) => return @jab(@tracked(attempt, senses.bend), next)
    :recoiling(attempt) => return @recoil(@tracked(attempt, senses.bend), next)
    :watching => return @watch(senses)
    :twitching(speed) => @twitch(speed)
    :ducking(from) => @duck(from)
    :struggling => @begin_watching()
    :offering | :lending => @lend(senses.player)
  }

  none
}

fn Brain.begin(edit self, take phase: Phase) {
  @phase = phase
  @ticks = 0
}

fn Brain.begin_watching(edit self) {
  @gauge = Gauge()
  @begin(:watching)
}

fn Brain.rise(edit self, senses: Senses) {
  @pose.reach = ready_reach
  if is_out(senses) { @begin(:ready) }
}

fn is_out(senses: Senses) -> Bool { (senses.reach - ready_reach).abs() < 1.0 }

// If it's still pointing at its last switch, it gets to the middle by way of the sleeve.
fn Brain.offer(edit self) {
  @begin(if @pose.angle == 0.0 { :offering } else { :ducking(@pose.angle) })
}

fn Brain.lend(edit self, player: Player) {
  if player is :swinging(pose) {
    (@phase, @pose) = (:lending, pose)
  } else if @phase is :lending {
    @begin(:ducking(@pose.angle))
  } else if player is :out {
    @begin(:ready)
  }
}

fn Brain.choose(edit self, next: Switch?) {
  if next is some(switch) {
    @begin(:swinging(switch, plan(@working_memory().style(), @pose.angle, switch_angle(switch))))
  } else if @ticks >= linger_ticks {
    @begin(:ducking(@pose.angle))
  }
}

// A swing is finished even if its switch has gone off, since half of one would leave a wobble.
fn Brain.swing(edit self, switch: Switch, move: Move, next: Switch?) -> Thought? {
  @pose.angle = move.angle_at(@ticks)
  if move.pushes.any(push => push.start == @ticks - 1) { return :pushed }
  if @ticks < move.ticks() { return none }

  attempt = Try { switch, pushes: move.pushes.size }
  @begin(if next == switch { :jabbing(attempt) } else { :recoiling(attempt.done()) })
  none
}

fn Try.done(self) -> Try { Try { ..self, is_done: true } }

fn Brain.tracked(self, attempt: Try, bend: F64) -> Try {
  Try { ..attempt, stray: stray_after(attempt.stray, @pose, bend, attempt.switch) }
}

fn Brain.jab(edit self, attempt: Try, next: Switch?) -> Thought? {
  // In clearing up it gives up a shaky jab, which might knock off a newcomer's switch.
  is_too_shaky = @is_clearing_up() and attempt.stray > steady_angle
  match thrust(edit @pose, @ticks, next == attempt.switch and not is_too_shaky) {
    :going => @phase = :jabbing(attempt)
    :called_off => @begin(:recoiling(attempt.done()))
    :missed => {
      missed = Try { ..attempt, misses: attempt.misses + 1 }
      @begin(:recoiling(missed))
      return :missed(missed)
    }
  }

  none
}

fn Brain.recoil(edit self, attempt: Try, next: Switch?) -> Thought? {
  @phase = :recoiling(attempt)
  if not draw_back(edit @pose, @ticks) { return none }

  if not attempt.is_done and next == attempt.switch and attempt.misses < jabs_a_try {
    @begin(:jabbing(attempt))
    return none
  }

  if attempt.is_done and attempt.stray <= steady_angle { @begin(:ready) } else { @begin_watching() }
  :tried(attempt)
}

// It holds its root still, so that all the gauge sees is the finger's own wobble.
fn Brain.watch(edit self, senses: Senses) -> Thought? {
  @pose.reach = ready_reach
  if is_out(senses) and @gauge.record(senses.bend) is some(wobble) {
    @begin(:ducking(@pose.angle))
    return :measured(wobble, @learn(wobble))
  }

  if @ticks >= @watch_ticks() or @gauge.is_flat() { @give_up_watching() }
  none
}

fn Brain.learn(edit self, wobble: Wobble) -> Lesson {
  if edit @job is :clearing_up(scratch) { scratch.learn(wobble) } else { @memory.learn(wobble) }
}

// A heavy finger may start out bouncing off the box. Three jabs give that time to stop, but none
// come before a watch that follows a hard bend, or a shaky jab that's given up in clearing up.
fn Brain.watch_ticks(self) -> Int {
  if @was_bent_hard or @is_clearing_up() { longest_watch_ticks } else { usual_watch_ticks }
}

// A hard bend can leave the finger hanging still, if the motor has tugged its way under the hand.
// So it makes a wobble of its own, toward the middle, and watches once more.
fn Brain.give_up_watching(edit self) {
  if @was_bent_hard {
    @begin(:twitching(twitch_speed.copysign(-@pose.angle)))
  } else {
    @begin(:ducking(@pose.angle))
  }
}

fn Brain.twitch(edit self, speed: F64) {
  @was_bent_hard = false
  @pose.angle += speed
  if @ticks >= twitch_ticks { @begin_watching() }
}

// Timed pushes can't cancel a wobble that's already there, so it lets the sleeve stop that one.
fn Brain.duck(edit self, from: F64) {
  @was_bent_hard = false
  @pose = Pose { angle: from * (1.0 - eased(@ticks - 50, 80)), reach: tucked_reach }
  if @ticks >= duck_ticks { @begin(:resting) }
}

// It tugs toward the switch that it wants, or just squirms if there's none.
fn Brain.struggle(edit self, next: Switch?) {
  if @phase is not :struggling { @begin(:struggling) }
  tug = (F64(@ticks) / 14.0).sin()
  goal = if next is some(switch) { switch_angle(switch) + 0.2 * tug } else { 0.05 * tug }
  @pose.angle += (goal - @pose.angle).clamp(-0.012, 0.012)
}

// This is for claims, which can't call a method that edits.
pub fn Brain.after_think(self, senses: Senses) -> Brain {
  var brain = copy self
  _ = brain.think(senses)
  brain
}

// Unless it's the player's turn, a brain that's ready sets off at once, from where it's pointing,
// for the switch that's next. If it's clearing up, that has to be one that was left on.
pub proof fn it_sets_off_for_the_next_switch(brain: Brain, senses: Senses) {
  spec later = brain.after_think(senses)
  claim (later.phase is :swinging(_, _) and brain.phase is not :swinging(_, _))
    == (brain.phase is :ready
      and senses.next is not none
      and senses.player is :out
      and (senses.is_next_left_on or not brain.is_clearing_up())
      and not senses.is_held)
  claim if brain.phase is :ready and later.phase is :swinging(switch, move) {
    later.ticks == 0
      and identical(
        move,
        plan(brain.working_memory().style(), brain.pose.angle, switch_angle(switch)),
      )
  }
}

// Unless the finger is held, the motor follows the planned move a tick at a time, and never
// leaves it early.
pub proof fn a_swing_plays_out(brain: Brain, senses: Senses) {
  require not senses.is_held, brain.ticks < Int.max_value()

  spec later = brain.after_think(senses)
  claim if brain.phase is :swinging(_, move) {
    identical(later.pose, Pose { ..brain.pose, angle: move.angle_at(brain.ticks + 1) })
      and if later.phase is :swinging(_, _) {
        identical(later.phase, brain.phase) and later.ticks == brain.ticks + 1
      } else {
        brain.ticks + 1 >= move.ticks()
      }
  }
}

// The finger is sent out toward the switches only in a jab, and that goes where the swing went.
// `Stroke.advance` claims the same of the poses that the player sends while it's lent.
pub proof fn it_jabs_where_it_swung(brain: Brain, senses: Senses) {
  spec later = brain.after_think(senses)
  claim later.phase is :jabbing(_) | :lending
    or later.pose.reach <= ready_reach
    or identical(later.pose.reach, brain.pose.reach)
  claim if later.phase is :jabbing(attempt) | :recoiling(attempt) {
    match brain.phase {
      :swinging(switch, _) => switch == attempt.switch
      :jabbing(earlier) | :recoiling(earlier) =>
        earlier.switch == attempt.switch and identical(later.pose.angle, brain.pose.angle)
      else => false
    }
  }
}
