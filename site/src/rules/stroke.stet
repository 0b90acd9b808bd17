// The player's swing in a duel: two pushes that the player times, and then one jab. It's sized from
// the real load, so the brain never sees it, and only passes its poses on to the motors.
import ./blueprint { Pose, ready_reach, switch_angle, tick_seconds, ticks_a_second }
import ./finger { fade_rate, wobble_seconds }
import ./gauge { Wobble }
import ./jab { draw_back, stray_after, thrust }
import ./moves { Move, Push, plan }
import ./switches { Switch }

// The second push comes by itself after this many ticks.
const longest_gap = 3 * ticks_a_second / 2

fn best_gap_seconds(grams: Int) -> F64 { wobble_seconds(grams) / 2.0 }

fn rounded(number: F64) -> Int {
  number.round().to_int() else panic("it isn't a finite number")
}

fn real_wobble(grams: Int) -> Wobble {
  seconds = best_gap_seconds(grams)
  carry = rounded(1000.0 * (-fade_rate(grams) * seconds).exp())
  Wobble { half_period: rounded(seconds / tick_seconds), carry }
}

// The two pushes that the player made, and the load that they were sized for.
pub data Timing { pushes: List<Push>, grams: Int }

// These three are in hundredths of a second, so that they add up as they're shown.
pub fn Timing.gap(self) -> Int { rounded(100.0 * F64(@pushes[1].start) * tick_seconds) }
pub fn Timing.best_gap(self) -> Int { rounded(100.0 * best_gap_seconds(@grams)) }
pub fn Timing.lateness(self) -> Int { @gap() - @best_gap() }

pub type Stage = first_push | second_push | jabbing | recoiling | over

pub type Beat = pushed | missed | finished(switch: Switch, stray: F64)

pub type Stroke {
  pub readonly switch: Switch,
  // The load at the first press.
  pub readonly grams: Int,
  pub readonly move: Move,
  pub readonly stage: Stage = :first_push,
  pub readonly pose: Pose = Pose { reach: ready_reach },
  // Since the first push, or since the jab or the recoil began.
  ticks: Int = 0,
  pushes_begun: Int = 0,
  stray: F64 = 0.0,
  // Whether it was stopped before its second push.
  is_cut_short: Bool = false,
}

// The first push begins `delay` ticks after the machine's latest tick.
pub fn Stroke.new(switch: Switch, grams: Int, delay: Size) -> Stroke {
  var move = plan(:two_pushes(real_wobble(grams)), 0.0, switch_angle(switch))
  move.pushes[1].start = longest_gap
  Stroke { switch, grams, move, ticks: -delay }
}

// Any later press, which was made `gap` ticks after the first. If that moment has already gone by,
// the motor catches up. A push begins so gently that it has missed very little.
pub fn Stroke.press(edit self, gap: Size) {
  claim old @stage == :first_push or identical(self, old self)
  claim @stage != :first_push
  claim if old @stage == :first_push { @move.pushes[1].start == min(gap, longest_gap) }

  if @stage != :first_push { return }
  @move.pushes[1].start = min(gap, longest_gap)
  @stage = :second_push
}

pub fn Stroke.stop(edit self) {
  if @stage == :first_push { @is_cut_short = true }
  @stage = :over
}

pub fn Stroke.timing(self) -> Timing? {
  if @stage == :first_push or @is_cut_short { return none }
  Timing { pushes: @move.pushes, grams: @grams }
}

// Moves it on by a tick. Like the machine, it jabs only while its switch is the next.
pub fn Stroke.advance(edit self, next: Switch?, bend: F64) -> Beat? {
  claim if @stage == :jabbing { next == @switch }

  // The finger is sent out toward the switches only in the jab, which goes where the swing went.
  claim @stage == :jabbing or @pose.reach <= ready_reach or identical(@pose.reach, old @pose.reach)
  claim if old @stage is :jabbing | :recoiling { identical(@pose.angle, old @pose.angle) }
  claim @switch == old @switch and @grams == old @grams and identical(@move, old @move)

  // It never goes back a stage, so there's only one jab.
  claim Int(@stage) >= Int(old @stage)

  if @stage == :over { return none }
  @ticks += 1
  if @stage is :first_push | :second_push { return @swing(next) }

  @stray = stray_after(@stray, @pose, bend, @switch)
  if @stage == :jabbing { @jab(next) } else { @recoil() }
}

fn Stroke.begin(edit self, stage: Stage) { (@stage, @ticks) = (stage, 0) }

fn Stroke.swing(edit self, next: Switch?) -> Beat? {
  @pose.angle = @move.angle_at(@ticks)
  if @ticks > longest_gap { @stage = :second_push }
  begun = @move.pushes.count(push => push.start < @ticks)
  if begun > @pushes_begun {
    @pushes_begun = begun
    return :pushed
  }

  if @ticks >= @move.ticks() {
    @begin(if next == @switch { :jabbing } else { :recoiling })
  }

  none
}

fn Stroke.jab(edit self, next: Switch?) -> Beat? {
  progress = thrust(edit @pose, @ticks, next == @switch)
  if progress != :going { @begin(:recoiling) }
  if progress == :missed { :missed } else { none }
}

fn Stroke.recoil(edit self) -> Beat? {
  if not draw_back(edit @pose, @ticks) { return none }
  @stop()
  :finished(@switch, @stray)
}
