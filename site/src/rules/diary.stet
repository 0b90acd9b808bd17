// The score, and the mischief that the player has managed. The machine never reads any of this.
import ./brain { Thought, steady_angle }
import ./duel { Side }
import ./hand { Hand }
import ./machine { Event, Machine }
import ./stroke { Beat }
import ./switches { Switch, switch_count }

pub table Mischief | label: Str {
  miss             | "Make it miss"
  steady           | "Let it land a steady swing"
  fooled           | "Spoil its timing with a weight"
  twanged          | "Teach it its wobble with a twang"
  all_on           | "Get all six switches on at once"
  wary             | "Fool it until it needs three pushes"
  puppet           | "Push a switch off with its own finger"
  accident         | "Make it flip the wrong switch"
  beaten           | "Beat it in a duel"
}

pub const swings_kept = 12

// How one swing went, by either side. `stray` is the furthest that the tip was off its mark
// afterward.
pub data Entry {
  key number: Int,
  side: Side,
  switch: Switch,
  pushes: Int,
  stray: F64,
  is_hit: Bool,
}

pub fn Entry.is_steady(self) -> Bool { @stray <= steady_angle }

pub type Diary {
  pub readonly switched_off: Int = 0,
  pub readonly misses: Int = 0,
  pub readonly swings: List<Entry> = [],
  pub readonly managed: Set<Mischief> = Set(),
  // Since either side last pushed.
  has_hit: Bool = false,
  // Since the machine last pushed.
  was_held: Bool = false,
}

pub fn Diary.new() -> Diary { Diary {} }

pub fn Diary.next_mischief(self) -> Mischief? {
  Mischief.all.first_where(mischief => not @managed.has(mischief))
}

// Notes what happened in the tick that the machine has just had.
pub fn Diary.record(edit self, events: [Event], machine: Machine, hand: Hand) {
  // No twang is ticked unless the latest hold pulled the finger.
  claim if not hand.has_pulled { @managed.has(:twanged) == old @managed.has(:twanged) }

  // Clearing up what was left on adds nothing to the tally or the bars.
  claim if events.all(event => event is :pushed_over(_, :clearing_up)) {
    @switched_off == old @switched_off
      and @misses == old @misses
      and identical(@swings, old @swings)
  }

  // Switches that were left on by someone else are no mischief of this player's.
  if machine.in_play().size == switch_count { @managed.add(:all_on) }
  if machine.brain.memory.style() is :three_pushes(_) { @managed.add(:wary) }
  if machine.brain.phase is :struggling { @was_held = true }

  for event in events {
    match event {
      :pushed_over(_, :player) => @managed.add(:puppet)
      :pushed_over(_, :accident) => {
        @switched_off += 1
        @managed.add(:accident)
      }
      :pushed_over(_, :aim) => {
        @switched_off += 1
        @has_hit = true
      }
      :pushed_over(_, :in_passing) => @switched_off += 1
      :thought(thought) => @record_thought(thought, hand)
      :pushed_over(_, :stroke) => @has_hit = true
      :stroke(beat) => @record_beat(beat)
      :duel_ended(outcome) => if outcome == :won { @managed.add(:beaten) }
      :pushed_over(_, :stray_stroke | :clearing_up) | :switch_won(_) => {}
    }
  }
}

fn Diary.record_thought(edit self, thought: Thought, hand: Hand) {
  match thought {
    :pushed => (@has_hit, @was_held) = (false, false)
    :missed(_) => {
      @misses += 1
      @managed.add(:miss)
    }
    :tried(attempt) => @add(:machine, attempt.switch, attempt.pushes, attempt.stray)
    :measured(_, lesson) => if @was_held {
      if hand.has_pulled { @managed.add(:twanged) }
    } else if lesson is :slower | :quicker {
      @managed.add(:fooled)
    }
  }
}

// The player's swing gets a bar, and leaves the tally and the mischief alone.
fn Diary.record_beat(edit self, beat: Beat) {
  claim @switched_off == old @switched_off and @misses == old @misses
  claim identical(@managed, old @managed)

  match beat {
    :pushed => @has_hit = false
    :missed => {}
    :finished(switch, stray) => @add(:player, switch, 2, stray)
  }
}

fn Diary.add(edit self, side: Side, switch: Switch, pushes: Int, stray: F64) {
  number = (@swings.last()?.number else 0) + 1
  swing = Entry { number, side, switch, pushes, stray, is_hit: @has_hit }
  if side == :machine and swing.is_hit and swing.is_steady() { @managed.add(:steady) }
  @swings.push(swing)
  if @swings.size > swings_kept { _ = @swings.remove(0) }
}
