// The score of a duel: who has won each switch, and whose turn it is at the others.
import json { Json }
import ./switches { Switch, switch_count }

pub type Side = player | machine

// Each switch has its own turn, which it keeps while it's off. A stroke is the player's swing.
pub type Standing = no_duel | turn(Side) | in_stroke | won(Side)

// What can happen at a switch.
pub type Play = stroke_began | stroke_ended | three_misses | hit(Side)

// How a duel ended for the player.
pub type Outcome = won | drawn | lost

// A swing from before the duel finds that it's the player's turn, and so changes nothing.
pub table next_standing(standing: Standing, play: Play) -> Standing {
  :turn(:player)  | :stroke_began  => :in_stroke
  :in_stroke      | :hit(:player)  => :won(:player)
  :in_stroke      | :stroke_ended  => :turn(:machine)
  :turn(:machine) | :hit(:machine) => :won(:machine)
  :turn(:machine) | :three_misses  => :turn(:player)
  _               | _              => standing
}

pub type Duel { pub readonly standings: List<Standing> }
  claim @standings.size == switch_count

pub fn Duel.new() -> Duel {
  Duel { standings: List.filled(switch_count, Standing.no_duel) }
}

pub fn Duel.is_on(self) -> Bool {
  @standings.any(standing => standing is :turn(_) | :in_stroke)
}

// Starts a duel, or abandons the one that's on.
pub fn Duel.toggle(edit self) {
  claim every standing in @standings {
    standing == if (old self).is_on() { :no_duel } else { :turn(:player) }
  }

  standing: Standing = if @is_on() { :no_duel } else { :turn(:player) }
  @standings = List.filled(switch_count, standing)
}

pub fn Duel.note(edit self, switch: Switch, play: Play) {
  claim every other: Switch {
    other == switch or @standings[other] == old @standings[other]
  }

  // A switch is won only once, and only by the side that hit it.
  spec was = old @standings[switch]
  claim if was is :won(_) | :no_duel { @standings[switch] == was }
  claim if @standings[switch] is :won(side) { was == :won(side) or play == :hit(side) }

  @standings[switch] = next_standing(@standings[switch], play)
}

pub fn Duel.score(self, side: Side) -> Int { @standings.count(standing => standing == :won(side)) }

pub fn Duel.outcome(self) -> Outcome? {
  claim (result is not none) == (every standing in @standings { standing is :won(_) })
  claim match result {
    some(:won) => @score(:player) > @score(:machine)
    some(:drawn) => @score(:player) == @score(:machine)
    some(:lost) => @score(:player) < @score(:machine)
    none => true
  }

  if @standings.any(standing => standing is not :won(_)) { return none }
  lead = @score(:player) - @score(:machine)
  if lead > 0 { :won } else if lead == 0 { :drawn } else { :lost }
}

// The player's count of finished duels, which is saved.
pub data Record { won: Size = 0, drawn: Size = 0, lost: Size = 0 }
pub Record is Json

pub fn Record.add(edit self, outcome: Outcome) {
  match outcome {
    :won => @won += 1
    :drawn => @drawn += 1
    :lost => @lost += 1
  }
}
