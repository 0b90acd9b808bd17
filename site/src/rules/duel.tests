fn started() -> Duel {
  var duel = Duel()
  duel.toggle()
  duel
}

fn win(edit duel: Duel, switch: Switch, side: Side) {
  duel.note(switch, :stroke_began)
  if side == :machine { duel.note(switch, :stroke_ended) }
  duel.note(switch, :hit(side))
}

test "the turn goes back and forth at one switch, and stays the player's at the others" {
  var duel = started()
  for _ in 0..2 {
    duel.note(4, :stroke_began)
    duel.note(4, :stroke_ended)
    expect duel.standings[4] == :turn(:machine) and duel.standings[3] == :turn(:player)
    duel.note(4, :three_misses)
    expect duel == started()
  }
}

test "a swing from before the duel changes nothing" {
  var duel = started()
  play: Play = each(:hit(:machine), :hit(:player), :three_misses, :stroke_ended)
  duel.note(0, play)
  expect duel == started()
}

test "the sixth win ends a duel, and the next one starts afresh" {
  (mine, outcome) = each((0, Outcome.lost), (2, Outcome.lost), (3, Outcome.drawn), (4, Outcome.won))
  var duel = started()
  for switch in 0..switch_count {
    expect duel.is_on() and duel.outcome() is none
    win(edit duel, switch, if switch < mine { :player } else { :machine })
  }

  expect not duel.is_on() and duel.outcome() == outcome
  expect (duel.score(:player), duel.score(:machine)) == (mine, 6 - mine)
  duel.toggle()
  expect duel == started()
}

test "an abandoned duel leaves no score and no outcome" {
  var duel = started()
  win(edit duel, 2, :player)
  duel.toggle()
  expect duel == Duel() and not duel.is_on() and duel.outcome() is none
}
