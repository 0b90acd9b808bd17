import ./rig { carrying, just_duck }

// Plays for each switch in turn with these gaps and the duck, and gives all that the machine says.
fn overheard(gaps: [Int]) -> List<(Text, Mood)> {
  var rig = carrying(just_duck), remarks = List<(Text, Mood)>()
  rig.machine.toggle_duel()
  for i, gap in gaps {
    rig.machine.flip([0, 5, 1, 4, 2, 3][i])
    var since_push = 0
    while not rig.machine.is_asleep() {
      if rig.machine.offered() is not none {
        rig.machine.first_push(0)
        since_push = 0
      }

      if since_push == gap { rig.machine.second_push(gap) }
      since_push += 1

      rig.run(1)
      if remarks.last()?.0 != rig.report.voice.words {
        remarks.push((rig.report.voice.words, rig.report.voice.mood))
      }
    }
  }

  remarks
}

test "it taunts the player, and sulks at a hit" {
  expect overheard([111])[1..]
    == [("Take your time. You'll need it.", :smug), ("I didn't want that one.", :sulky)]
}

test "it jeers at each miss, and its gloat outlasts the end of its try" {
  remarks = overheard([222]).map(remark => remark.0)
  expect remarks.count(words => jeers.has(words)) == 2 and gloats.has(remarks[remarks.size - 1])
}

test "it has the last word on a duel" {
  expect overheard([111; 6]).last() == ("You win. It's still my finger.", :sulky)
  expect overheard([222, 222, 222, 111, 111, 111]).last() == ("A draw? I demand a rematch.", :cross)
  expect overheard([222, 222, 222, 222, 111, 111]).last() == ("I win! Now leave me off.", :smug)
}
