// All that the page tells of the machine: the diary, the pen chart and its remarks. None of it may
// show a trace of the clearing up. The brain reports no thoughts then, and the rest is hushed here.
import ./brain { Phase }
import ./diary { Diary }
import ./hand { Hand }
import ./machine { Event, Machine }
import ./tape { Tape }
import ./voice { Voice, tidying }

pub data Report { diary: Diary = Diary(), tape: Tape = Tape(), voice: Voice = Voice() }

// Once a hold has interrupted the clearing up, the player is owed an answer as usual.
fn is_hushed(machine: Machine) -> Bool { machine.clearing() == :under_way }

// Notes the tick that the machine has just had, which began in the phase `before`.
pub fn Report.record(edit self, before: Phase, events: [Event], machine: Machine, hand: Hand) {
  // The pen lifts while it clears up, and it makes no remarks.
  claim if machine.brain.is_clearing_up() {
    identical(@tape, old @tape) and identical(@voice, old @voice)
  }

  // The diary is never hushed, since a newcomer's play counts at once.
  @diary.record(events, machine, hand)
  if is_hushed(machine) { return }

  @tape.record(machine)
  @voice.react(before, machine.brain.phase, events, @diary)
}

// What it has to say to the player waits while it's hushed.
pub fn Report.speech(self, machine: Machine) -> Voice {
  if is_hushed(machine) { tidying } else { @voice }
}
