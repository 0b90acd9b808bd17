// A duel's two buttons, and its scoreboard.
import icons { Icon }
import ../play
import ../rules/duel { Standing }
import ../rules/machine { Machine }
import ../world
import ./button { Button }
import ./press { InstantPress }

pub view DuelButton() {
  <Button
    id="duel"
    aria-pressed={world.toy.duel.is_on()}
    is_costly={true}
    on.press={play.toggle_duel()}
  >
    <Icon name={icons.swords}/>
    "Duel"
  </Button>
}

// It says "Your turn" only while a press would push.
fn headline(machine: Machine) -> Text {
  match machine.duel.outcome() {
    some(:won) => return "You won the duel!"
    some(:drawn) => return "The duel is a draw."
    some(:lost) => return "The machine won the duel."
    none => if not machine.duel.is_on() { return "Can you beat it? Press Duel." }
  }

  if machine.stroke?.stage == :first_push { return "Your turn: push again!" }
  if machine.duel.standings.has(:in_stroke) { return "Your swing…" }
  switch = machine.in_play().first() else return "Flip a switch to play for it."
  match machine.duel.standings[switch] {
    :turn(:player) if machine.offered() is none => "You're next. Get ready…"
    :turn(:player) => "Your turn at switch {switch + 1}"
    :turn(:machine) => "Machine's turn at switch {switch + 1}"
    else => "Switch {switch + 1} is already won."
  }
}

fn seconds(hundredths: Int) -> Text { "{(F64(hundredths) / 100.0).to_fixed(2)} s" }

fn verdict(lateness: Int) -> Text {
  if lateness == 0 { return "Spot on: 0.00 s off" }
  "{seconds(lateness.abs())} {if lateness > 0 { "late" } else { "early" }}"
}

table owner(standing: Standing) -> (Str, Str) {
  :won(:player)  => ("You", "won by you")
  :won(:machine) => ("It", "won by the machine")
  else           => ("–", "still to be won")
}

pub view Scoreboard() {
  live duel = world.toy.duel

  <section class="sheet scoreboard" aria-label="Scoreboard">
    if play.has_duel { <Owners standings={@duel.standings}/> }
    <div class="news">
      <p class="headline" aria-live="polite">{headline(world.toy)}</p>
      if play.has_duel {
        <p class="score">"You {@duel.score(:player)}, machine {@duel.score(:machine)}"</p>
      }
      <div class="timing" aria-live="polite">
        if play.timing is some(timing) {
          <p class="verdict">{verdict(timing.lateness())}</p>
          <p class="gaps">"Your gap {seconds(timing.gap())}, best {seconds(timing.best_gap())}"</p>
        } else if @duel.is_on() {
          <p class="hint">"Push once, then again just before the tip turns back."</p>
        }
      </div>
      <p class="note record">
        "Duels: {play.record.won} won, {play.record.drawn} drawn, {play.record.lost} lost"
      </p>
    </div>
    if @duel.is_on() { <PushButton/> }
  </section>
}

view Owners(standings: [Standing]) {
  <ol class="owners">
    for switch, standing in standings key switch {
      (short, long) = owner(standing)
      <li
        class.yours={standing == :won(:player)}
        class.its={standing == :won(:machine)}
        aria-label="Switch {switch + 1}, {long}"
      >
        <b>{switch + 1}</b>
        " {short}"
      </li>
    }
  </ol>
}

// It pushes as a pointer or a key goes down. It's never really disabled, so that it keeps the focus
// between turns.
pub view PushButton() {
  var press = InstantPress()
  live is_ready = world.toy.offered() is not none or world.toy.stroke?.stage == :first_push

  <button
    class="plain push"
    class.ready={@is_ready}
    on.pointerdown={if @press.down(event) { play.push(event.time_stamp) }}
    on.pointerup={@press.up(event)}
    on.click={if @press.click(event) { play.push(event.time_stamp) }}
    on.keydown.enter.prevent={if not event.repeat { play.push(event.time_stamp) }}
    on.keydown.space.prevent={if not event.repeat { play.push(event.time_stamp) }}
    // Some browsers click as Space comes up even if its keydown was prevented, which would push
    // again.
    on.keyup.space.prevent={}
  >
    "Push"
  </button>
}
