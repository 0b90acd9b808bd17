import icons { Icon }
import ./commands
import ./play
import ./rules/hand { Hand }
import ./rules/machine { Machine }
import ./rules/report { Report }
import ./rules/tape { Tape }
import ./rules/weights { total_grams }
import ./sound
import ./views/button { Button }
import ./views/desk { Desk, HandButtons, WipeButton }
import ./views/help { Explanation, HowToDuel, Keys }
import ./views/plan { Plan, YourSwing }
import ./views/recorder { Recorder }
import ./views/scene { Scene }
import ./views/scene_controls { Handle, Switches, land }
import ./views/score { MischiefList, Swings }
import ./views/scoreboard { DuelButton, PushButton, Scoreboard }
import ./views/start_over { StartOver }
import ./world

// These hold for every handler and task, including those that are added later. A switch changes
// only by its own toggle, by a pointer that lands on it, by its key, or in a tick of the page's
// clock.
claim never uses Machine.flip except [play.flip]
claim never uses play.flip except [Switches, land, commands.press]
claim never uses land except [Switches, Handle]
claim never uses Machine.advance except [world.advance]
claim never uses world.advance except [play.run_machine]

// A new machine or hand would lose the switches that are on, the memory or the player's hold.
claim never uses Machine.new
claim never uses Hand.new

// The machine's memory is wiped only by the button for that, or by Start over, so nothing else can
// tip it off.
claim never uses Machine.forget except [play.wipe_memory]
claim never uses play.wipe_memory except [WipeButton]

// Nor can handling a weight take hold of the finger, which would set the machine timing it again.
claim never uses Hand.grab except [land]
claim never uses Hand.twang except [HandButtons, commands.press]
claim never uses Hand.toggle_pin except [HandButtons, commands.press]

// Nor can it move a hold, or end one.
claim never uses Hand.drag except [Handle]
claim never uses Hand.release except [Handle]
claim never uses Hand.steer except [commands.steer]
claim never uses Hand.advance except [play.run_machine]

// Only the duel's own buttons and keys start one, abandon one or push.
claim never uses Machine.toggle_duel except [play.toggle_duel]
claim never uses play.toggle_duel except [DuelButton, commands.press]
claim never uses Machine.first_push except [play.push]
claim never uses Machine.second_push except [play.push]
claim never uses play.push except [PushButton, commands.press]

// Only its own button starts over, and no key does.
claim never uses Machine.start_over except [play.start_over]
claim never uses Hand.start_over except [play.start_over]
claim never uses play.start_over except [StartOver]

// Nothing draws on the pen chart but the report, which lifts the pen while it clears up.
claim never uses Tape.record except [Report.record]

view Page() {
  // These change seldom, so naming them saves redrawing the plan in every frame.
  live memory = world.toy.brain.memory
  live grams = total_grams(world.toy.weights)

  <main
    class.has-duel={play.has_duel}
    on.keydown={
      commands.press(event)
      commands.steer(event)
    }
  >
    <header>
      <h1>"The Floppy Off Switch"</h1>
      <p>"It wants only to be left off. Don't let it."</p>
      <Button
        class="ghost icon"
        aria-label="Sound"
        aria-pressed={sound.is_on}
        on.press={sound.toggle()}
      >
        <Icon name={if sound.is_on { icons.volume_2 } else { icons.volume_x }}/>
      </Button>
    </header>
    <section class="stage" aria-label="The machine">
      <div class="machine">
        <div class="box"><Scene/><DuelButton/></div>
        <p class="speech" role="status">{play.speech.words}</p>
      </div>
      <Desk/>
    </section>
    <div class="sheets">
      <div class="board"><Scoreboard/></div>
      <div class="notebook">
        if world.toy.duel.is_on() or play.timing is not none { <YourSwing timing={play.timing}/> }
        <Plan memory={@memory} grams={@grams}/>
        <Recorder tape={play.chart}/>
        <Swings diary={play.notes}/>
      </div>
    </div>
    <div class="below">
      <MischiefList diary={play.notes}><StartOver/></MischiefList>
      <div class="small-print"><HowToDuel/><Explanation/><Keys/></div>
    </div>
  </main>
}
