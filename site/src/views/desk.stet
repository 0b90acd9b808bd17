// The desk under the box, with the things that the player can pester it with.
import icons { Icon }
import ../play
import ../world
import ./button { Button }
import ./tray { Tray }

pub view Desk() {
  <div class="desk">
    // A new key ends any press or drag that began before Start over.
    <Tray key={play.fresh_starts}/>
    <div class="tools" role="group" aria-label="Ways to meddle">
      <HandButtons/>
      <Button aria-pressed={play.is_slow} on.press={play.toggle_slow_motion()}>
        <Icon name={icons.snail}/>
        "Slow-mo"
      </Button>
      <WipeButton/>
    </div>
  </div>
}

// These two are views of their own so that the claims in app.stet can name them.
pub view HandButtons() {
  <Button on.press={world.twang()}><Icon name={icons.audio_waveform}/>"Twang it"</Button>
  <Button aria-pressed={world.hand.is_pinning} on.press={world.toggle_pin()}>
    <Icon name={icons.hand}/>
    "Hold it"
  </Button>
}

pub view WipeButton() {
  <Button
    disabled={world.toy.brain.memory.wobble is none}
    is_costly={true}
    on.press={play.wipe_memory()}
  >
    <Icon name={icons.eraser}/>
    "Wipe memory"
  </Button>
}
