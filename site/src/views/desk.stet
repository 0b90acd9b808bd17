// The desk under the box, with the things that the player can pester it with.
import icons { Icon }
import ../play
import ./tray { Tray }

pub view Desk() {
  <div class="desk">
    <Tray/>
    <div class="tools" role="group" aria-label="Ways to meddle">
      <HandButtons/>
      <button aria-pressed={play.is_slow} on.click={play.toggle_slow_motion()}>
        <Icon name={icons.snail}/>
        "Slow-mo"
      </button>
      <WipeButton/>
    </div>
  </div>
}

// These two are views of their own so that the claims in app.stet can name them.
pub view HandButtons() {
  <button on.click={play.twang()}><Icon name={icons.audio_waveform}/>"Twang it"</button>
  <button aria-pressed={play.hand.is_pinning} on.click={play.toggle_pin()}>
    <Icon name={icons.hand}/>
    "Hold it"
  </button>
}

pub view WipeButton() {
  <button disabled={play.toy.brain.memory.wobble is none} on.click={play.wipe_memory()}>
    <Icon name={icons.eraser}/>
    "Wipe memory"
  </button>
}
