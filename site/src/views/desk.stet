// The desk under the box, with the things that the player can pester it with.
import icons { Icon }
import ../play
import ./tray { Tray }

pub view Desk() {
  <div class="desk">
    <Tray/>
    <div class="tools" role="group" aria-label="Meddle with the finger">
      <button on.click={play.twang()}><Icon name={icons.audio_waveform}/>"Twang it"</button>
      <button aria-pressed={play.hand.is_pinning} on.click={play.toggle_pin()}>
        <Icon name={icons.hand}/>
        "Hold it"
      </button>
    </div>
  </div>
}
