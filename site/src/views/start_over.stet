// The button for handing the toy to someone else. The machine may be scrolled out of sight, so this
// also says when it's starting over.
import icons { Icon }
import ../play
import ../world
import ./button { Button }

pub view StartOver() {
  <div class="start-over">
    <p class="note">
      if play.is_starting_over { "Starting over…" } else { "Handing it to a friend?" }
    </p>
    <Button is_costly={true} on.press={play.start_over()}>
      <Icon name={icons.rotate_ccw}/>"Start over"
    </Button>
  </div>
}
