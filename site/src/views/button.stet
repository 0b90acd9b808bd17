// A button that can be tapped while another touch holds the finger, when a browser sends no click.
import ./echo { Echo }
import ./glide

pub view Button(children: view(), on.press, disabled: Bool = false, ...button) {
  var echo = Echo()
  // The latest pointer to land on it, unless the page was gliding.
  var pointer: Int? = none

  <button
    disabled={disabled}
    on.pointerdown={@pointer = if glide.is_gliding { none } else { event.id }}
    on.pointerup={
      is_inside = 0.0 <= event.x <= event.width and 0.0 <= event.y <= event.height
      if event.touch and @pointer == event.id and is_inside and not disabled {
        @echo.expect_after(event)
        on.press()
      }
    }
    on.click={if not @echo.absorbs(event) { on.press() }}
    ...
  >
    children()
  </button>
}
