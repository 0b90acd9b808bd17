// A button that can be tapped while another touch holds the finger, when a browser sends no click.
import ./echo { Echo }

pub view Button(children: view(), on.press, disabled: Bool = false, ...button) {
  var echo = Echo()

  <button
    disabled={disabled}
    on.pointerup={
      is_inside = 0.0 <= event.x <= event.width and 0.0 <= event.y <= event.height
      if event.touch and is_inside and not disabled {
        @echo.expect_after(event)
        on.press()
      }
    }
    on.click={if not @echo.absorbs(event) { on.press() }}
    ...
  >
    children()
  </button>
}
