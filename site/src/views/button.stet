// A button that can be tapped while another touch holds the finger, when a browser sends no click.
import browser
import ./echo { Echo }
import ./glide

// A pointer doesn't leave the focus on a costly one, where a later Space or Enter would press it.
pub view Button(
  children: view(),
  on.press,
  disabled: Bool = false,
  is_costly: Bool = false,
  ...button,
) {
  var echo = Echo()
  // The latest pointer to land on it, unless the page was gliding.
  var pointer: Int? = none

  <button
    disabled={disabled}
    on.pointerdown={
      @pointer = if glide.is_gliding { none } else { event.id }
      if is_costly { drop_focus(event) }
    }
    on.mousedown={if is_costly { event.prevent_default() }}
    on.pointerup={
      if not event.touch or @pointer != event.id { return }
      is_inside = 0.0 <= event.x <= event.width and 0.0 <= event.y <= event.height
      if is_inside and not disabled {
        @echo.expect_after(event)
        on.press()
      }
    }
    on.click={if not @echo.absorbs(event) { on.press() }}
    ...
  >
    children()
  </button>
}

// It takes the focus first, so that no other control keeps it, and Tab goes on from here.
fn drop_focus(event: PointerEvent) {
  button = browser.event_of(event.handle)?.current_target?.as<HTMLElement>()
    else panic("the event isn't a button's")
  button.focus(prevent_scroll: true)
  button.blur()
}
