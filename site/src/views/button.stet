// A button that can be tapped while another touch holds the finger, when a browser sends no click.
import browser
import ./press { ButtonPress }

// A pointer doesn't leave the focus on a costly one, where a later Space or Enter would press it.
pub view Button(
  children: view(),
  on.press,
  disabled: Bool = false,
  is_costly: Bool = false,
  ...button,
) {
  var press = ButtonPress()

  <button
    disabled={disabled}
    on.pointerdown={
      @press.down(event)
      if is_costly { drop_focus(event) }
    }
    on.mousedown={if is_costly { event.prevent_default() }}
    on.pointerup={if not disabled and @press.up(event) { on.press() }}
    on.click={if @press.click(event) { on.press() }}
    ...
  >
    children()
  </button>
}

// It takes the focus first, so that no other control keeps it, and Tab goes on from here.
fn drop_focus(event: PointerEvent) {
  button = browser.event_of(event.handle)?.current_target?.as<HTMLElement>()
    else panic("the event isn't a button's")
  button.focus(prevent_scroll: true)
  button.blur()
}
