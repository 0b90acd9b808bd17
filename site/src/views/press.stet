// What counts as a press. A browser's click won't do by itself, since a touch gets none while
// another is holding the finger. So each control tells one of these three types of its pointers,
// and acts when that says to.
//
//   Type           Controls                         A pointer presses   If it only stops a glide
//   InstantPress   Push, the switches, the finger   as it lands         it still presses
//   ButtonPress    the other buttons                as it lifts         it doesn't
//   DragPress      the weights                      as it lifts         it doesn't, but can drag
//
// All three also take a click that's no pointer's echo, as a screen reader's or a key's is.
import ./glide

// The moment matters for these controls, so they can't wait to see what a touch turns into.
pub type InstantPress { echo: Echo = Echo {} }

pub fn InstantPress.new() -> InstantPress { InstantPress {} }
pub fn InstantPress.down(self, event: PointerEvent) -> Bool { is_main_button(event) }
pub fn InstantPress.up(edit self, event: PointerEvent) { @echo.expect_after(event) }
pub fn InstantPress.click(edit self, event: PointerEvent) -> Bool { not @echo.absorbs(event) }

// A touch on a button may yet slide off it, or turn into a scroll. The latest pointer has it.
pub type ButtonPress { echo: Echo = Echo {}, landing: Landing? = none }

pub fn ButtonPress.new() -> ButtonPress { ButtonPress {} }
pub fn ButtonPress.down(edit self, event: PointerEvent) { @landing = landing_of(event) }
pub fn ButtonPress.click(edit self, event: PointerEvent) -> Bool { not @echo.absorbs(event) }

pub fn ButtonPress.up(edit self, event: PointerEvent) -> Bool {
  // A mouse always gets its click, so it's left to that.
  landing = @landing else return false
  if not event.touch or landing.pointer != event.id or landing.stops_glide { return false }

  is_inside = 0.0 <= event.x <= event.width and 0.0 <= event.y <= event.height
  if is_inside { @echo.expect_after(event) }
  is_inside
}

// Any pointer on a weight may turn out to be dragging it, so the first one keeps it.
pub type DragPress { echo: Echo = Echo {}, landing: Landing? = none, is_drag: Bool = false }

pub type Release = press | drop | nothing

// A press that moves fewer pixels than this isn't a drag.
const drag_threshold = 8.0

pub fn DragPress.new() -> DragPress { DragPress {} }
pub fn DragPress.click(edit self, event: PointerEvent) -> Bool { not @echo.absorbs(event) }

pub fn DragPress.down(edit self, event: PointerEvent) {
  is_taken = @landing is some(first) and first.pointer != event.id
  if is_main_button(event) and not is_taken { @landing = landing_of(event) }
}

// Whether this move drags it.
pub fn DragPress.move(edit self, event: PointerEvent) -> Bool {
  Landing { pointer, x, y, .. } = @landing else return false
  if pointer != event.id { return false }
  if (event.client_x - x).hypot(event.client_y - y) > drag_threshold { @is_drag = true }
  @is_drag
}

pub fn DragPress.up(edit self, event: PointerEvent) -> Release {
  Landing { pointer, stops_glide, .. } = @landing else return :nothing
  if pointer != event.id { return :nothing }

  release: Release = if @is_drag { :drop } else if stops_glide { :nothing } else { :press }
  if release != :nothing { @echo.expect_after(event) }
  (@landing, @is_drag) = (none, false)
  release
}

// Whether it's the pressing pointer that was interrupted.
pub fn DragPress.cancel(edit self, event: PointerEvent) -> Bool {
  if @landing?.pointer != event.id { return false }
  (@landing, @is_drag) = (none, false)
  true
}

fn is_main_button(event: PointerEvent) -> Bool { event.button == 0 }

// A touch that lands while the page is gliding may only mean to stop it. That one is left to the
// browser, which sends a click only if it's a press.
data Landing { pointer: Int, x: F64, y: F64, stops_glide: Bool }

fn landing_of(event: PointerEvent) -> Landing {
  Landing { pointer: event.id, x: event.client_x, y: event.client_y, stops_glide: glide.is_gliding }
}

// The click that follows a press which a control has already answered. A press may have none, so
// it's only expected for a moment.
type Echo { released_ms: F64? = none }

// Some phones hold a click back for a third of a second, to see if it's a double tap.
const longest_echo_ms = 500.0

fn Echo.expect_after(edit self, release: PointerEvent) { @released_ms = release.time_stamp }

// Whether this click is the echo, of which there's at most one.
fn Echo.absorbs(edit self, click: PointerEvent) -> Bool {
  released_ms = @released_ms.take() else return false
  click.time_stamp - released_ms < longest_echo_ms
}
