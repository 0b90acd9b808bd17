// Telling a click of its own, such as a screen reader's, from one that only echoes a press that a
// control has already answered. A press may have no echo, so that's only expected for a moment.

// Some phones hold a click back for a third of a second, to see if it's a double tap.
const longest_delay_ms = 500.0

pub type Echo { released_at: F64? = none }

pub fn Echo.new() -> Echo { Echo {} }

pub fn Echo.expect_after(edit self, release: PointerEvent) { @released_at = release.time_stamp }

// Whether this click is the echo, of which there's at most one.
pub fn Echo.absorbs(edit self, click: PointerEvent) -> Bool {
  time = @released_at.take() else return false
  click.time_stamp - time < longest_delay_ms
}
