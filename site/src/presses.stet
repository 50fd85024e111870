// When each press began, which a click or a key's repeat doesn't say.
import browser

var down_since = Map<Int, F64>()

// This is for the pointer that last went down or came up, which is the one that a click comes from.
var began_at: F64? = none

var space_down_at: F64? = none

// This goes by the event's own time, since a busy page may hear of an early press late. It can't
// listen on the window, because in Chromium only a handler's event keeps to a page test's clock.
pub fn pointer_down(event: PointerEvent) {
  @down_since[event.id] = event.time_stamp
  @began_at = event.time_stamp
}

// These capture, so that they come before a Guard asks.
task follow_lifts {
  window.on_pointerup(event => @began_at = @down_since.swap_remove(event.pointer_id), capture: true)
  window.on_pointercancel(event => _ = @down_since.swap_remove(event.pointer_id), capture: true)
}

pub fn key_down(event: KeyEvent) {
  if event.key == " " and not event.repeat { @space_down_at = event.time_stamp }
}

// Whether the press that's clicking now is known to have begun at `time` or later.
pub fn click_began_since(time: F64) -> Bool { @began_at is some(at) and at >= time }

pub fn space_began_since(time: F64) -> Bool { @space_down_at is some(at) and at >= time }
