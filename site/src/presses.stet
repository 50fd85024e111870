// What a click, or a key's repeat, leaves out: when its press began, and whether it was alone.
import browser

var down_since = Map<Int, F64>()

// This is for the pointer that last went down or came up, which is the one that a click comes from.
var began_at: F64? = none

// This stays true until every finger has lifted, and a new press begins.
pub var has_many_fingers = false

var space_down_at: F64? = none

// This goes by the event's own time, since a busy page may hear of an early press late.
pub fn pointer_down(event: PointerEvent) {
  @down_since[event.id] = event.time_stamp
  @began_at = event.time_stamp
}

pub fn key_down(event: KeyEvent) {
  if event.key == " " and not event.repeat { @space_down_at = event.time_stamp }
}

task follow_pointers {
  window.on_pointerdown(event => @has_many_fingers = not event.is_primary, capture: true)
  window.on_pointerup(event => @began_at = @down_since.swap_remove(event.pointer_id), capture: true)
  window.on_pointercancel(event => _ = @down_since.swap_remove(event.pointer_id), capture: true)
}

// Whether the press that's clicking now is known to have begun at `time` or later.
pub fn click_began_since(time: F64) -> Bool { @began_at is some(at) and at >= time }

pub fn space_began_since(time: F64) -> Bool { @space_down_at is some(at) and at >= time }
