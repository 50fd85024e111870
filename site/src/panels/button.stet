// A button that can be tapped while another finger is down, as one may be on the scene.
import browser

// This stays true until every finger has lifted, and a new press begins.
var has_many_fingers = false

// The other finger may be anywhere, even in a dialog or on one of Stet's own warnings.
task count_fingers {
  window.on_pointerdown(event => @has_many_fingers = not event.is_primary, capture: true)
}

// The browser sends no click for such a tap, so the finger's lifting stands in for it.
pub view Button(on.press, children: view(), ...button) {
  // The pointer that last went down here.
  var pointer: Int? = none

  <button
    ...
    on.pointerdown={@pointer = event.id}
    on.pointerup={
      is_inside = 0.0 <= event.x <= event.width and 0.0 <= event.y <= event.height
      if @has_many_fingers and @pointer == event.id and is_inside { on.press() }
    }
    on.click={if event.click_count == 0 or not @has_many_fingers { on.press() }}
  >
    children()
  </button>
}
