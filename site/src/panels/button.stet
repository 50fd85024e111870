// A button that can be tapped while another finger is down, as one may be on the scene.
import ../presses

// The browser sends no click for such a tap, so the finger's lifting stands in for it.
pub view Button(on.press, children: view(), ...button) {
  // The pointer that last went down here.
  var pointer: Int? = none

  <button
    ...
    on.pointerdown={@pointer = event.id}
    on.pointerup={
      is_inside = 0.0 <= event.x <= event.width and 0.0 <= event.y <= event.height
      if presses.has_many_fingers and @pointer == event.id and is_inside { on.press() }
    }
    on.click={if event.click_count == 0 or not presses.has_many_fingers { on.press() }}
  >
    children()
  </button>
}
