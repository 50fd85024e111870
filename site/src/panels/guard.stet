// A summary, the pause or a question can appear under a press that was meant for something else.
import browser
import ../presses

const unready_time = 1s

// A finger or the mouse chooses nothing in here, unless its press began after the first second.
// Nor does an earlier Space scroll it.
pub view Guard(children: view()) {
  var is_ready = false

  task get_ready {
    await sleep(unready_time)
    @is_ready = true
  }

  <div class="guard" class.unready={not @is_ready} on.mount={watch(element)}>children()</div>
}

fn watch(area: HTMLElement) {
  ready_at = window.performance.now() + F64(unready_time.ms())

  // These capture, so that they come before any button's own handler. A pointerup can press a
  // Button too, and a click that comes from a key has no count.
  area.on_pointerup(event => drop_if_early(event, ready_at), capture: true)
  area.on_click(event => if event.detail > 0 { drop_if_early(event, ready_at) }, capture: true)

  // A mousedown would move the focus, or open a list. A dialog still has to hear it, or it takes
  // any quick clicks that follow for the rest of a double click that opened it.
  area.on_mousedown(
    event => if not presses.click_began_since(ready_at) { event.prevent_default() },
    capture: true,
  )

  // A Space can scroll the summary even if the focus is outside it.
  window.on_keydown(event => {
    is_on_control = event.target_element?.matches("button, select") else false
    if event.key == " " and not is_on_control and not presses.space_began_since(ready_at) {
      event.prevent_default()
    }
  })
}

fn drop_if_early(event: Event, ready_at: F64) {
  if presses.click_began_since(ready_at) { return }
  event.prevent_default()
  event.stop_propagation()
}
