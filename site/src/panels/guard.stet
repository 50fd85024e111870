// A summary, the pause or a question can appear under a press that was meant for something else.
import browser
import ../page_time { time_until }
import ../presses

const unready_ms = 1000.0

// A finger or the mouse chooses nothing in here, unless its press began after the first second.
// `on.start` is told when that second will be over, by the clock that events use.
pub view Guard(children: view(), on.start: F64) {
  var looks_ready = false

  action brighten_at(time: F64) {
    restart if running

    await sleep(time_until(time))
    @looks_ready = true
  }

  fn start(area: HTMLElement) {
    ready_at = window.performance.now() + unready_ms
    drop_presses_before(ready_at, area)
    brighten_at(ready_at)
    on.start(ready_at)
  }

  <div class="guard" class.unready={not @looks_ready} on.mount={start(element)}>children()</div>
}

fn drop_presses_before(ready_at: F64, area: HTMLElement) {
  // These capture, so that they come before any button's own handler. A pointerup can press a
  // Button too, and a click that comes from a key has no count.
  area.on_pointerup(event => drop_if_early(event, ready_at), capture: true)
  area.on_click(event => if event.detail > 0 { drop_if_early(event, ready_at) }, capture: true)

  // A mousedown would move the focus, or open a list. A dialog still has to hear it, or it takes
  // any quick clicks that follow for the rest of a double click that opened it.
  area.on_mousedown(
    event => if not presses.click_began_since(ready_at) { event.prevent_default() },
    capture: true,
  )
}

fn drop_if_early(event: Event, ready_at: F64) {
  if presses.click_began_since(ready_at) { return }
  event.prevent_default()
  event.stop_propagation()
}
