// The game's one control, which is Space, or a finger or the mouse anywhere on the scene.
import ./game
import ./page_time { whole_ms }
import ./rules/advice { Advice, advice_for }
import ./rules/shell { tap_time }

// What is holding the shell. Only the same key or finger can let it go.
type Grip = key(Text) | pointer(Int)

// The longest gap between the two halves of a double click.
const double_click_time = 500

// These are for the latest shell. If that has burst or been put down, letting go does nothing.
var grip: Grip? = none
var gripped_at = 0.0

// `at` is the event's own time, which is right even if a busy page hears of it late.
fn press(by: Grip, at: F64) {
  if game.phase != :playing or game.stall.pressed_at is not none { return }
  @grip = by
  @gripped_at = at
  game.start_shell()
}

fn release(by: Grip, at: F64) {
  if @grip != by { return }
  @grip = none
  length = whole_ms(at - @gripped_at)
  if length < tap_time and may_be_second_click(by) {
    game.put_shell_down()
  } else {
    game.release_shell(length)
  }
}

// A button that starts play goes away, so the rest of a double click on it lands on the scene.
fn may_be_second_click(by: Grip) -> Bool {
  by is :pointer(_)
    and game.stall.pressed_at is some(since)
    and since - game.playing_since < double_click_time
}

fn let_slip(by: Grip) {
  if @grip != by { return }
  @grip = none
  game.put_shell_down()
}

pub fn key_down(event: KeyEvent) {
  if event.key != " " or game.phase != :playing { return }
  event.prevent_default()
  if not event.repeat { press(:key(event.key), event.time_stamp) }
}

pub fn key_up(event: KeyEvent) {
  if event.key == " " and game.phase == :playing { event.prevent_default() }
  release(:key(event.key), event.time_stamp)
}

pub view HoldArea(children: view()) {
  // With a handler for moves, the area hears a release even outside its edges.
  <div
    class="hold-area"
    class.behind-menu={not game.is_at_stall}
    on.pointerdown={if event.button == 0 { press(:pointer(event.id), event.time_stamp) }}
    on.pointermove={}
    on.pointerup={release(:pointer(event.id), event.time_stamp)}
    on.pointercancel={let_slip(:pointer(event.id))}
    on.contextmenu={if game.phase == :playing { event.prevent_default() }}
  >
    children()
    if game.phase == :playing { <HoldButton/> }
  </div>
}

// This says what to do next. A press on it reaches the area around it.
view HoldButton() {
  live advice = advice_for(game.stall)
  live name = game.stall.circle.places[game.stall.circle.turn]?.person.title else ""

  <button
    class="plain hold advice-{@advice.name}"
    class.held={game.stall.pressed_at is not none}
    autofocus
    on.keydown.enter={if not event.repeat { press(:key(event.key), event.time_stamp) }}
  >
    <strong>{headline(@advice, @name)}</strong>
    <small>{detail(@advice, @name)}</small>
  </button>
}

table headline(advice: Advice, name: Str) -> Text {
  :nobody                 | _ => "Catch your breath"
  :ready or :nearly_ready | _ => "Hold to fill for {name}"
  :chewing                | _ => "{name} is still chewing"
  :too_thin               | _ => "Keep pouring…"
  :good                   | _ => "Release to serve {name}"
  :would_spoil            | _ => "This one would go soggy"
  :about_to_burst         | _ => "Release now!"
}

table detail(advice: Advice, name: Str) -> Text {
  :nobody         | _ => "Nobody needs a shell just now"
  :ready          | _ => "Space, or press anywhere"
  :nearly_ready   | _ => "The last one is nearly gone"
  :chewing        | _ => "Wait a moment, or tap to skip"
  :too_thin       | _ => "{name} likes it up to the line"
  :good           | _ => "Fuller pleases more, but others are waiting"
  :would_spoil    | _ => "{name} won't be ready for it in time"
  :about_to_burst | _ => "It's at the brim, and about to burst"
}
