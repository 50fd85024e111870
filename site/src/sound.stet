// Listens to the game, and plays its notes.
import browser
import storage
import ./game
import ./speaker { Speaker }
import ./tunes { Note, Tune, gurgle, tune_for }

live muting = storage.slot("muted", false)
pub live is_muted = @muting.value

var events_heard = 0

live poured_tenths = game.stall.in_hand().map(shell => shell.fill / 10)

pub fn toggle() {
  @muting.set(not @is_muted)
  wake()
}

// A browser allows sound to start only in answer to a click or a key.
pub fn wake() {
  if not @is_muted { Speaker.wake() }
}

// Another tab may have unmuted the game since the stall opened. A browser may not count a finger
// until it lifts, and these listeners capture so as to hear a press in a dialog too.
task wake_at_each_press {
  run while game.is_at_stall

  window.on_keydown(_ => wake(), capture: true)
  window.on_pointerdown(_ => wake(), capture: true)
  window.on_pointerup(_ => wake(), capture: true)
}

task play_events {
  restart on game.stall.diary.size

  for index in @events_heard..game.stall.diary.size {
    play_tune(tune_for(game.stall.diary[index].what, game.stall.round.length))
  }

  @events_heard = game.stall.diary.size
}

task play_pouring {
  restart on @poured_tenths

  if @poured_tenths is some(tenths) and tenths >= 2 { play(gurgle(tenths * 10)) }
}

// Each note waits here until it's due, since the game may be muted in the middle of a tune.
action play_tune(tune: Tune) {
  overlap if running

  for index, note in tune.notes {
    if index > 0 { await sleep(tune.gap) }
    play(note)
  }
}

fn play(note: Note) {
  if @is_muted { return }
  Speaker.start(note)
}
