// Listens to the game, and plays its notes.
import storage
import ./game
import ./speaker { Speaker }
import ./tunes { Note, gurgle, tune_for }

live muting = storage.slot("muted", false)
pub live is_muted = @muting.value

var events_heard = 0

live poured_tenths = game.stall.in_hand().map(shell => shell.fill / 10)

pub fn toggle() {
  @muting.set(not @is_muted)
  wake()
}

// A browser allows sound to start only in answer to a click or a key.
pub fn wake() {
  if not @is_muted { Speaker.wake() }
}

task play_events {
  restart on game.stall.diary.size

  for index in @events_heard..game.stall.diary.size {
    for note in tune_for(game.stall.diary[index].what, game.stall.round.length) { play(note) }
  }

  @events_heard = game.stall.diary.size
}

task play_pouring {
  restart on @poured_tenths

  if @poured_tenths is some(tenths) and tenths >= 2 { play(gurgle(tenths * 10)) }
}

fn play(note: Note) {
  if @is_muted { return }
  Speaker.start(note)
}
