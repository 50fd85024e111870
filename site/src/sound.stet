// Listens to the game, and plays its notes.
import browser
import storage
import ./game
import ./tunes { Note, gurgle, tune_for }

live muting = storage.slot("muted", false)
pub live is_muted = @muting.value

var audio: AudioContext? = none
var events_heard = 0

live poured_tenths = game.stall.in_hand().map(shell => shell.fill / 10)

pub fn toggle() {
  @muting.set(not @is_muted)
  wake()
}

// A browser allows sound to start only in answer to a click or a key.
pub fn wake() {
  if @is_muted or @audio is not none { return }
  if window.supports("AudioContext") { @audio = AudioContext() }
}

task play_events {
  restart on game.stall.diary.size

  for index in @events_heard..game.stall.diary.size {
    for note in tune_for(game.stall.diary[index].what, game.stall.round.length) { play(note) }
  }

  @events_heard = game.stall.diary.size
}

task play_pouring {
  restart on @poured_tenths

  if @poured_tenths is some(tenths) and tenths >= 2 { play(gurgle(tenths * 10)) }
}

fn play(note: Note) {
  if @is_muted { return }
  context = @audio else return
  start = context.current_time + note.delay
  tone = OscillatorNode(context, frequency: note.pitch, type: :triangle)
  envelope = GainNode(context)
  envelope.gain.set_value_at_time(0.001, start)
  envelope.gain.linear_ramp_to_value_at_time(note.volume, start + 0.01)
  envelope.gain.exponential_ramp_to_value_at_time(0.001, start + note.length)
  tone.connect(envelope)
  envelope.connect(context.destination)
  tone.start(start)
  tone.stop(start + note.length)
}
