// The browser's audio. It's behind a port, so that a test can listen in its place.
import browser
import ./tunes { Note }

pub port Speaker {
  wake()
  start(note: Note)
}

var audio: AudioContext? = none

// Audio that was made at a press which the browser didn't count stays suspended until it's asked.
action resume() {
  overlap if running

  if @audio is some(context) and context.state == :suspended { await context.resume() }
}

pub data WebAudio {}

pub WebAudio is Speaker {
  fn wake(self) {
    if speaker.audio is none and window.supports("AudioContext") { speaker.audio = AudioContext() }
    resume()
  }

  fn start(self, note: Note) {
    context = speaker.audio else return
    start = context.current_time
    tone = OscillatorNode(context, frequency: note.pitch, type: :triangle)
    envelope = GainNode(context)
    envelope.gain.set_value_at_time(0.001, start)
    envelope.gain.linear_ramp_to_value_at_time(note.volume, start + 0.01)
    envelope.gain.exponential_ramp_to_value_at_time(0.001, start + note.length)
    tone.connect(envelope)
    envelope.connect(context.destination)
    tone.start(start)
    tone.stop(start + note.length)
  }
}
