// Everything that a key can do, apart from filling a shell.
import widgets/shortcuts { Command }
import ./game
import ./sound

pub type Action = pause | mute | help

pub const all = [
  Command { id: Action.pause, label: "Pause, or carry on", keys: "p" },
  Command { id: Action.mute, label: "Turn the sound off or on", keys: "m" },
  Command { id: Action.help, label: "How to play", keys: "?" },
]

pub var shows_help = false
var listener = shortcuts.Listener()

// Play never runs behind the help.
tested claim not (@shows_help and game.phase == :playing)

pub fn key_down(event: KeyEvent) {
  if event.repeat { return }
  chosen = @listener.press(event, all) else return
  if chosen == :mute or not @shows_help { run(chosen) }
}

// A key that's pressed in a dialog doesn't reach the page, so each dialog sends it here. One that
// was holding a shell as the dialog opened mustn't go on to press its button.
pub fn key_down_in_dialog(event: KeyEvent) {
  if event.repeat and event.key is " " | "Enter" { event.prevent_default() }
  key_down(event)
}

pub fn run(chosen: Action) {
  match chosen {
    :pause => if game.phase == :paused { game.resume() } else { game.pause() }
    :mute => sound.toggle()
    :help => {
      game.pause()
      @shows_help = true
    }
  }
}

pub fn close_help() { @shows_help = false }
