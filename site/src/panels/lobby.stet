// What the menu and the shop share, as the two screens that come before an evening.
import ../commands
import ../sound

pub view Lobby(children: view(), ...section) {<section ... class="lobby">children()</section>}

// The row of buttons that opens the stall. The children are any more that it has.
pub view Actions(on.open, children: view(), takes_focus: Bool = false) {
  fn open() {
    sound.wake()
    on.open()
  }

  <div class="actions">
    <button class="primary" autofocus={takes_focus} on.click={open()}>"Open the stall"</button>
    <button on.click={commands.run(:help)}>"How to play"</button>
    children()
  </div>
}
