import widgets/dialog
import ../commands
import ../controls
import ../game

pub view Pause() {
  // A key that's pressed in a dialog doesn't reach the page, so the shortcuts are heard here too.
  <dialog.Dialog
    class="pause"
    aria-label="Paused"
    on.close={game.resume()}
    on.keydown={
      controls.ignore_held_key(event)
      commands.key_down(event)
    }
  >
    <h2>"Chai break"</h2>
    <p>"Nobody chews and nothing goes soggy until you're back."</p>
    <div class="actions">
      <button class="primary" autofocus on.click={game.resume()}>"Carry on"</button>
      <button on.click={commands.run(:help)}>"How to play"</button>
      <button on.click={game.restart()}>"Start the evening again"</button>
      <button on.click={game.show_menu()}>"Give up for tonight"</button>
    </div>
  </dialog.Dialog>
}
