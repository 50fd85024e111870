import widgets/dialog
import ../commands
import ../controls
import ../game
import ../presses
import ./guard { Guard }

pub view Pause() {
  <Guard>
    // A key or a pointer that's pressed in a Dialog doesn't reach the page, so it's heard here.
    <dialog.Dialog
      class="pause"
      aria-label="Paused"
      on.close={game.resume()}
      on.pointerdown={presses.pointer_down(event)}
      on.keydown={
        controls.ignore_held_key(event)
        commands.key_down(event)
      }
    >
      <h2>"Chai break"</h2>
      <p>"Nobody chews and nothing goes soggy until you're back."</p>
      <div class="actions">
        <button class="primary" autofocus on.click={game.resume()}>"Carry on"</button>
        <button on.click={commands.run(:help)}>"How to play"</button>
        <button on.click={game.restart()}>"Start the evening again"</button>
        <button on.click={game.show_menu()}>"Give up for tonight"</button>
      </div>
    </dialog.Dialog>
  </Guard>
}
