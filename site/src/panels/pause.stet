import widgets/dialog
import ../commands
import ../controls
import ../game
import ../presses
import ./button { Button }
import ./guard { Guard }

pub view Pause() {
  <Guard>
    // A key or a pointer that's pressed in a Dialog doesn't reach the page, so it's heard here.
    <dialog.Dialog
      class="pause"
      aria-label="Paused"
      on.close={game.resume()}
      on.pointerdown={presses.pointer_down(event)}
      on.keydown={
        controls.ignore_held_key(event)
        commands.key_down(event)
      }
    >
      <h2>"Chai break"</h2>
      <p>"Nobody chews and nothing goes soggy until you're back."</p>
      <div class="actions">
        <Button class="primary" autofocus on.press={game.resume()}>"Carry on"</Button>
        <Button on.press={commands.run(:help)}>"How to play"</Button>
        <Button on.press={game.restart()}>"Start the evening again"</Button>
        <Button on.press={game.show_menu()}>"Give up for tonight"</Button>
      </div>
    </dialog.Dialog>
  </Guard>
}
