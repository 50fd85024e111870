import widgets/dialog
import ../commands
import ../game
import ../presses
import ./button { Button }
import ./guard { Guard }

pub view Pause() {
  <Guard>
    // The Guard has to know when a press began, but a Dialog keeps pointerdown from the page. A
    // question's AlertDialog lets it through. The help doesn't pass it on, so that a press which
    // began there chooses nothing behind it.
    <dialog.Dialog
      class="pause"
      aria-label="Paused"
      on.close={game.resume()}
      on.pointerdown={presses.pointer_down(event)}
      on.keydown={commands.key_down_in_dialog(event)}
    >
      <h2>"Chai break"</h2>
      <p>"Nobody chews and nothing goes soggy until you're back."</p>
      <div class="actions">
        <Button class="primary" autofocus on.press={game.resume()}>"Carry on"</Button>
        <Button on.press={commands.run(:help)}>"How to play"</Button>
        <Button on.press={game.restart()}>"Start the evening again"</Button>
        <Button on.press={game.show_menu()}>"Give up for tonight"</Button>
      </div>
    </dialog.Dialog>
  </Guard>
}
