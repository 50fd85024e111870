// A question before a step that can't be undone.
import widgets/dialog
import ../commands
import ../controls
import ./button { Button }
import ./guard { Guard }

// This isn't `dialog.confirm`, whose dialog wouldn't pass on the shortcuts.
pub view Question(title: Str, no: Str, yes: Str, children: view(), on.answer: Bool) {
  <Guard>
    <dialog.AlertDialog
      class="question"
      aria-label={title}
      on.close={on.answer(false)}
      on.keydown={
        controls.ignore_held_key(event)
        commands.key_down(event)
      }
    >
      <h2>{title}</h2>
      <p>children()</p>
      <div class="buttons">
        <Button class="primary" autofocus on.press={on.answer(false)}>{no}</Button>
        <Button on.press={on.answer(true)}>{yes}</Button>
      </div>
    </dialog.AlertDialog>
  </Guard>
}
