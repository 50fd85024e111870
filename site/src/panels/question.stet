// A question before a step that can't be undone.
import widgets/dialog
import ../commands
import ./button { Button }
import ./guard { Guard }

// This isn't `dialog.confirm`, whose dialog wouldn't pass on the shortcuts. It gives way to the
// help, and comes back with a new first second.
pub view Question(title: Str, no: Str, yes: Str, children: view(), on.answer: Bool) {
  if not commands.shows_help {
    <Guard>
      <dialog.AlertDialog
        class="question"
        aria-label={title}
        on.close={on.answer(false)}
        on.keydown={commands.key_down_in_dialog(event)}
      >
        <h2>{title}</h2>
        <p>children()</p>
        <div class="buttons">
          <Button class="primary" autofocus on.press={on.answer(false)}>{no}</Button>
          <Button on.press={on.answer(true)}>{yes}</Button>
        </div>
      </dialog.AlertDialog>
    </Guard>
  }
}
