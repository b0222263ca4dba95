// The parts that every form in a dialog has.
import widgets/dialog
import ../../src/rows/stamp { Reason }
import ./layout { TextField }

// A click outside does nothing, so that a slip of the mouse can't lose what was typed.
pub view FormDialog(title: Str, children: view(), on.close) {
  <dialog.AlertDialog class="roomy on-screen" aria-label={title} on.close={on.close()}>
    <h2>{title}</h2>
    children()
  </dialog.AlertDialog>
}

pub view FormButtons(accept: Str, on.close) {
  <footer>
    <button class="primary">{accept}</button>
    <button type="button" on.click={on.close()}>"Cancel"</button>
  </footer>
}

// Asks why something is being done, and closes once `on.accept` has saved it.
pub view ReasonDialog(title: Str, detail: Str, accept: Str, on.accept: Reason, on.close) {
  fn save(reason: Reason) {
    await on.accept(reason)
    await on.close()
  }

  <FormDialog title={title} on.close={on.close()}>
    <form on.submit={await save(form)}>
      <p class="muted">{detail}</p>
      <TextField label="Reason" name="reason" required autofocus/>
      <FormButtons accept={accept} on.close={on.close()}/>
    </form>
  </FormDialog>
}
