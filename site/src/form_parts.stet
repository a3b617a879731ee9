// What the forms in dialogs share.
import widgets/dialog

pub view FormDialog(heading: Str, on.close, children: view()) {
  <dialog.AlertDialog class="form-dialog" aria-label={heading} on.close={on.close()}>
    <h2>{heading}</h2>
    children()
  </dialog.AlertDialog>
}

pub view FormButtons(verb: Str = "Save", on.cancel) {
  <footer>
    <button type="button" on.click={on.cancel()}>"Cancel"</button>
    <button class="primary">{verb}</button>
  </footer>
}
