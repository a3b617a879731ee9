// What the forms in dialogs share.
import editing { Draft }
import widgets/dialog
import ../../share/values { Voice, Voices }

pub view FormDialog(heading: Str, on.close, children: view()) {
  <dialog.AlertDialog class="form-dialog" aria-label={heading} on.close={on.close()}>
    <h2>{heading}</h2>
    children()
  </dialog.AlertDialog>
}

pub view FormButtons(verb: Str = "Save", on.cancel) {
  <footer>
    <button type="button" on.click={on.cancel()}>"Cancel"</button>
    <button class="primary">{verb}</button>
  </footer>
}

pub view VoiceBoxes(legend: Str, edit voices: Draft<Voices>) {
  <fieldset name="voices">
    <legend>{legend}</legend>
    <div class="row boxes">
      for voice in Voice.all {
        <label>
          <input type="checkbox" value={voice.name} checked={edit @voices}/>{voice.section}
        </label>
      }
    </div>
  </fieldset>
}

pub fn set_chosen<T: Equal + Copy + Owned>(edit chosen: List<T>, choice: T, is_chosen: Bool) {
  chosen.retain(other => other != choice)
  if is_chosen { chosen.push(choice) }
}

// On a tick box, a browser takes Enter to mean the form's first button. `on.keydown.enter` would
// let that through while Shift is held.
pub fn ignore_enter(event: KeyEvent) {
  if event.key == "Enter" { event.prevent_default() }
}
