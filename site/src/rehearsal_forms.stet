// How the secretary adds, edits, cancels and deletes a rehearsal.
import calls
import editing { Draft }
import icons { Icon }
import widgets/dialog
import widgets/menus
import ../../share/season { Rehearsal, RehearsalDetails, Season }
import ../../src/rehearsals
import ./form_parts { FormButtons, FormDialog, VoiceBoxes }
import ./layout { Field }
import ./wording

pub view NewRehearsalDialog(season: Season, on.close) {
  var draft = Draft<RehearsalDetails>.blank().preset((edit new) => follow_last(edit new, season))

  <FormDialog heading="New rehearsal" on.close={on.close()}>
    <form
      edits={edit @draft}
      key={1}
      on.submit={
        await Server.rehearsals.add(form)
        on.close()
      }
    >
      <RehearsalFields season={season} details={edit @draft}/>
      <Field label="For how many weeks running?" name="weeks" type="number" value="1" required/>
      <FormButtons on.cancel={on.close()}/>
    </form>
  </FormDialog>
}

// Most choirs meet at the same time and place each week.
fn follow_last(edit new: Draft<RehearsalDetails>, season: Season) {
  last = season.rehearsals.last_where(it => not it.is_optional) else return
  if last.date.plus_days(7) is some(date) and date >= season.today { new.date.set(date) }
  new.starts.set(last.starts)
  new.ends.set(last.ends)
  new.place.set(last.place)
}

view EditRehearsalDialog(season: Season, rehearsal: Rehearsal, on.close) {
  var draft = Draft.of(rehearsal.details())

  <FormDialog heading="Edit the rehearsal" on.close={on.close()}>
    <form
      edits={edit @draft}
      key={rehearsal.id}
      on.submit={
        await Server.rehearsals.update(rehearsal.id, form)
        on.close()
      }
    >
      <RehearsalFields season={season} details={edit @draft}/>
      <FormButtons on.cancel={on.close()}/>
    </form>
  </FormDialog>
}

view RehearsalFields(season: Season, edit details: Draft<RehearsalDetails>) {
  <div class="columns short-fields">
    <Field label="Date" type="date" value={edit @details.date} required/>
    <Field label="Starts" type="time" value={edit @details.starts} required/>
    <Field label="Ends" type="time" value={edit @details.ends} required/>
  </div>
  <Field label="Place" value={edit @details.place}/>
  <VoiceBoxes legend="Who it's for" voices={edit @details.voices}/>
  <label>
    <input type="checkbox" role="switch" checked={edit @details.is_optional}/>
    "Optional, for making up absences"
  </label>
  <fieldset name="program">
    <legend>"Program"</legend>
    <div class="row boxes">
      if season.pieces.is_empty() { <p class="muted">"There are no pieces to choose yet."</p> }
      for piece in season.pieces {
        <label>
          <input type="checkbox" value={piece.id} checked={edit @details.program}/>{piece.title}
        </label>
      }
    </div>
  </fieldset>
}

pub view RehearsalMenu(season: Season, rehearsal: Rehearsal) {
  live decision = calls.deciding_on(rehearsal)
  live day = wording.when(season, rehearsal)
  var is_editing = false

  action delete() {
    skip if running

    if await dialog.confirm(
      "Delete the rehearsal on {@day}?",
      accept: "Delete it",
      is_destructive: true,
    ) {
      await Server.rehearsals.delete(@decision.seen)
    }
  }

  <menus.Menu class="ghost icon end" aria-label="Options for {@day}">
    view label() { <Icon name={icons.ellipsis}/> }
    <menus.MenuItem on.click={@is_editing = true}>"Edit"</menus.MenuItem>
    <menus.MenuItem
      on.click={await Server.rehearsals.set_canceled(@decision.seen, not rehearsal.is_canceled)}
    >
      if rehearsal.is_canceled { "Put it back on" } else { "Cancel it" }
    </menus.MenuItem>
    <menus.MenuItem on.click={delete()}>"Delete"</menus.MenuItem>
  </menus.Menu>
  if @is_editing {
    <EditRehearsalDialog season={season} rehearsal={rehearsal} on.close={@is_editing = false}/>
  }
}
