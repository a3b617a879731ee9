// Asking to miss dates, with a preview of what they'd cost.
import router
import widgets/toasts
import ../../share/season { Pick, Rehearsal, Season }
import ../../src/absences
import ../../src/account
import ../../src/rehearsals
import ./cost_preview { Preview, suggested_for }
import ./rehearsal_parts { Program, RehearsalChoice }
import ./shell { Shell }

view AskScreen(id: Text) at "/singers/{id}/ask" in Shell {
  live me = await Server.account.me()
  live season = await Server.rehearsals.current()
  live record = await Server.absences.record(id)
  live is_secretary = @me.allowed.has(:manage)
  live waiting = @record.requested.waiting
  live expected =
    @season.rehearsals.filter(it => @record.singer.is_expected(it) and not @waiting.has(it.id))
  live heading = if id == @me.id {
    "Ask to miss a date"
  } else {
    "Record an absence for {@record.singer.name}"
  }

  var picked: List<Pick> = []
  var offered: List<Pick> = []

  // A tick lapses when its box goes, or its rehearsal is moved to another day.
  live missed =
    @expected.filter(it => @picked.has(it.pick()) and (@is_secretary or not it.has_begun))
  live missed_ids = @missed.map(it => copy it.id)
  live suggested = suggested_for(@season, @record, @missed_ids, none)
  live offers = @suggested.map(it => it.pick()).filter(it => @offered.has(it))

  <title>{@heading}</title>
  <header>
    <h1>{@heading}</h1>
    <a class="button" href="/singers/{id}/away">"Away for a stretch of days?"</a>
  </header>
  <form
    class="halves"
    on.submit={
      // allow(unchecked-edit): The form only adds requests, and its boxes start empty.
      await Server.absences.ask(id, @missed.map(it => it.pick()), @offers, form)
      toasts.show("The request is on the secretary's desk.", kind: :success)
      if @is_secretary { router.push("/") } else { router.push("/singers/{id}") }
    }
  >
    <fieldset name="missed" class="choices">
      <legend>"Which dates?"</legend>
      if @expected.all(it => it.has_begun) {
        <p class="empty">"There are no rehearsals left to miss."</p>
      }
      <DateChoices
        season={@season}
        dates={@expected.filter(it => not it.has_begun)}
        picked={edit @picked}
      />
      if @is_secretary and @expected.any(it => it.has_begun) {
        <details>
          <summary>"Past rehearsals"</summary>
          <div class="choices">
            <DateChoices
              season={@season}
              dates={@expected.filter(it => it.has_begun).reversed()}
              picked={edit @picked}
            />
          </div>
        </details>
      }
    </fieldset>
    <Preview
      season={@season}
      record={@record}
      missed={@missed_ids}
      is_chosen={not @missed.is_empty()}
      prompt="Tick a date"
      suggested={@suggested}
      offered={edit @offered}
    />
  </form>
}

view DateChoices(season: Season, dates: [Rehearsal], edit picked: List<Pick>) {
  for rehearsal in dates {
    <RehearsalChoice
      season={season}
      rehearsal={rehearsal}
      verb="Miss"
      choice={rehearsal.pick()}
      chosen={edit @picked}
    >
      <Program season={season} rehearsal={rehearsal}/>
    </RehearsalChoice>
  }
}
