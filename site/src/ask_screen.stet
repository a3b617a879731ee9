// Asking to miss dates, with a preview of what they'd cost.
import router
import widgets/toasts
import ../../share/days { Days }
import ../../share/makeups
import ../../share/readiness { Singer }
import ../../share/season { Pick, Piece, Rehearsal, Season }
import ../../src/absences { Record }
import ../../src/account
import ../../src/rehearsals
import ./rehearsal_parts { Program, RehearsalChoice, Repairs }
import ./shell { Shell }
import ./stave { Legend, Standings }
import ./wording

view AskScreen(id: Text) at "/singers/{id}/ask" in Shell {
  live me = await Server.account.me()
  live season = await Server.rehearsals.current()
  live record = await Server.absences.record(id)
  live is_secretary = @me.allowed.has(:manage)
  live waiting = @record.requested.waiting
  live expected =
    @season.rehearsals.filter(it => @record.singer.is_expected(it) and not @waiting.has(it.id))
  live heading = if id == @me.id {
    "Ask to miss a date"
  } else {
    "Record an absence for {@record.singer.name}"
  }

  var picked: List<Pick> = []
  var offered: List<Pick> = []

  // A tick lapses when its box goes, or its rehearsal is moved to another day.
  live missed =
    @expected.filter(it => @picked.has(it.pick()) and (@is_secretary or not it.has_begun))
  live missed_ids = @missed.map(it => copy it.id)
  live suggested = suggested_for(@season, @record, @missed_ids, none)
  live offers = @suggested.map(it => it.pick()).filter(it => @offered.has(it))

  <title>{@heading}</title>
  <header>
    <h1>{@heading}</h1>
    <a class="button" href="/singers/{id}/away">"Away for a stretch of days?"</a>
  </header>
  <form
    class="halves"
    on.submit={
      // allow(unchecked-edit): The form only adds requests, and its boxes start empty.
      await Server.absences.ask(id, @missed.map(it => it.pick()), @offers, form)
      toasts.show("The request is on the secretary's desk.", kind: :success)
      if @is_secretary { router.push("/") } else { router.push("/singers/{id}") }
    }
  >
    <fieldset name="missed" class="choices">
      <legend>"Which dates?"</legend>
      if @expected.all(it => it.has_begun) {
        <p class="empty">"There are no rehearsals left to miss."</p>
      }
      <DateChoices
        season={@season}
        dates={@expected.filter(it => not it.has_begun)}
        picked={edit @picked}
      />
      if @is_secretary and @expected.any(it => it.has_begun) {
        <details>
          <summary>"Past rehearsals"</summary>
          <div class="choices">
            <DateChoices
              season={@season}
              dates={@expected.filter(it => it.has_begun).reversed()}
              picked={edit @picked}
            />
          </div>
        </details>
      }
    </fieldset>
    <Preview
      season={@season}
      record={@record}
      missed={@missed_ids}
      is_chosen={not @missed.is_empty()}
      prompt="Tick a date"
      suggested={@suggested}
      offered={edit @offered}
    />
  </form>
}

// The makeups for missing those rehearsals. None is in the `stretch` that's being asked for.
pub fn suggested_for(
  season: Season,
  record: Record,
  missed: [Text],
  stretch: Days?,
) -> List<Rehearsal> {
  absent = record.singer.missing(missed)
  asked = makeups.days_asked(season, absent, record.requested)
  makeups.suggestions(season, absent, asked, record.singer.cost_of_missing(season, missed))
    .filter(it => stretch?.has(it.date) != true)
}

// The rest of a form for asking. `prompt` takes the place of the cost until days have been chosen.
pub view Preview(
  season: Season,
  record: Record,
  missed: [Text],
  is_chosen: Bool,
  prompt: Str,
  suggested: [Rehearsal],
  edit offered: List<Pick>,
) {
  live short = record.singer.cost_of_missing(season, missed)

  <div class="card stack in-view">
    <h2>"What it would cost"</h2>
    if not is_chosen {
      <p class="muted">"{prompt} to see which pieces would fall short."</p>
    } else if @short.is_empty() {
      <p class="alert success">"No piece would fall short because of this."</p>
    } else {
      <p class="alert danger">"{wording.titles(@short)} would fall short."</p>
      <Standings season={season} singer={record.singer.missing(missed)} pieces={@short}/>
      <Legend/>
      <Offers season={season} suggested={suggested} short={@short} offered={edit @offered}/>
    }
    <IfAllGranted
      season={season}
      singer={record.singer}
      missed={missed}
      others={record.requested.waiting.filter(id => not missed.has(id))}
    />
    <div>
      <label>
        "Reason"
        <textarea name="reason" aria-label="Reason" required data-never-store=""></textarea>
        <small>"Only the singer and the secretary see this. The conductor never does."</small>
      </label>
    </div>
    <button class="primary">"Send the request"</button>
  </div>
}

view DateChoices(season: Season, dates: [Rehearsal], edit picked: List<Pick>) {
  for rehearsal in dates {
    <RehearsalChoice
      season={season}
      rehearsal={rehearsal}
      verb="Miss"
      choice={rehearsal.pick()}
      chosen={edit @picked}
    >
      <Program season={season} rehearsal={rehearsal}/>
    </RehearsalChoice>
  }
}

// Warns of what only falls short once the singer's other requests are granted too.
pub view IfAllGranted(season: Season, singer: Singer, missed: [Text], others: [Text]) {
  anyway = singer.cost_of_missing(season, missed)
  more = singer.missing(others).cost_of_missing(season, missed).filter(it => not anyway.has(it))

  if not more.is_empty() {
    <p class="alert warning">
      "If the other waiting requests are granted too, {wording.titles(more)} would fall short."
    </p>
  }
}

view Offers(season: Season, suggested: [Rehearsal], short: [Piece], edit offered: List<Pick>) {
  <fieldset class="choices">
    <legend>
      if suggested.is_empty() {
        "No optional rehearsal would make it up."
      } else {
        "These would help. Tick any that are possible."
      }
    </legend>
    for rehearsal in suggested {
      <RehearsalChoice
        season={season}
        rehearsal={rehearsal}
        verb="Can come on"
        choice={rehearsal.pick()}
        chosen={edit @offered}
      >
        <Repairs rehearsal={rehearsal} short={short}/>
      </RehearsalChoice>
    }
  </fieldset>
}
