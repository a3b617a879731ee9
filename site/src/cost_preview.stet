// What a request would cost, as the two forms for asking show it. A request's own screen has the
// same warning about the singer's other requests.
import ../../share/days { Days }
import ../../share/makeups
import ../../share/readiness { Singer }
import ../../share/season { Pick, Piece, Rehearsal, Season }
import ../../src/absences { Record }
import ./rehearsal_parts { RehearsalChoice, Repairs }
import ./stave { Legend, Standings }
import ./wording

// The makeups for missing those rehearsals. None is in the `stretch` that's being asked for.
pub fn suggested_for(
  season: Season,
  record: Record,
  missed: [Text],
  stretch: Days?,
) -> List<Rehearsal> {
  absent = record.singer.missing(missed)
  asked = makeups.days_asked(season, absent, record.requested)
  makeups.suggestions(season, absent, asked, record.singer.cost_of_missing(season, missed))
    .filter(it => stretch?.has(it.date) != true)
}

// The rest of a form for asking. `prompt` takes the place of the cost until days have been chosen.
pub view Preview(
  season: Season,
  record: Record,
  missed: [Text],
  is_chosen: Bool,
  prompt: Str,
  suggested: [Rehearsal],
  edit offered: List<Pick>,
) {
  live short = record.singer.cost_of_missing(season, missed)

  <div class="card stack in-view">
    <h2>"What it would cost"</h2>
    if not is_chosen {
      <p class="muted">"{prompt} to see which pieces would fall short."</p>
    } else if @short.is_empty() {
      <p class="alert success">"No piece would fall short because of this."</p>
    } else {
      <p class="alert danger">"{wording.titles(@short)} would fall short."</p>
      <Standings season={season} singer={record.singer.missing(missed)} pieces={@short}/>
      <Legend/>
      <Offers season={season} suggested={suggested} short={@short} offered={edit @offered}/>
    }
    <IfAllGranted
      season={season}
      singer={record.singer}
      missed={missed}
      others={record.requested.waiting.filter(id => not missed.has(id))}
    />
    <div>
      <label>
        "Reason"
        <textarea name="reason" aria-label="Reason" required data-never-store=""></textarea>
        <small>"Only the singer and the secretary see this. The conductor never does."</small>
      </label>
    </div>
    <button class="primary">"Send the request"</button>
  </div>
}

view Offers(season: Season, suggested: [Rehearsal], short: [Piece], edit offered: List<Pick>) {
  <fieldset class="choices">
    <legend>
      if suggested.is_empty() {
        "No optional rehearsal would make it up."
      } else {
        "These would help. Tick any that are possible."
      }
    </legend>
    for rehearsal in suggested {
      <RehearsalChoice
        season={season}
        rehearsal={rehearsal}
        verb="Can come on"
        choice={rehearsal.pick()}
        chosen={edit @offered}
      >
        <Repairs rehearsal={rehearsal} short={short}/>
      </RehearsalChoice>
    }
  </fieldset>
}

// Warns of what only falls short once the singer's other requests are granted too.
pub view IfAllGranted(season: Season, singer: Singer, missed: [Text], others: [Text]) {
  anyway = singer.cost_of_missing(season, missed)
  more = singer.missing(others).cost_of_missing(season, missed).filter(it => not anyway.has(it))

  if not more.is_empty() {
    <p class="alert warning">
      "If the other waiting requests are granted too, {wording.titles(more)} would fall short."
    </p>
  }
}
