// Where the secretary ticks makeups, and pieces to sit out.
import ../../share/days { Days }
import ../../share/makeups
import ../../share/makeups { Remedy }
import ../../share/season { Piece, Season }
import ../../src/remedies { Outlook }
import ./form_parts { ignore_enter, set_chosen }
import ./rehearsal_parts { Program, RehearsalChoice, Repairs }
import ./wording

pub fn short_in(outlook: Outlook) -> List<Piece> { outlook.shortfalls.map(it => copy it.piece) }

// Leaves out a tick whose box has gone, as when someone else has canceled that rehearsal.
pub fn still_offered(ticked: Remedy, outlook: Outlook) -> Remedy {
  offered = outlook.suggestions + outlook.unsuggested
  Remedy {
    makeups: ticked.makeups.filter(id => offered.any(it => it.id == id)),
    sit_outs: ticked.sit_outs.filter(id => outlook.shortfalls.any(it => it.piece.id == id)),
  }
}

// `offers` has the ids of the rehearsals that the singer said they could come to. `closed` is the
// stretch that's being answered, in which no makeup can be booked.
pub view RemedyPicker(
  season: Season,
  outlook: Outlook,
  offers: [Text],
  edit ticked: Remedy,
  closed: Days? = none,
) {
  live short = short_in(outlook)
  live best = makeups.best_fit(season, outlook.singer, outlook.suggestions, @short)
  live helped = Remedy { makeups: @best }.applied_to(outlook.singer)
  live beyond_repair = @short.filter(piece => @helped.gap(season, piece) > 0)

  <fieldset class="choices">
    if not @short.is_empty() {
      <legend>"Attach a makeup"</legend>
      if not @beyond_repair.is_empty() {
        <p class="muted">
          "There aren't enough optional rehearsals to fully make up {wording.titles(@beyond_repair)}."
        </p>
      }
    }
    for rehearsal in outlook.suggestions {
      <RehearsalChoice
        season={season}
        rehearsal={rehearsal}
        verb="Makeup on"
        choice={rehearsal.id}
        chosen={edit @ticked.makeups}
      >
        <Repairs rehearsal={rehearsal} short={@short}/>
        <span class="row">
          if @best.has(rehearsal.id) { <span class="badge success">"Best fit"</span> }
          if offers.has(rehearsal.id) { <span class="badge">"Says they can come"</span> }
        </span>
      </RehearsalChoice>
    }
    if not outlook.unsuggested.is_empty() {
      <details>
        <summary>
          if @short.is_empty() { "Attach a makeup anyway" } else { "Other optional rehearsals" }
        </summary>
        <div class="choices">
          for rehearsal in outlook.unsuggested {
            <RehearsalChoice
              season={season}
              rehearsal={rehearsal}
              verb="Makeup on"
              choice={rehearsal.id}
              chosen={edit @ticked.makeups}
              disabled={
                closed?.has(rehearsal.date) == true and not @ticked.makeups.has(rehearsal.id)
              }
            >
              <Program season={season} rehearsal={rehearsal}/>
              if outlook.days_asked.has(rehearsal.date) {
                <span class="badge warning">"Asked to be away"</span>
              } else if makeups.is_away_that_day(season, outlook.singer, rehearsal) {
                <span class="badge warning">"Away that day"</span>
              }
            </RehearsalChoice>
          }
        </div>
      </details>
    }
  </fieldset>
  if not @short.is_empty() {
    <SitOutBoxes short={@short} chosen={edit @ticked.sit_outs}/>
  }
}

view SitOutBoxes(short: [Piece], edit chosen: List<Text>) {
  <fieldset>
    <legend>"Or have them sit out"</legend>
    <div class="row">
      for piece in short {
        <label class="choice">
          <input
            type="checkbox"
            aria-label="Sit out {piece.title}"
            checked={@chosen.has(piece.id)}
            on.change={set_chosen(edit @chosen, piece.id, checked)}
            on.keydown={ignore_enter(event)}
          />
          {piece.title}
        </label>
      }
    </div>
  </fieldset>
}
