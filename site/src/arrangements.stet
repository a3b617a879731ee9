// A singer's makeups and sit-outs, and the form that adds more.
import calls
import icons { Icon }
import locale
import widgets/dialog
import widgets/toasts
import ../../share/makeups
import ../../share/makeups { Remedy }
import ../../share/readiness { Singer }
import ../../share/season { Rehearsal, Season }
import ../../src/absences { Record }
import ../../src/remedies { Arrangement, Outlook }
import ./remedy_picker { RemedyPicker, short_in, still_offered }
import ./wording

// `children` is a line of detail.
pub view ArrangementRow(
  season: Season,
  singer: Singer,
  arrangement: Arrangement,
  may_release: Bool,
  children: view(),
) {
  live decision = calls.deciding_on(arrangement)
  live title = title_of(season, singer, arrangement) else ""

  action release() {
    skip if running

    detail = "The singer may be short without it."
    if arrangement.is_spare
        or await dialog.confirm("Release “{@title}”?", detail: detail, accept: "Release it") {
      await Server.remedies.release(@decision.seen)
    }
  }

  <li>
    <Icon
      name={if arrangement.subject is :makeup(_) { icons.calendar_plus } else { icons.mic_off }}
    />
    <div class="grow"><strong>{@title}</strong><small>children()</small></div>
    if may_release {
      <button class="ghost small" aria-label="Release {@title}" on.click={release()}>
        "Release"
      </button>
    }
  </li>
}

fn title_of(season: Season, singer: Singer, arrangement: Arrangement) -> Text? {
  match arrangement.subject {
    :makeup(id) => {
      rehearsal = try season.rehearsal(id)
      "{makeup_label(singer, rehearsal)} on {wording.when(season, rehearsal)}"
    }
    :sit_out(id) => "Sitting out {(try season.pieces.first_where(it => it.id == id)).title}"
  }
}

// A makeup stays listed until it's released, even if the singer is no longer expected there.
fn makeup_label(singer: Singer, rehearsal: Rehearsal) -> Str {
  if singer.is_expected(rehearsal) { return "Makeup" }
  if rehearsal.is_canceled { return "Canceled makeup" }
  voice = singer.voice_at(rehearsal) else return "Uncounted makeup"
  if rehearsal.voices.has(voice) { "Excused from makeup" } else { "Makeup for other voices" }
}

pub view ArrangementList(season: Season, record: Record, may_release: Bool) {
  <section id="arrangements">
    <h2>"Makeups and sit-outs"</h2>
    if record.arrangements.is_empty() { <p class="muted">"None so far."</p> }
    <ul class="list">
      for it in record.arrangements key it.subject {
        <ArrangementRow
          season={season}
          singer={record.singer}
          arrangement={it}
          may_release={may_release}
        >
          if it.for_absence is some(id) and season.rehearsal(id) is some(missed) {
            "For missing {wording.when(season, missed)}"
          } else if record.absences.first_where(one => one.id == it.for_absence)?.stretch
              is some(days) {
            "For time away, {wording.stretch(days, season.today)}"
          } else {
            "To repair a shortfall"
          }
          // A singer is expected until it's released, so only the secretary is told.
          if it.is_spare and may_release { " · not needed to stay on track" }
        </ArrangementRow>
      }
    </ul>
  </section>
}

pub view RepairForm(season: Season, outlook: Outlook) {
  live decision = calls.deciding_on(outlook)
  var ticked = Remedy {}
  live remedy = still_offered(@ticked, outlook)
  live helped = @remedy.applied_to(outlook.singer)
  live still_short = short_in(outlook).filter(piece => @helped.gap(season, piece) > 0)

  <form
    class="card repair"
    on.submit={
      await Server.remedies.arrange(@decision.seen, @remedy)
      @ticked = Remedy {}
      toasts.show("Arranged", kind: :success)
    }
  >
    <h2>"Repair the gap"</h2>
    <RemedyPicker season={season} outlook={outlook} offers={[]} ticked={edit @ticked}/>
    <div class="row">
      <button>"Arrange it"</button>
      <p class="muted" role="status">
        if @still_short.is_empty() {
          "That repairs everything."
        } else {
          "Still short of {wording.titles(@still_short)}."
        }
      </p>
    </div>
  </form>
}

// What a singer sees in place of that form.
pub view WaysToCatchUp(season: Season, outlook: Outlook) {
  live best = makeups.best_fit(season, outlook.singer, outlook.suggestions, short_in(outlook))
  live days = outlook.suggestions.filter(it => @best.has(it.id)).map(it => wording.when(season, it))

  if not @days.is_empty() {
    <p class="alert primary">
      "To catch up, ask the secretary for a makeup on {locale.list(@days)}."
    </p>
  }
}
