// One singer's season, as they and the secretary see it.
import locale
import ../../share/readiness { Singer }
import ../../share/season { Season }
import ../../src/absences
import ../../src/account
import ../../src/rehearsals
import ../../src/remedies
import ./absence_list { AbsenceList }
import ./arrangements { ArrangementList, RepairForm, WaysToCatchUp }
import ./shell { Shell }
import ./stave { Legend, Standings }
import ./wording

view SingerScreen(id: Text) at "/singers/{id}" in Shell {
  live me = await Server.account.me()
  live season = await Server.rehearsals.current()
  live record = await Server.absences.record(id)
  live outlook = await Server.remedies.outlook(id)
  live is_secretary = @me.allowed.has(:manage)
  live singer = @record.singer

  <title>{@singer.name}</title>
  <header>
    <hgroup>
      <h1>
        if id == @me.id { "Your season" } else { {@singer.name} }
      </h1>
      <p>{@singer.voice.label}</p>
    </hgroup>
    <a class="button" href="/singers/{id}/away">
      if id == @me.id { "Ask for time away" } else { "Record time away" }
    </a>
    <a class="button primary" href="/singers/{id}/ask">
      if id == @me.id { "Ask to miss a date" } else { "Record an absence" }
    </a>
  </header>
  <Summary season={@season} singer={@singer}/>
  <Pieces season={@season} singer={@singer}/>
  if not @is_secretary {
    <WaysToCatchUp season={@season} outlook={@outlook}/>
  } else if not @outlook.shortfalls.is_empty() {
    <RepairForm season={@season} outlook={@outlook}/>
  }
  <div class="columns">
    <AbsenceList season={@season} record={@record} is_secretary={@is_secretary}/>
    <ArrangementList season={@season} record={@record} may_release={@is_secretary}/>
  </div>
}

view Summary(season: Season, singer: Singer) {
  live sung = season.pieces.filter(piece => singer.sings(piece))
  live short = singer.short_pieces(season)

  <dl class="stats">
    <div>
      <dt>"Next expected"</dt>
      if season.rehearsals.first_where(it => not it.has_begun and singer.is_expected(it))
          is some(next) {
        <dd>{wording.day(next.date)}</dd>
        <dd>{wording.hours(next)}</dd>
      } else {
        <dd>"No date yet"</dd>
      }
    </div>
    if @sung.first() is some(first) {
      <div>
        <dt>"Pieces on track"</dt>
        <dd>"{@sung.size - @short.size} of {@sung.size}"</dd>
        if not @short.is_empty() { <dd class="danger">"Short of {wording.titles(@short)}"</dd> }
      </div>
      <div>
        <dt>{first.concert}</dt>
        <dd>{wording.day(first.concert_date)}</dd>
        <dd>{locale.relative_date(first.concert_date, season.today)}</dd>
      </div>
    }
  </dl>
}

view Pieces(season: Season, singer: Singer) {
  live pieces = season.pieces.filter(piece => piece.voices.has(singer.voice))

  <section>
    <hgroup><h2>"Pieces"</h2><p>"Rehearsals by the concert, out of the number needed."</p></hgroup>
    if @pieces.is_empty() {
      <p class="empty">
        "No pieces have been listed for the {singer.voice.section.lower_ascii()} yet."
      </p>
    } else {
      <Standings season={season} singer={singer} pieces={@pieces}/>
      <Legend/>
    }
  </section>
}
