// Who is expected at one rehearsal, for the conductor and the secretary.
import locale
import unicode
import ../../share/readiness { Singer }
import ../../share/season { Piece, Rehearsal }
import ../../share/values { Voice }
import ../../src/account
import ../../src/rehearsals
import ../../src/roster
import ../../src/turnout
import ./rehearsal_parts { Program, RehearsalBadges }
import ./shell { Shell }
import ./wording

view AttendanceScreen(id: Text) at "/rehearsals/{id}" in Shell {
  live me = await Server.account.me()
  live season = await Server.rehearsals.current()
  live singers = await Server.roster.roll()

  <title>"Who's expected"</title>
  if @season.rehearsal(id) is some(rehearsal) {
    <header>
      <hgroup>
        <h1>{locale.date(rehearsal.date, :full)}</h1>
        <p>
          {wording.hours(rehearsal)} if not rehearsal.place.is_blank() { " · {rehearsal.place}" }
        </p>
      </hgroup>
      <RehearsalBadges rehearsal={rehearsal}/>
    </header>
    <Program season={@season} rehearsal={rehearsal}/>
    <div class="columns sections">
      for voice in Voice.all if rehearsal.voices.has(voice) {
        <Section
          voice={voice}
          called={@singers.filter(
            it => it.voice_at(rehearsal) == voice and it.is_called(rehearsal)
          )}
          rehearsal={rehearsal}
          program={@season.program_of(rehearsal)}
          is_secretary={@me.allowed.has(:manage)}
        />
      }
    </div>
  } else {
    <p class="empty">"That rehearsal isn't on the schedule."</p>
  }
}

view Section(
  voice: Voice,
  called: [Singer],
  rehearsal: Rehearsal,
  program: [Piece],
  is_secretary: Bool,
) {
  <article class="card">
    <hgroup>
      <h2>{voice.section}</h2><p>"{called.count(it => it.is_expected(rehearsal))} expected"</p>
    </hgroup>
    <ul class="list">
      for singer in called.sorted_by(it => unicode.name_key(it.name)) {
        dropped = program.filter(piece => singer.sit_outs.has(piece.id))
        <li>
          <div>
            {singer.name}
            if not dropped.is_empty() { <small>"Sits out {wording.titles(dropped)}"</small> }
          </div>
          if not singer.is_expected(rehearsal) {
            <span class="badge warning">"Excused"</span>
          } else if is_secretary {
            <AskedMark singer_id={singer.id} rehearsal_id={rehearsal.id}/>
          }
        </li>
      }
    </ul>
  </article>
}

// Only a secretary may make this call. The rows share one request.
view AskedMark(singer_id: Str, rehearsal_id: Str) {
  live loaded = Server.turnout.who_asked(rehearsal_id)

  if @loaded is some(ids) and ids.has(singer_id) { <span class="badge">"Asked"</span> }
}
