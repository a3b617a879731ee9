// The schedule.
import widgets/tabs
import ../../share/season { Rehearsal, Season }
import ../../share/values { Voice }
import ../../src/absences
import ../../src/account { Me }
import ../../src/rehearsals
import ../../src/roster
import ../../src/turnout
import ./rehearsal_forms { NewRehearsalDialog, RehearsalMenu }
import ./rehearsal_parts { DateTile, Program, RehearsalBadges }
import ./shell { Shell }
import ./wording

table Period | label: Str  | if_empty: Str {
  coming     | "Coming up" | "No rehearsals are planned."
  past       | "Past"      | "There haven't been any rehearsals yet."
}

view RehearsalsScreen(edit period: Period = :coming) at "/rehearsals" in Shell {
  live me = await Server.account.me()
  live season = await Server.rehearsals.current()
  live listed = match @period {
    :coming => @season.rehearsals.filter(it => it.date >= @season.today)
    :past => @season.rehearsals.filter(it => it.date < @season.today).reversed()
  }

  var is_adding = false

  <title>"Rehearsals"</title>
  <header>
    <hgroup><h1>"Rehearsals"</h1><p>"When we meet, and what we'll cover."</p></hgroup>
    if @me.allowed.has(:manage) {
      <a class="button" href="/rehearsals/programs">"Plan the programs"</a>
      <button class="primary" on.click={@is_adding = true}>"Add a rehearsal"</button>
    }
  </header>
  <div>
    <tabs.Tabs
      id="period"
      aria-label="Period"
      items={Period.all}
      selected={@period}
      on.select={@period = value}
    >
      view label(item) { {item.label} }
    </tabs.Tabs>
    <tabs.Panel id="period">
      if @listed.is_empty() { <p class="empty">{@period.if_empty}</p> }
      <ul class="list">
        for rehearsal in @listed {
          <RehearsalRow season={@season} rehearsal={rehearsal} me={@me}/>
        }
      </ul>
    </tabs.Panel>
  </div>
  if @is_adding {
    <NewRehearsalDialog season={@season} on.close={@is_adding = false}/>
  }
}

view RehearsalRow(season: Season, rehearsal: Rehearsal, me: Me) {
  <li class.canceled={rehearsal.is_canceled}>
    <DateTile date={rehearsal.date}/>
    <div class="grow">
      <div class="row">
        <strong>{wording.slot(rehearsal)}</strong><RehearsalBadges rehearsal={rehearsal}/>
      </div>
      <Program season={season} rehearsal={rehearsal}/>
      <small>{rehearsal.place}</small>
    </div>
    if me.sings { <OwnStanding singer_id={me.id} rehearsal={rehearsal}/> }
    if me.allowed.has(:see_everyone) and not rehearsal.is_canceled {
      <Turnout rehearsal={rehearsal} is_secretary={me.allowed.has(:manage)}/>
    }
    if me.allowed.has(:manage) { <RehearsalMenu season={season} rehearsal={rehearsal}/> }
  </li>
}

// The rows all make the same call, so they share one request.
view OwnStanding(singer_id: Str, rehearsal: Rehearsal) {
  live loaded = Server.absences.record(singer_id)

  record = @loaded else return

  if not record.singer.is_called(rehearsal) { return }
  if not record.singer.is_expected(rehearsal) {
    <span class="own badge primary">"You're excused"</span>
  } else if record.requested.waiting.has(rehearsal.id) {
    <span class="own badge warning">"You've asked to miss this"</span>
  } else if rehearsal.is_optional {
    <span class="own badge primary">"Your makeup"</span>
  }
}

// How many of each voice are expected, as a link to their names.
view Turnout(rehearsal: Rehearsal, is_secretary: Bool) {
  live loaded = Server.roster.roll()

  singers = @loaded else return
  excused = singers.count(it => it.is_called(rehearsal) and not it.is_expected(rehearsal))

  <a class="turnout" href="/rehearsals/{rehearsal.id}" data-tip="See who's expected">
    if excused > 0 { <span class="badge warning">"{excused} excused"</span> }
    if is_secretary { <AskedBadge rehearsal_id={rehearsal.id}/> }
    for voice in Voice.all {
      count = singers.count(it => it.voice_at(rehearsal) == voice and it.is_expected(rehearsal))
      <span class="part" class.muted={count == 0}>
        <abbr title={voice.section}>{voice.letter}</abbr><b>"{count}"</b>
      </span>
    }
  </a>
}

// Only a secretary may make this call.
view AskedBadge(rehearsal_id: Str) {
  live loaded = Server.turnout.asked_counts()

  counts = @loaded else return
  asked = counts.first_where(it => it.rehearsal_id == rehearsal_id) else return

  <span class="badge">"{asked.count} asked"</span>
}
