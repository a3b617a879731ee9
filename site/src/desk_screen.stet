// The secretary's first screen, with everything that needs them.
import icons { Icon }
import ../../src/choir
import ../../src/desk { Case }
import ../../src/people
import ../../src/rehearsals
import ../../src/roster
import ./desk_sections { FirstSteps, SingerFinder, Spare, StillShort }
import ./people_screen { is_newcomer }
import ./rehearsal_parts { DateTile }
import ./shell { Shell }
import ./wording

view DeskScreen() at "/desk" in Shell {
  live cases = await Server.desk.cases()
  live spare = await Server.desk.spare()
  live season = await Server.rehearsals.current()
  live singers = await Server.roster.singers()
  live settings = await Server.choir.settings()
  live everyone = await Server.people.list()
  live newcomers = @everyone.count(is_newcomer)
  live is_set_up =
    not (@season.pieces.is_empty() or @season.rehearsals.is_empty() or @singers.is_empty())

  <title>"Absence desk"</title>
  <header>
    <hgroup>
      <h1>"Absence desk"</h1><p>"Who wants to miss what, and what it would cost them."</p>
    </hgroup>
    if @is_set_up { <SingerFinder singers={@singers}/> }
  </header>
  if @newcomers > 0 {
    <p class="alert primary">
      <a href="/people">
        "{@newcomers.with_noun("person is", "people are")} waiting to be let in."
      </a>
    </p>
  }
  if not @is_set_up {
    <FirstSteps settings={@settings} season={@season} singers={@singers}/>
  }
  <Requests cases={@cases}/>
  if @is_set_up {
    <div class="columns">
      <StillShort season={@season} singers={@singers}/>
      if not @spare.is_empty() {
        <Spare season={@season} singers={@singers} arrangements={@spare}/>
      }
    </div>
  }
}

view Requests(cases: [Case]) {
  <section>
    <h2>"Requests"</h2>
    if cases.is_empty() { <p class="empty">"No requests are waiting."</p> }
    <div class="choices">
      for case in cases key (case.absence.singer_id, case.rehearsal.id) { <CaseLink case={case}/> }
    </div>
  </section>
}

view CaseLink(case: Case) {
  live singer = case.outlook.singer

  <a class="choice request" href="/desk/{@singer.id}/{case.rehearsal.id}">
    <DateTile date={case.rehearsal.date}/>
    <span class="grow">
      <strong>{@singer.name}</strong>
      <span class="muted">" · {@singer.voice.label} · {wording.day(case.rehearsal.date)}"</span>
      <span class="excerpt">{case.absence.reason}</span>
    </span>
    <span class="row">
      if case.rehearsal.has_begun { <span class="badge warning">"Date has passed"</span> }
      if case.outlook.shortfalls.is_empty() {
        <span class="badge success">"Nothing falls short"</span>
      }
      for it in case.outlook.shortfalls key it.piece.id {
        <span class="badge danger">"{it.piece.title}: {it.count} of {it.piece.needed}"</span>
      }
    </span>
    <Icon name={icons.chevron_right} class="wide-only"/>
  </a>
}
