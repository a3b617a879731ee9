// The secretary's first screen, with everything that needs them.
import icons { Icon }
import extra/data_table/pagination
import ../../share/season { Season }
import ../../src/choir
import ../../src/desk { Page, Request }
import ../../src/people
import ../../src/rehearsals
import ../../src/roster
import ./desk_sections { FirstSteps, SingerFinder, Spare, StillShort }
import ./people_screen { is_newcomer }
import ./rehearsal_parts { DateTile }
import ./shell { Shell }
import ./wording

view DeskScreen(edit page: Int = 1) at "/desk" in Shell {
  live listed = await Server.desk.page(@page)
  live spare = await Server.desk.spare()
  live season = await Server.rehearsals.current()
  live singers = await Server.roster.singers()
  live settings = await Server.choir.settings()
  live everyone = await Server.people.list()
  live newcomers = @everyone.count(is_newcomer)
  live is_set_up =
    not (@season.pieces.is_empty() or @season.rehearsals.is_empty() or @singers.is_empty())

  <title>"Absence desk"</title>
  <header>
    <hgroup>
      <h1>"Absence desk"</h1><p>"Who wants to miss what, and what it would cost them."</p>
    </hgroup>
    if @is_set_up { <SingerFinder singers={@singers}/> }
  </header>
  if @newcomers > 0 {
    <p class="alert primary">
      <a href="/people">
        "{@newcomers.with_noun("person is", "people are")} waiting to be let in."
      </a>
    </p>
  }
  if not @is_set_up {
    <FirstSteps settings={@settings} season={@season} singers={@singers}/>
  }
  <Requests page={@listed} season={@season} on.turn={@page = value}/>
  if @is_set_up {
    <div class="columns">
      <StillShort season={@season} singers={@singers}/>
      if not @spare.is_empty() {
        <Spare season={@season} singers={@singers} arrangements={@spare}/>
      }
    </div>
  }
}

view Requests(page: Page, season: Season, on.turn: Int) {
  <section>
    <h2>"Requests"</h2>
    if page.requests.is_empty() { <p class="empty">"No requests are waiting."</p> }
    if page.page_count > 1 {
      <pagination.Pagination
        page={page.number}
        page_count={page.page_count}
        label="Pages of requests"
        on.change={on.turn(value)}
      />
    }
    <div class="choices">
      for it in page.requests key (it.absence.singer_id, it.absence.id) {
        <RequestLink request={it} page={page.number} season={season}/>
      }
    </div>
  </section>
}

view RequestLink(request: Request, page: Int, season: Season) {
  live days = wording.days_of(season, request.absence) else wording.day(request.date)
  live when: Text = if request.absence.stretch is none { @days } else { "Time away, {@days}" }

  <a
    class="choice request"
    href="/desk/{request.absence.singer_id}/{request.absence.id}?page={page}"
  >
    <DateTile date={request.date}/>
    <span class="grow">
      <strong>{request.name}</strong>
      <span class="muted">" · {request.voice.label} · {@when}"</span>
      <span class="excerpt">{request.absence.reason}</span>
    </span>
    <span class="row">
      if request.has_begun {
        <span class="badge warning">
          if request.absence.stretch is none { "Date has passed" } else { "Has begun" }
        </span>
      }
      if request.shortfalls.is_empty() {
        <span class="badge success">"Nothing falls short"</span>
      }
      for it in request.shortfalls key it.piece.id {
        <span class="badge danger titled">"{it.piece.title}: {it.count} of {it.piece.needed}"</span>
      }
    </span>
    <Icon name={icons.chevron_right} class="wide-only"/>
  </a>
}
