// A grid in which the secretary ticks the pieces for each rehearsal, and sees who that leaves
// short.
import fields
import extra/data_table
import ../../share/readiness { Singer }
import ../../share/season { Piece, Rehearsal, Season }
import ../../src/rehearsals { Slot }
import ../../src/account
import ../../src/roster
import ./shell { Shell }
import ./wording

data Row { id: Text, day: Text }
Row is fields.Fields

view ProgramsScreen(edit shows_past: Bool = false) at "/rehearsals/programs" in Shell {
  live me = await Server.account.me()
  live season = await Server.rehearsals.current()
  live singers = await Server.roster.singers()
  live listed = @season.rehearsals.filter(
    it => not it.is_canceled and (@shows_past or it.date >= @season.today)
  )
  live rows = @listed.map(it => Row { id: it.id, day: wording.when(@season, it) })
  live columns = columns_for(@season)
  live table = data_table.table(@rows, row => row.id, @columns, is_paged: false)

  <title>"Programs"</title>
  <header>
    <hgroup>
      <h1>"Programs"</h1><p>"Tick what each rehearsal covers. Every shortfall follows at once."</p>
    </hgroup>
    <label>
      <input type="checkbox" role="switch" checked={edit @shows_past}/>"Show past rehearsals"
    </label>
  </header>
  <div class="row" role="status">
    for piece in @season.pieces {
      <Verdict season={@season} singers={@singers} piece={piece}/>
    }
  </div>
  <data_table.Table
    table={@table}
    label="Programs"
    class="pin-first by-piece"
    cards={false}
    empty="No rehearsals are planned."
    style.max-height="70vh"
  >
    view cell(row, field) {
      rehearsal = @season.rehearsal(row.id) else return
      if @season.pieces.first_where(it => it.id == field) is some(piece) {
        <Tick
          season={@season}
          rehearsal={rehearsal}
          piece={piece}
          disabled={not @me.allowed.has(:manage)}
        />
      } else if field == "kind" {
        if rehearsal.is_optional { <span class="success">"Optional: "</span> }
        <span class="muted">{wording.sections(rehearsal.voices)}</span>
      } else {
        {row.day}
      }
    }
  </data_table.Table>
}

fn columns_for(season: Season) -> List<data_table.Column> {
  var columns = season.pieces.map(
    piece => data_table.column(piece.id, piece.title, width: 115, has_data: false)
  )
  width = if season.rehearsals.any(it => season.shares_day(it)) { 200 } else { 115 }
  columns.insert(0, data_table.column("day", "Rehearsal", sortable: false, width: width))
  columns.insert(1, data_table.column("kind", "For", width: 220, has_data: false))
  columns
}

view Verdict(season: Season, singers: [Singer], piece: Piece) {
  live short = singers.count(singer => singer.gap(season, piece) > 0)

  if @short == 0 {
    <span class="badge success titled">"{piece.title}: nobody short"</span>
  } else {
    <span class="badge danger titled">
      "{piece.title}: {@short.with_noun("singer", "singers")} short"
    </span>
  }
}

// The box shows the value that's being saved, and goes back if that's refused.
view Tick(season: Season, rehearsal: Rehearsal, piece: Piece, ...input) {
  live slot = Slot { rehearsal_id: rehearsal.id, piece_id: piece.id }
  live is_covered = Server.rehearsals.set_covered.pending_for(@slot)?.is_covered
    else rehearsal.program.has(piece.id)

  <input
    type="checkbox"
    aria-label="{piece.title} on {wording.when(season, rehearsal)}"
    checked={@is_covered}
    on.change={Server.rehearsals.set_covered(@slot, checked)}
    ...
  />
  if @is_covered and rehearsal.date > piece.concert_date {
    <span class="warning" data-tip="This is after its concert.">" Too late"</span>
  }
}
