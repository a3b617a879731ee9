// Every singer against every piece, for the conductor and the secretary.
import fields
import extra/data_table
import ../../share/readiness { Singer }
import ../../share/season { Piece, Season }
import ../../src/account
import ../../src/rehearsals
import ../../src/roster
import ./shell { Shell }

data Row { id: Text, name: Text, voice: Text, short: Int }
Row is fields.Fields

view ReadinessScreen() at "/readiness" in Shell {
  live me = await Server.account.me()
  live season = await Server.rehearsals.current()
  live singers = await Server.roster.singers()
  live rows = @singers.map(it => Row {
    id: it.id,
    name: it.name,
    voice: it.voice.label,
    short: it.short_pieces(@season).size,
  })

  live columns = columns_for(@season)
  live table = data_table.table(@rows, row => row.id, @columns, default_sort: "-short")

  <title>"Readiness"</title>
  <header>
    <hgroup>
      <h1>"Readiness"</h1>
      <p>
        "The rehearsals that each singer will have had by the concert, out of the number needed."
      </p>
    </hgroup>
  </header>
  <dl class="stats">
    <div>
      <dt>"Singers on track"</dt><dd>"{@rows.count(it => it.short == 0)} of {@rows.size}"</dd>
    </div>
    <div><dt>"Short of a piece"</dt><dd>"{@rows.count(it => it.short > 0)}"</dd></div>
    <div>
      <dt>"Sitting a piece out"</dt>
      <dd>"{@singers.count(it => @season.pieces.any(piece => it.sit_outs.has(piece.id)))}"</dd>
    </div>
  </dl>
  <data_table.DataTable
    table={@table}
    label="Readiness"
    class="pin-first by-piece"
    cards={false}
    empty="Nobody has been given a part yet."
  >
    view cell(row, field) {
      singer = @singers.first_where(it => it.id == row.id) else return
      if @season.pieces.first_where(it => it.id == field) is some(piece) {
        <Tally season={@season} singer={singer} piece={piece}/>
      } else if field == "name" and @me.allowed.has(:manage) {
        <a class="row-link" href="/singers/{row.id}">{row.name}</a>
      } else {
        {@table.cell_text(row, field)}
      }
    }
  </data_table.DataTable>
}

fn columns_for(season: Season) -> List<data_table.Column> {
  about_singer: List<data_table.Column> = [
    data_table.column("name", "Singer"),
    data_table.column("voice", "Voice", filter: true),
    data_table.column("short", "Short"),
  ]
  about_singer
    + season.pieces.map(piece => data_table.column(piece.id, piece.title, has_data: false))
}

view Tally(season: Season, singer: Singer, piece: Piece) {
  if not piece.voices.has(singer.voice) {
    <span class="tally muted" data-tip="Not for this voice">"–"</span>
  } else if not singer.sings(piece) {
    <span class="tally badge">"Sits out"</span>
  } else {
    <span class={if singer.gap(season, piece) > 0 { "tally badge danger" } else { "tally" }}>
      "{singer.count(season, piece)} of {piece.needed}"
    </span>
  }
}
