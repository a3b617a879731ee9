// The concerts and their pieces.
import calls
import icons { Icon }
import locale
import widgets/dialog
import widgets/menus
import ../../src/account
import ../../src/concerts { ListedConcert }
import ../../src/pieces { ListedPiece }
import ./repertoire_forms { ConcertDialog, PieceDialog }
import ./shell { Shell }
import ./wording

view RepertoireScreen() at "/repertoire" in Shell {
  live me = await Server.account.me()
  live all = await Server.concerts.list()
  live may_edit = @me.allowed.has(:manage)
  var is_adding = false

  <title>"Pieces"</title>
  <header>
    <hgroup>
      <h1>"Pieces"</h1>
      <p>"What we're singing, and how many times each singer has to rehearse it."</p>
    </hgroup>
    if @may_edit {
      <button class="primary" on.click={@is_adding = true}>"Add a concert"</button>
    }
  </header>
  if @all.all(listed => listed.is_over) { <p class="empty">"No concert is planned yet."</p> }
  for listed in @all if not listed.is_over key listed.concert.id {
    <ConcertCard listed={listed} may_edit={@may_edit}/>
  }
  if @all.any(listed => listed.is_over) {
    <details>
      <summary>"Past concerts"</summary>
      <div class="stack">
        for listed in @all.reversed() if listed.is_over key listed.concert.id {
          <ConcertCard listed={listed} may_edit={@may_edit}/>
        }
      </div>
    </details>
  }
  if @is_adding {
    <ConcertDialog concert={none} on.close={@is_adding = false}/>
  }
}

view ConcertCard(listed: ListedConcert, may_edit: Bool) {
  live concert = listed.concert

  <article class="card stack">
    <div class="row">
      <hgroup>
        <h2>{@concert.details.title}</h2><p>{locale.date(@concert.details.date, :full)}</p>
      </hgroup>
      if may_edit { <ConcertButtons concert={@concert}/> }
    </div>
    if listed.pieces.is_empty() { <p class="muted">"It has no pieces yet."</p> }
    <ul class="list">
      for piece in listed.pieces {
        <li>
          <div>
            <span class="piece-title">{piece.details.title}</span>
            <small>{piece.details.composer}</small>
          </div>
          <span class="muted">{wording.sections(piece.details.voices)}</span>
          <span class="badge primary">
            {piece.details.needed.with_noun("rehearsal", "rehearsals")}
          </span>
          if may_edit { <PieceMenu concert_id={@concert.id} piece={piece}/> }
        </li>
      }
    </ul>
  </article>
}

view ConcertButtons(concert: concerts.Concert) {
  live decision = calls.deciding_on(concert)
  live title = concert.details.title
  var is_adding = false
  var is_editing = false

  <button class="end" aria-label="Add a piece to {@title}" on.click={@is_adding = true}>
    <Icon name={icons.plus}/>"Add a piece"
  </button>
  <menus.Menu class="ghost icon" aria-label="Options for {@title}">
    view label() { <Icon name={icons.ellipsis}/> }
    <menus.MenuItem on.click={@is_editing = true}>"Edit"</menus.MenuItem>
    <menus.MenuItem on.click={await Server.concerts.delete(@decision.seen)}>
      "Delete"
    </menus.MenuItem>
  </menus.Menu>
  if @is_adding {
    <PieceDialog concert_id={concert.id} piece={none} on.close={@is_adding = false}/>
  }
  if @is_editing {
    <ConcertDialog concert={concert} on.close={@is_editing = false}/>
  }
}

view PieceMenu(concert_id: Str, piece: ListedPiece) {
  live decision = calls.deciding_on(piece)
  var is_editing = false

  action delete() {
    skip if running

    detail = "It comes off every rehearsal's program too."
    if await dialog.confirm(
      "Delete {piece.details.title}?",
      detail: detail,
      accept: "Delete it",
      is_destructive: true,
    ) {
      await Server.pieces.delete(@decision.seen)
    }
  }

  <menus.Menu class="ghost icon" aria-label="Options for {piece.details.title}">
    view label() { <Icon name={icons.ellipsis}/> }
    <menus.MenuItem on.click={@is_editing = true}>"Edit"</menus.MenuItem>
    <menus.MenuItem on.click={delete()}>"Delete"</menus.MenuItem>
  </menus.Menu>
  if @is_editing {
    <PieceDialog concert_id={concert_id} piece={copy piece} on.close={@is_editing = false}/>
  }
}
