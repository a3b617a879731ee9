// The pieces in each concert, and how many times each has to be rehearsed.
import calls { Edit, Seen }
import server/backend { Tx, User }
import ../share/values { Caption, Times, Title, Voices }
import ./access
import ./state { State }

pub data PieceDetails {
  title: Title,
  composer: Caption,
  needed: Times = 3,
  voices: Voices = [:soprano, :alto, :tenor, :bass],
}

pub data ListedPiece { key id: Text, details: PieceDetails }

fn shown(id: Str, saved: state.Piece) -> ListedPiece {
  state.Piece { title, composer, needed, voices, .. } = saved
  ListedPiece { id, details: PieceDetails { title, composer, needed, voices } }
}

fn to_save(concert_id: Str, details: PieceDetails) -> state.Piece {
  PieceDetails { title, composer, needed, voices } = details
  state.Piece { concert_id, title, composer, needed, voices }
}

pub fn in_concert(db: State, concert_id: Str) -> List<ListedPiece> {
  db.pieces.all_with_key(it => it.concert, concert_id).map(row => shown(row.key(), row.value()))
}

export mutation add(
  user: User,
  edit db: State,
  edit tx: Tx,
  concert_id: Text,
  details: PieceDetails,
) -> Text {
  _ = access.concert_to_change(db, user, concert_id)
  id = tx.new_id()
  db.pieces.insert(id, to_save(concert_id, details))
  id
}

export mutation update(
  user: User,
  edit db: State,
  id: Text,
  change: Edit<PieceDetails>,
) -> PieceDetails {
  saved = access.piece_to_change(db, user, id)
  details = change.over(shown(id, saved).details)
  db.pieces.put(id, to_save(saved.concert_id, details))
  details
}

export mutation delete(user: User, edit db: State, seen: Seen<ListedPiece>) {
  id = seen.value.id
  seen.check_unchanged(shown(id, access.piece_to_change(db, user, id)))
  db.pieces.remove(id)
  for key in db.sit_outs.all_with_key(it => it.subject, id).keys() { db.sit_outs.remove(key) }
  if db.sit_outs.count_by(it => it.subject, id) > 0 { panic("they were all just removed") }
  for rehearsal_id in db.rehearsals.all().keys() {
    _ = db.rehearsals.update(rehearsal_id, it => it.program.retain(piece_id => piece_id != id))
  }
}
