// The concerts that the choir is working toward.
import calls { Edit, Seen }
import time
import server/backend { Now, Tx, User }
import ../share/values { Title }
import ./access
import ./pieces { ListedPiece }
import ./state { State }

pub data ConcertDetails { title: Title, date: time.Date }
pub data Concert { key id: Text, details: ConcertDetails }

fn shown(id: Str, saved: state.Concert) -> Concert {
  Concert { id, details: ConcertDetails { title: saved.title, date: saved.date } }
}

pub data ListedConcert { concert: Concert, is_over: Bool, pieces: List<ListedPiece> }

export query list(user: User, db: State, now: Now) -> List<ListedConcert> {
  access.permit(user, :see_season)
  today = db.choir.local_time(now).date
  listed = db.concerts.all().map(row => ListedConcert {
    concert: shown(row.key(), row.value()),
    is_over: row.value().date < today,
    pieces: pieces.in_concert(db, row.key()),
  })

  listed.sorted_by(it => it.concert.details.date)
}

export mutation add(user: User, edit db: State, edit tx: Tx, details: ConcertDetails) -> Text {
  access.permit(user, :manage)
  if details.date < db.choir.local_time(tx.now).date {
    fail calls.invalid("That date has already passed.", field: "date")
  }

  id = tx.new_id()
  db.concerts.insert(id, state.Concert { title: details.title, date: details.date })
  id
}

export mutation update(
  user: User,
  edit db: State,
  id: Text,
  change: Edit<ConcertDetails>,
) -> ConcertDetails {
  details = change.over(shown(id, access.concert_to_change(db, user, id)).details)
  db.concerts.put(id, state.Concert { title: details.title, date: details.date })
  details
}

export mutation delete(user: User, edit db: State, seen: Seen<Concert>) {
  id = seen.value.id
  seen.check_unchanged(shown(id, access.concert_to_change(db, user, id)))
  if db.pieces.count_by(it => it.concert, id) > 0 {
    fail calls.invalid("This concert still has pieces. Delete those first.")
  }

  db.concerts.remove(id)
}
