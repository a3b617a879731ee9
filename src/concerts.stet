// The concerts that the choir is working toward.
import time
import server/backend { Tx, User }
import ../share/values { Title }
import ./access
import ./state { State }

pub data ConcertDetails { title: Title, date: time.Date }
pub data Concert { key id: Text, details: ConcertDetails }

fn shown(id: Str, saved: state.Concert) -> Concert {
  Concert { id, details: ConcertDetails { title: saved.title, date: saved.date } }
}

export query list(user: User, db: State) -> List<Concert> {
  access.permit(user, :see_season)
  db.concerts.all().map(row => shown(row.key(), row.value())).sorted_by(it => it.details.date)
}

export mutation add(user: User, edit db: State, edit tx: Tx, details: ConcertDetails) -> Text {
  access.permit(user, :manage)
  id = tx.new_id()
  db.concerts.insert(id, state.Concert { title: details.title, date: details.date })
  id
}
