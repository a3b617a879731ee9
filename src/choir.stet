// The choir's name and time zone.
import calls { Edit }
import tzdata
import server/backend { Now, User }
import ../share/values { Title }
import ../share/voices { Cutoff }
import ./access
import ./state { State }

pub data Settings { name: Title, zone: Text }

fn shown(saved: state.Choir) -> Settings { Settings { name: saved.name, zone: saved.zone } }

export query settings(user: User, db: State) -> Settings {
  access.permit(user, :manage)
  shown(db.choir)
}

export query zones(user: User) -> List<Text> {
  access.permit(user, :manage)
  tzdata.names()
}

export mutation update(user: User, edit db: State, now: Now, change: Edit<Settings>) -> Settings {
  access.permit(user, :manage)
  Settings { name, zone } = change.over(shown(db.choir))
  if tzdata.load(zone) is none {
    fail calls.invalid("Choose a time zone from the list.", field: "zone")
  }

  db.choir = state.Choir { name, zone }

  // A zone that sets the clock back mustn't leave an earlier change of voice still to come.
  clock = db.choir.local_time(now)
  for id in db.people.all().keys() {
    _ = db.people.update(id, it => it.take_seat(copy it.seat, Cutoff {
      date: clock.date,
      time: clock.time,
    }))
  }

  shown(db.choir)
}
