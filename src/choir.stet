// The choir's name and time zone.
import calls { Edit }
import tzdata
import server/backend { User }
import ../share/values { Title }
import ./access
import ./state { State }

pub data Settings { name: Title, zone: Text }

fn shown(saved: state.Choir) -> Settings { Settings { name: saved.name, zone: saved.zone } }

export query settings(user: User, db: State) -> Settings {
  access.permit(user, :manage)
  shown(db.choir)
}

export query zones(user: User) -> List<Text> {
  access.permit(user, :manage)
  tzdata.names()
}

export mutation update(user: User, edit db: State, change: Edit<Settings>) -> Settings {
  access.permit(user, :manage)
  Settings { name, zone } = change.over(shown(db.choir))
  if tzdata.load(zone) is none {
    fail calls.invalid("Choose a time zone from the list.", field: "zone")
  }

  db.choir = state.Choir { name, zone }
  shown(db.choir)
}
