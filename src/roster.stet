// Where every singer stands. The conductor reads this, so it has no reasons or waiting requests.
import server/backend { User }
import ../share/readiness { Singer }
import ./access
import ./reading
import ./state { State }

export query singers(user: User, db: State) -> List<Singer> {
  access.permit(user, :see_everyone)
  reading.singers(db)
}
