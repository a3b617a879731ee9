// Where every singer stands. The conductor reads this, so it has no reasons or waiting requests.
import server/backend { User }
import ../share/readiness { Singer }
import ./access
import ./facts
import ./reading
import ./state { State }

export query singers(user: User, db: State) -> List<Singer> {
  claim if succeeds { facts.is_whole_choir(db, result) }
  claim if succeeds { is_permutation(result.map(it => it.id), facts.choir(db)) }

  access.permit(user, :see_everyone)
  reading.singers(db)
}
