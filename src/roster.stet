// Where every singer stands. The conductor reads this, so it has no reasons or waiting requests.
import server/backend { User }
import ../share/readiness { Singer }
import ./access
import ./facts
import ./reading
import ./state { State }

export query singers(user: User, db: State) -> List<Singer> {
  claim if succeeds { facts.is_whole_choir(db, result) }
  claim if succeeds { is_permutation(result.map(it => it.id), facts.choir(db)) }

  access.permit(user, :see_everyone)
  reading.singers(db)
}

// For showing who is expected at a rehearsal, since a past one may have people who no longer sing.
export query roll(user: User, db: State) -> List<Singer> {
  claim if succeeds {
    every it in result { facts.is_as_saved(db, it) }
  }

  claim if succeeds { result.map(it => it.id) == facts.roll(db) }

  access.permit(user, :see_everyone)
  reading.roll(db)
}
