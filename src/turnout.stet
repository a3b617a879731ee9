// Who has asked to miss each rehearsal. A waiting request is private, so unlike the roster, none of
// this is for the conductor.
import server/backend { Now, User }
import ../share/readiness { Singer }
import ../share/season { Rehearsal }
import ./access
import ./reading
import ./state { State }

// `waiting` has the ids of the rehearsals that they're waiting to be excused from.
data Member { singer: Singer, waiting: List<Text> }

fn members(db: State) -> List<Member> {
  reading.singers(db).map(it => Member { singer: it, waiting: reading.waiting(db, it.id) })
}

fn Member.has_asked(self, rehearsal: Rehearsal) -> Bool {
  @waiting.has(rehearsal.id) and @singer.is_expected(rehearsal)
}

pub data AskedCount { rehearsal_id: Text, count: Size }

// This leaves out a rehearsal that nobody has asked to miss.
export query asked_counts(user: User, db: State, now: Now) -> List<AskedCount> {
  access.permit(user, :manage)
  choir = members(db)
  reading.season(db, now).rehearsals
    .map(it => AskedCount { rehearsal_id: it.id, count: choir.count(one => one.has_asked(it)) })
    .filter(it => it.count > 0)
}

// The ids of the singers who have asked to miss that rehearsal.
export query who_asked(user: User, db: State, now: Now, id: Text) -> List<Text> {
  access.permit(user, :manage)
  saved = db.rehearsals.get(id) else return []
  rehearsal = reading.rehearsal(id, saved, db.choir.local_time(now))
  members(db).filter(it => it.has_asked(rehearsal)).map(it => copy it.singer.id)
}
