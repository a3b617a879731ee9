// Who has asked to miss each rehearsal, and what a request would leave of a section. A waiting
// request is private, so unlike the roster, none of this is for the conductor.
import server/backend { Now, User }
import ../share/headcount { Headcount }
import ../share/readiness { Singer }
import ../share/season { Rehearsal }
import ./access
import ./reading
import ./state { State }

// `waiting` has the ids of the rehearsals that they're waiting to be excused from.
data Member { singer: Singer, waiting: List<Text> }

fn members(db: State) -> List<Member> {
  reading.singers(db).map(it => Member { singer: it, waiting: reading.waiting(db, it.id) })
}

fn Member.has_asked(self, rehearsal: Rehearsal) -> Bool {
  @waiting.has(rehearsal.id) and @singer.is_expected(rehearsal)
}

pub data AskedCount { rehearsal_id: Text, count: Size }

// This leaves out a rehearsal that nobody has asked to miss.
export query asked_counts(user: User, db: State, now: Now) -> List<AskedCount> {
  access.permit(user, :manage)
  choir = members(db)
  reading.season(db, now).rehearsals
    .map(it => AskedCount { rehearsal_id: it.id, count: choir.count(one => one.has_asked(it)) })
    .filter(it => it.count > 0)
}

// The ids of the singers who have asked to miss that rehearsal.
export query who_asked(user: User, db: State, now: Now, id: Text) -> List<Text> {
  access.permit(user, :manage)
  saved = db.rehearsals.get(id) else return []
  rehearsal = reading.rehearsal(id, saved, db.choir.local_time(now))
  members(db).filter(it => it.has_asked(rehearsal)).map(it => copy it.singer.id)
}

// One for each regular rehearsal of those that the singer would miss.
pub fn headcounts(db: State, singer: Singer, missed: [Rehearsal]) -> List<Headcount> {
  choir = members(db)
  missed.filter(it => not it.is_optional).map(it => count_section(choir, singer, it))
}

fn count_section(choir: [Member], singer: Singer, rehearsal: Rehearsal) -> Headcount {
  voice = singer.voice_at(rehearsal)
  var headcount = Headcount { rehearsal_id: rehearsal.id, voice, called: 0, left: 0, asked: 0 }
  for it in choir {
    if it.singer.voice_at(rehearsal) != voice or not it.singer.is_called(rehearsal) { continue }
    headcount.called += 1
    if it.singer.id == singer.id or not it.singer.is_expected(rehearsal) { continue }
    headcount.left += 1
    if it.has_asked(rehearsal) { headcount.asked += 1 }
  }

  headcount
}
