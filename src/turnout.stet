// Who has asked to miss each rehearsal, and what a request would leave of a section. A waiting
// request is private, so unlike the roster, none of this is for the conductor.
import server/backend { Now, User }
import ../share/headcount { Headcount }
import ../share/readiness { Singer }
import ../share/season { Rehearsal }
import ./access
import ./facts
import ./reading
import ./roles { Role }
import ./state { State }

// `waiting` has the ids of the rehearsals that they're waiting to be excused from.
data Member { singer: Singer, waiting: List<Text> }

fn members(db: State) -> List<Member> {
  claim is_choir(db, result)
  claim every id: Text {
    if facts.is_on_roll(db, id) {
      any it in result { it.singer.id == id }
    }
  }

  reading.roll(db).map(it => Member { singer: it, waiting: reading.waiting(db, it.id) })
}

fn Member.has_asked(self, rehearsal: Rehearsal) -> Bool {
  @waiting.has(rehearsal.id) and @singer.is_expected(rehearsal)
}

pub data AskedCount { rehearsal_id: Text, count: Size }

// This leaves out a rehearsal that nobody has asked to miss.
export query asked_counts(user: User, db: State, now: Now) -> List<AskedCount> {
  claim succeeds == (user.role == Role.secretary.rank())
  claim if succeeds {
    every it in result {
      it.count > 0 and it.count == facts.count_asked(db, it.rehearsal_id)
    }
  }

  access.permit(user, :manage)
  (choir, rehearsals) = (members(db), reading.season(db, now).rehearsals)
  prove every it in rehearsals {
    choir.count(one => one.has_asked(it)) == facts.count_asked(db, it.id)
  } by {
    choir_agrees(db, choir, it)
  }

  rehearsals
    .map(it => AskedCount { rehearsal_id: it.id, count: choir.count(one => one.has_asked(it)) })
    .filter(it => it.count > 0)
}

// The ids of the singers who have asked to miss that rehearsal.
export query who_asked(user: User, db: State, now: Now, id: Text) -> List<Text> {
  claim succeeds == (user.role == Role.secretary.rank())
  claim if succeeds {
    every singer_id: Text { result.has(singer_id) == facts.has_asked(db, singer_id, id) }
  }

  access.permit(user, :manage)
  saved = db.rehearsals.get(id) else return []
  (choir, rehearsal) = (members(db), reading.rehearsal(id, saved, db.choir.local_time(now)))
  proof choir_agrees(db, choir, rehearsal)
  choir.filter(it => it.has_asked(rehearsal)).map(it => copy it.singer.id)
}

// One for each regular rehearsal of those that the singer would miss.
pub fn headcounts(db: State, singer_id: Str, missed: [Rehearsal]) -> List<Headcount> {
  proved require every it in missed { facts.calls_as_saved(db, it) }
  claim result.map(it => it.rehearsal_id)
    == missed.filter(it => not it.is_optional).map(it => it.id)
  claim every it in result { facts.is_headcount(db, singer_id, it) }

  singer = reading.singer(db, singer_id) else panic("only a singer's request can be opened")
  choir = members(db)
  prove every it in missed {
    if singer.voice_at(it) is not none {
      facts.is_headcount(db, singer_id, count_section(choir, singer, it))
    }
  } by {
    if singer.voice_at(it) is not none { section_agrees(db, choir, singer, it) }
  }

  missed.filter(it => not it.is_optional).map(it => count_section(choir, singer, it))
}

fn count_section(choir: [Member], singer: Singer, rehearsal: Rehearsal) -> Headcount {
  Headcount {
    rehearsal_id: rehearsal.id,
    voice: singer.voice_at(rehearsal)
      else panic("a singer has a part at a rehearsal that they'd miss"),
    called: choir.count(it => it.is_in_section(singer, rehearsal)),
    left: choir.count(it => it.is_left(singer, rehearsal)),
    asked: choir.count(it => it.is_left(singer, rehearsal) and it.has_asked(rehearsal)),
  }
}

fn Member.is_in_section(self, asker: Singer, rehearsal: Rehearsal) -> Bool {
  @singer.voice_at(rehearsal) == asker.voice_at(rehearsal) and @singer.is_called(rehearsal)
}

fn Member.is_left(self, asker: Singer, rehearsal: Rehearsal) -> Bool {
  @is_in_section(asker, rehearsal) and @singer.id != asker.id and @singer.is_expected(rehearsal)
}

// ## The step from these lists to the saved rows

spec fn Member.is_as_saved(self, db: State) -> Bool {
  facts.is_as_saved(db, @singer)
    and every id: Text { @waiting.has(id) == facts.is_waiting_for(db, @singer.id, id) }
}

spec fn is_choir(db: State, choir: [Member]) -> Bool {
  is_permutation(choir.map(it => it.singer.id), facts.roll(db))
    and every it in choir { it.is_as_saved(db) }
}

spec fn Member.agrees(self, db: State, rehearsal: Rehearsal) -> Bool {
  db.rehearsals.row(rehearsal.id) is some(saved)
    and facts.voice_at(db, @singer.id, saved) == @singer.voice_at(rehearsal)
    and @singer.is_called(rehearsal) == facts.is_called(db, @singer.id, rehearsal.id, saved)
    and @singer.is_expected(rehearsal) == facts.is_expected(db, @singer.id, rehearsal.id, saved)
    and @has_asked(rehearsal) == facts.has_asked(db, @singer.id, rehearsal.id)
}

proof fn choir_agrees(db: State, choir: [Member], rehearsal: Rehearsal) {
  require is_choir(db, choir), facts.calls_as_saved(db, rehearsal)

  claim every it in choir { it.agrees(db, rehearsal) }
  claim choir.count(it => it.has_asked(rehearsal)) == facts.count_asked(db, rehearsal.id) by {
    counts_agree(
      db,
      choir,
      it => it.has_asked(rehearsal),
      it => facts.has_asked(db, it, rehearsal.id),
    )
  }
}

proof fn counts_agree(
  db: State,
  choir: [Member],
  as_read: fn(Member) -> Bool,
  as_saved: fn(Text) -> Bool,
) {
  require is_permutation(choir.map(it => it.singer.id), facts.roll(db))
  require every it in choir { as_read(it) == as_saved(it.singer.id) }

  claim choir.count(as_read) == facts.roll(db).count(as_saved)

  prove choir.count(as_read) == choir.map(it => it.singer.id).count(as_saved)
}

proof fn section_agrees(db: State, choir: [Member], singer: Singer, rehearsal: Rehearsal) {
  require is_choir(db, choir), facts.is_singer(db, singer), facts.calls_as_saved(db, rehearsal)
  require singer.voice_at(rehearsal) is not none

  claim facts.is_headcount(db, singer.id, count_section(choir, singer, rehearsal))

  choir_agrees(db, choir, rehearsal)
  counts_agree(
    db,
    choir,
    it => it.is_in_section(singer, rehearsal),
    it => facts.is_in_section(db, it, singer.id, rehearsal.id),
  )
  counts_agree(
    db,
    choir,
    it => it.is_left(singer, rehearsal),
    it => facts.is_left(db, it, singer.id, rehearsal.id),
  )
  counts_agree(
    db,
    choir,
    it => it.is_left(singer, rehearsal) and it.has_asked(rehearsal),
    it => facts.is_left(db, it, singer.id, rehearsal.id) and facts.has_asked(db, it, rehearsal.id),
  )
}
