// Who has asked to miss each rehearsal, and what a request would leave of a section. A waiting
// request is private, so unlike the roster, none of this is for the conductor.
import server/backend { Now, User }
import ../share/headcount { Headcount }
import ../share/readiness { Singer }
import ../share/season { Rehearsal }
import ./access
import ./facts
import ./reading
import ./roles { Role }
import ./state { State }

// Someone on the roll. That isn't just today's choir, since whoever has lost their part still
// counts at earlier rehearsals. `waiting` has the ids of the rehearsals that they're waiting to be
// excused from.
data Member { singer: Singer, waiting: List<Text> }

fn members(db: State) -> List<Member> {
  claim is_roll(db, result)
  claim every id: Text {
    if facts.is_on_roll(db, id) {
      any it in result { it.singer.id == id }
    }
  }

  reading.roll(db).map(it => Member { singer: it, waiting: reading.waiting(db, it.id) })
}

fn Member.has_asked(self, rehearsal: Rehearsal) -> Bool {
  @waiting.has(rehearsal.id) and @singer.is_expected(rehearsal)
}

pub data AskedCount { rehearsal_id: Text, count: Size }

// This leaves out a rehearsal that nobody has asked to miss.
export query asked_counts(user: User, db: State, now: Now) -> List<AskedCount> {
  claim succeeds == (user.role == Role.secretary.rank())
  claim if succeeds {
    every it in result {
      it.count > 0 and it.count == facts.count_asked(db, it.rehearsal_id)
    }
  }

  access.permit(user, :manage)
  (roll, rehearsals) = (members(db), reading.season(db, now).rehearsals)
  prove every it in rehearsals {
    roll.count(one => one.has_asked(it)) == facts.count_asked(db, it.id)
  } by {
    roll_agrees(db, roll, it)
  }

  rehearsals
    .map(it => AskedCount { rehearsal_id: it.id, count: roll.count(one => one.has_asked(it)) })
    .filter(it => it.count > 0)
}

// The ids of the singers who have asked to miss that rehearsal.
export query who_asked(user: User, db: State, now: Now, id: Text) -> List<Text> {
  claim succeeds == (user.role == Role.secretary.rank())
  claim if succeeds {
    every singer_id: Text { result.has(singer_id) == facts.has_asked(db, singer_id, id) }
  }

  access.permit(user, :manage)
  saved = db.rehearsals.get(id) else return []
  (roll, rehearsal) = (members(db), reading.rehearsal(id, saved, db.choir.local_time(now)))
  proof roll_agrees(db, roll, rehearsal)
  roll.filter(it => it.has_asked(rehearsal)).map(it => copy it.singer.id)
}

// One for each regular rehearsal of those that the singer would miss.
pub fn headcounts(db: State, singer_id: Str, missed: [Rehearsal]) -> List<Headcount> {
  proved require every it in missed { facts.calls_as_saved(db, it) }
  claim result.map(it => it.rehearsal_id)
    == missed.filter(it => not it.is_optional).map(it => it.id)
  claim every it in result { facts.is_headcount(db, singer_id, it) }

  singer = reading.singer(db, singer_id) else panic("only a singer's request can be opened")
  roll = members(db)
  prove every it in missed {
    if singer.voice_at(it) is not none {
      facts.is_headcount(db, singer_id, count_section(roll, singer, it))
    }
  } by {
    if singer.voice_at(it) is not none { section_agrees(db, roll, singer, it) }
  }

  missed.filter(it => not it.is_optional).map(it => count_section(roll, singer, it))
}

fn count_section(roll: [Member], singer: Singer, rehearsal: Rehearsal) -> Headcount {
  Headcount {
    rehearsal_id: rehearsal.id,
    voice: singer.voice_at(rehearsal)
      else panic("a singer has a part at a rehearsal that they'd miss"),
    called: roll.count(it => it.is_in_section(singer, rehearsal)),
    left: roll.count(it => it.is_left(singer, rehearsal)),
    asked: roll.count(it => it.is_left(singer, rehearsal) and it.has_asked(rehearsal)),
  }
}

fn Member.is_in_section(self, asker: Singer, rehearsal: Rehearsal) -> Bool {
  @singer.voice_at(rehearsal) == asker.voice_at(rehearsal) and @singer.is_called(rehearsal)
}

fn Member.is_left(self, asker: Singer, rehearsal: Rehearsal) -> Bool {
  @is_in_section(asker, rehearsal) and @singer.id != asker.id and @singer.is_expected(rehearsal)
}

// ## The step from these lists to the saved rows

spec fn Member.is_as_saved(self, db: State) -> Bool {
  facts.is_as_saved(db, @singer)
    and every id: Text { @waiting.has(id) == facts.is_waiting_for(db, @singer.id, id) }
}

spec fn is_roll(db: State, roll: [Member]) -> Bool {
  is_permutation(roll.map(it => it.singer.id), facts.roll(db))
    and every it in roll { it.is_as_saved(db) }
}

spec fn Member.agrees(self, db: State, rehearsal: Rehearsal) -> Bool {
  db.rehearsals.row(rehearsal.id) is some(saved)
    and facts.voice_at(db, @singer.id, saved) == @singer.voice_at(rehearsal)
    and @singer.is_called(rehearsal) == facts.is_called(db, @singer.id, rehearsal.id, saved)
    and @singer.is_expected(rehearsal) == facts.is_expected(db, @singer.id, rehearsal.id, saved)
    and @has_asked(rehearsal) == facts.has_asked(db, @singer.id, rehearsal.id)
}

proof fn roll_agrees(db: State, roll: [Member], rehearsal: Rehearsal) {
  require is_roll(db, roll), facts.calls_as_saved(db, rehearsal)

  claim every it in roll { it.agrees(db, rehearsal) }
  claim roll.count(it => it.has_asked(rehearsal)) == facts.count_asked(db, rehearsal.id) by {
    counts_agree(
      db,
      roll,
      it => it.has_asked(rehearsal),
      it => facts.has_asked(db, it, rehearsal.id),
    )
  }
}

proof fn counts_agree(
  db: State,
  roll: [Member],
  as_read: fn(Member) -> Bool,
  as_saved: fn(Text) -> Bool,
) {
  require is_permutation(roll.map(it => it.singer.id), facts.roll(db))
  require every it in roll { as_read(it) == as_saved(it.singer.id) }

  claim roll.count(as_read) == facts.roll(db).count(as_saved)

  prove roll.count(as_read) == roll.map(it => it.singer.id).count(as_saved)
}

proof fn section_agrees(db: State, roll: [Member], singer: Singer, rehearsal: Rehearsal) {
  require is_roll(db, roll), facts.is_singer(db, singer), facts.calls_as_saved(db, rehearsal)
  require singer.voice_at(rehearsal) is not none

  claim facts.is_headcount(db, singer.id, count_section(roll, singer, rehearsal))

  roll_agrees(db, roll, rehearsal)
  counts_agree(
    db,
    roll,
    it => it.is_in_section(singer, rehearsal),
    it => facts.is_in_section(db, it, singer.id, rehearsal.id),
  )
  counts_agree(
    db,
    roll,
    it => it.is_left(singer, rehearsal),
    it => facts.is_left(db, it, singer.id, rehearsal.id),
  )
  counts_agree(
    db,
    roll,
    it => it.is_left(singer, rehearsal) and it.has_asked(rehearsal),
    it => facts.is_left(db, it, singer.id, rehearsal.id) and facts.has_asked(db, it, rehearsal.id),
  )
}
