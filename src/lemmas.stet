// The step from the counting in share/ to the saved rows, which the queries' proofs take.
import time { Date }
import zone { LocalTime }
import ../share/makeups
import ../share/makeups { Requested }
import ../share/readiness { Singer }
import ../share/season { Piece, Rehearsal, Season }
import ./cases { Case }
import ./facts
import ./reading
import ./remedies { Subject }
import ./state { State }

// `absent` is the singer as they'd be if they were also excused from `missed`.
pub proof fn counts_agree(
  db: State,
  season: Season,
  clock: LocalTime,
  singer: Singer,
  absent: Singer,
  missed: [Text],
) {
  require facts.is_season(db, season, clock), facts.is_singer(db, singer)
  require identical(absent, Singer { ..singer, excused: absent.excused })
  require every it in season.rehearsals {
    if singer.is_called(it) {
      absent.excused.has(it.id) == (singer.excused.has(it.id) or missed.has(it.id))
    }
  }

  claim every piece in season.pieces {
    absent.count(season, piece) == facts.count(db, singer.id, piece.id, missed)
      and absent.gap(season, piece) == facts.gap(db, singer.id, piece.id, missed)
  } by {
    count_agrees(db, season, clock, singer, absent, missed, piece)
  }
}

proof fn count_agrees(
  db: State,
  season: Season,
  clock: LocalTime,
  singer: Singer,
  absent: Singer,
  missed: [Text],
  piece: Piece,
) {
  require facts.is_season(db, season, clock), facts.is_singer(db, singer), season.pieces.has(piece)
  require identical(absent, Singer { ..singer, excused: absent.excused })
  require every it in season.rehearsals {
    if singer.is_called(it) {
      absent.excused.has(it.id) == (singer.excused.has(it.id) or missed.has(it.id))
    }
  }

  claim absent.count(season, piece) == facts.count(db, singer.id, piece.id, missed)
  claim absent.gap(season, piece) == facts.gap(db, singer.id, piece.id, missed)

  all = facts.rehearsals(db, clock)

  // The season leaves out old rehearsals, but none that would count.
  prove every it in all {
    if readiness.counts_toward(it, piece, absent) { facts.is_listed(it, season) }
  }

  prove every (id, saved) in db.rehearsals.entries() {
    readiness.counts_toward(facts.rehearsal(id, saved, clock), piece, absent)
      == (saved.program.has(piece.id)
        and saved.date <= piece.concert_date
        and facts.is_expected(db, singer.id, id, saved)
        and not missed.has(id))
  } by {
    expected_agrees(db, clock, singer, id, saved)
    prove if saved.program.has(piece.id) {
      season.rehearsals.has(facts.rehearsal(id, saved, clock))
    }
  }

  prove all.count(it => readiness.counts_toward(it, piece, absent))
    == facts.count(db, singer.id, piece.id, missed)
}

proof fn expected_agrees(
  db: State,
  clock: LocalTime,
  singer: Singer,
  id: Str,
  saved: state.Rehearsal,
) {
  require facts.is_singer(db, singer), db.rehearsals.row(id) is some(it) and identical(it, saved)

  claim singer.is_called(facts.rehearsal(id, saved, clock))
    == facts.is_called(db, singer.id, id, saved)
  claim singer.is_expected(facts.rehearsal(id, saved, clock))
    == facts.is_expected(db, singer.id, id, saved)
}

pub proof fn case_is_accurate(
  db: State,
  season: Season,
  clock: LocalTime,
  singer: Singer,
  case: Case,
) {
  require facts.is_season(db, season, clock), facts.is_singer(db, singer)
  require case.fits(season, singer), case.absence.singer_id == singer.id

  claim case.is_accurate(db, clock.date)

  counts_agree(db, season, clock, singer, singer, [])
  counts_agree(
    db,
    season,
    clock,
    singer,
    case.outlook.singer,
    facts.asked_for(db, case.absence.id, case.absence.stretch),
  )
}

// The season has every rehearsal of a day that's still to come, so it hides no request.
pub proof fn days_are_free(
  db: State,
  season: Season,
  clock: LocalTime,
  singer: Singer,
  requested: Requested,
  offered: [Rehearsal],
) {
  require facts.is_season(db, season, clock), facts.is_singer(db, singer)
  require facts.is_requested(db, singer.id, requested)
  require every it in offered { makeups.is_on_free_day(it, season, singer, requested) }

  claim every it in offered { facts.is_free_on(db, singer.id, it.date) } by {
    is_listed_on(db, season, clock, it.date)
  }
}

proof fn is_listed_on(db: State, season: Season, clock: LocalTime, day: Date) {
  require facts.is_season(db, season, clock), clock.date <= day

  claim every id: Text {
    if db.rehearsals.row(id) is some(saved) and saved.date == day {
      season.rehearsals.has(facts.rehearsal(id, saved, clock))
    }
  }
}

pub proof fn release_is_harmless(
  after: State,
  before: State,
  season: Season,
  clock: LocalTime,
  singer: Singer,
  subject: Subject,
) {
  require facts.is_season(before, season, clock), facts.is_singer(before, singer)
  require subject.is_unneeded(season, singer), subject.is_all_they_lose(after, before, singer.id)

  claim facts.is_no_shorter(after, before, singer.id, clock.date)

  counts_agree(before, season, clock, singer, singer, [])
  if subject is :makeup(id) {
    counts_agree(before, season, clock, singer, singer.missing([id]), [id])
  }

  prove every piece in season.pieces {
    facts.gap(after, singer.id, piece.id, []) <= facts.gap(before, singer.id, piece.id, [])
  } by {
    count_after_release(after, before, singer.id, subject, piece.id)
  }
}

// Losing a makeup is no worse than missing it. At a regular rehearsal it has no bearing on a count,
// and nor has a sit-out.
proof fn count_after_release(
  after: State,
  before: State,
  singer_id: Str,
  subject: Subject,
  piece_id: Str,
) {
  require subject.is_all_they_lose(after, before, singer_id)

  claim facts.count(after, singer_id, piece_id, []) >= match subject {
    :makeup(id) if before.rehearsals.row(id)?.is_optional != false =>
      facts.count(before, singer_id, piece_id, [id])
    else => facts.count(before, singer_id, piece_id, [])
  }
}

// For a change that alters nobody's granted time away, apart from that singer's from `day` on.
pub proof fn past_is_kept(
  after: State,
  before: State,
  singer_id: Str,
  day: Date,
  clock: LocalTime,
) {
  require reading.is_ahead(before, singer_id, day, clock)
  require identical(after, State {
    ..before,
    stretches: after.stretches,
    stretch_notes: after.stretch_notes,
  })

  require every key: (Text, Text) {
    every date: Date {
      if key.0 != singer_id or date < day { grants(after, key, date) == grants(before, key, date) }
    }
  }

  claim facts.keeps_the_past(after, before, clock)

  prove every who: Text {
    every date: Date {
      if who != singer_id or date < day {
        facts.has_stretch_on(after, who, date, :excused)
          == facts.has_stretch_on(before, who, date, :excused)
      }
    }
  }
}

// For a change to time away that alters none that's granted.
pub proof fn attendance_is_kept(after: State, before: State) {
  require identical(after, State {
    ..before,
    stretches: after.stretches,
    stretch_notes: after.stretch_notes,
  })

  require every key: (Text, Text) {
    every date: Date { grants(after, key, date) == grants(before, key, date) }
  }

  claim facts.keeps_attendance(after, before)

  prove every who: Text {
    every date: Date {
      facts.has_stretch_on(after, who, date, :excused)
        == facts.has_stretch_on(before, who, date, :excused)
    }
  }
}

spec fn grants(db: State, key: (Text, Text), date: Date) -> Bool {
  db.stretches.row(key) is some(it) and it.status is :excused and it.days.has(date)
}

pub proof fn nothing_between(day: Date, next: Date) {
  require day.plus_days(1) == some(next)

  claim every other: Date { (other < next) == (other <= day) } by {
    time.date_round_trip_from_day(day.day_number() + 1)
    time.epoch_day_is_monotonic(other, next)
    time.epoch_day_is_monotonic(day, other)
  }
}
