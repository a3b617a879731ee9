// What the saved rows say about a singer and the season, for claims to hold the code to. None of
// this is ever run, and it calls none of the code that reads the rows.
import time { Date }
import unicode
import zone { LocalTime }
import ../share/days { Days }
import ../share/headcount { Headcount }
import ../share/makeups { Requested }
import ../share/readiness { Singer }
import ../share/season { Piece, Rehearsal, Season }
import ../share/values { Status, Voice }
import ./state { Seat, State }

// ## Singers

// The choir is those who have a part now, and haven't left.
pub spec fn is_in_choir(db: State, singer_id: Str) -> Bool {
  db.people.row(singer_id) is some(person) and person.seat is not none and not person.has_left
}

// The roll also has those who have lost their part, but not those who have left.
pub spec fn is_on_roll(db: State, singer_id: Str) -> Bool {
  db.people.row(singer_id) is some(person)
    and person.latest_seat() is not none
    and not person.has_left
}

// As a single date. A request that's waiting or declined excuses nobody.
pub spec fn is_excused(db: State, singer_id: Str, rehearsal_id: Str) -> Bool {
  db.absences.row((singer_id, rehearsal_id)) is some(absence) and absence.status is :excused
}

// Whether one of their stretches that has had that outcome includes the day.
pub spec fn has_stretch_on(db: State, singer_id: Str, day: Date, status: Status) -> Bool {
  any id: Text {
    db.stretches.row((singer_id, id)) is some(it)
      and it.status == status
      and it.days.first <= day
      and day <= it.days.last
  }
}

pub spec fn is_in_stretch(db: State, singer_id: Str, rehearsal_id: Str, status: Status) -> Bool {
  db.rehearsals.row(rehearsal_id) is some(saved)
    and has_stretch_on(db, singer_id, saved.date, status)
}

// As a single date or as time away.
pub spec fn is_waiting_for(db: State, singer_id: Str, rehearsal_id: Str) -> Bool {
  db.absences.row((singer_id, rehearsal_id))?.status == some(:waiting)
    or is_in_stretch(db, singer_id, rehearsal_id, :waiting)
}

pub spec fn is_requested(db: State, singer_id: Str, requested: Requested) -> Bool {
  every id: Text {
    requested.away.has(id) == is_in_stretch(db, singer_id, id, :excused)
      and requested.waiting.has(id) == is_waiting_for(db, singer_id, id)
  }
}

// The ids of all the saved rehearsals that a request is for, whoever is called to them.
pub spec fn asked_for(db: State, id: Str, stretch: Days?) -> [Text] {
  days = stretch else return [id]
  db.rehearsals.entries()
    .filter(((_, saved)) => days.first <= saved.date and saved.date <= days.last)
    .map(((rehearsal_id, _)) => rehearsal_id)
}

// Whether they're neither excused that day, from a rehearsal or by time away, nor waiting to be.
pub spec fn is_free_on(db: State, singer_id: Str, day: Date) -> Bool {
  not has_stretch_on(db, singer_id, day, :waiting)
    and not has_stretch_on(db, singer_id, day, :excused)
    and every id: Text {
      if db.absences.row((singer_id, id)) is some(absence) and absence.status is not :declined {
        db.rehearsals.row(id)?.date != some(day)
      }
    }
}

// Whether granted time away keeps them from a rehearsal that they're called to.
pub spec fn is_away_from(db: State, singer_id: Str, id: Str) -> Bool {
  db.rehearsals.row(id) is some(saved)
    and is_called(db, singer_id, id, saved)
    and has_stretch_on(db, singer_id, saved.date, :excused)
}

pub spec fn is_singer(db: State, singer: Singer) -> Bool {
  is_in_choir(db, singer.id) and is_as_saved(db, singer)
}

// Whether `singer` has their own part and all of their own plans, and nobody else's.
pub spec fn is_as_saved(db: State, singer: Singer) -> Bool {
  is_on_roll(db, singer.id)
    and (db.people.row(singer.id) is some(person)
      and person.latest_seat() == some(Seat { voice: singer.voice, since: singer.since })
      and singer.has_part == (person.seat is not none)
      and identical(person.former_voices, singer.former_voices))
    and (every id: Text {
      singer.excused.has(id) == (is_excused(db, singer.id, id) or is_away_from(db, singer.id, id))
    })
    and (every id: Text {
      singer.makeups.has(id) == (db.makeups.row((singer.id, id)) is not none)
    })
    and (every id: Text {
      singer.sit_outs.has(id) == (db.sit_outs.row((singer.id, id)) is not none)
    })
}

pub spec fn is_whole_choir(db: State, singers: [Singer]) -> Bool {
  (every it in singers { is_singer(db, it) }) and every id: Text {
    if is_in_choir(db, id) {
      any it in singers { it.id == id }
    }
  }
}

// The id of each singer in the choir, once.
pub spec fn choir(db: State) -> [Text] {
  db.people.entries().map(((id, _)) => id).filter(id => is_in_choir(db, id))
}

// The same, for the roll.
pub spec fn roll(db: State) -> [Text] {
  db.people.entries().map(((id, _)) => id).filter(id => is_on_roll(db, id))
}

// ## The season

pub spec fn concert_date(db: State, piece_id: Str) -> Date? {
  db.concerts.row((try db.pieces.row(piece_id)).concert_id)?.date
}

pub spec fn is_to_come(db: State, piece_id: Str, today: Date) -> Bool {
  concert_date(db, piece_id) is some(date) and today <= date
}

pub spec fn is_piece(db: State, piece: Piece) -> Bool {
  db.pieces.row(piece.id) is some(saved)
    and db.concerts.row(saved.concert_id)?.title == some(piece.concert)
    and (piece.title == saved.title or piece.title == "{saved.title} ({piece.concert})")
    and saved.needed == piece.needed
    and saved.voices == piece.voices
    and concert_date(db, piece.id) == some(piece.concert_date)
}

// Whether its title has its concert's too, just when another piece that's counted has that title.
pub spec fn is_told_apart(db: State, piece: Piece, today: Date) -> Bool {
  saved = db.pieces.row(piece.id) else return false
  concert = db.concerts.row(saved.concert_id) else return false
  has_namesake = any id: Text {
    id != piece.id
      and is_to_come(db, id, today)
      and db.pieces.row(id) is some(other)
      and unicode.name_key(other.title) == unicode.name_key(saved.title)
  }

  if has_namesake {
    piece.title == "{saved.title} ({concert.title})"
  } else {
    piece.title == saved.title
  }
}

pub spec fn are_pieces_to_come(db: State, pieces: [Piece], today: Date) -> Bool {
  (every piece in pieces { is_piece(db, piece) and is_to_come(db, piece.id, today) })
    and every id: Text {
      if is_to_come(db, id, today) {
        any piece in pieces { piece.id == id }
      }
    }
}

pub spec fn rehearsal(id: Str, saved: state.Rehearsal, clock: LocalTime) -> Rehearsal {
  state.Rehearsal { date, starts, ends, place, is_optional, voices, program, is_canceled } = saved
  has_begun = date < clock.date or (date == clock.date and starts <= clock.time)
  Rehearsal { id, date, starts, ends, place, is_optional, voices, program, is_canceled, has_begun }
}

pub spec fn is_rehearsal(db: State, it: Rehearsal, clock: LocalTime) -> Bool {
  db.rehearsals.row(it.id) is some(saved) and identical(it, rehearsal(it.id, saved, clock))
}

pub spec fn rehearsals(db: State, clock: LocalTime) -> [Rehearsal] {
  db.rehearsals.entries().map(((id, saved)) => rehearsal(id, saved, clock))
}

// However old a rehearsal is, it's there while one of its pieces is counted, and just once.
pub spec fn is_season(db: State, season: Season, clock: LocalTime) -> Bool {
  season.today == clock.date
    and are_pieces_to_come(db, season.pieces, clock.date)
    and (every it in season.rehearsals { is_rehearsal(db, it, clock) })
    and is_permutation(season.rehearsals, rehearsals(db, clock).filter(it => is_listed(it, season)))
}

pub spec fn is_listed(it: Rehearsal, season: Season) -> Bool {
  time.days_between(it.date, season.today) <= 365
    or season.pieces.any(piece => it.program.has(piece.id))
}

// ## Counting

pub spec fn is_called(db: State, singer_id: Str, id: Str, saved: state.Rehearsal) -> Bool {
  db.people.row(singer_id) is some(person)
    and person.latest_seat() is some(seat)
    and (person.voice_at(saved.date, saved.starts) is some(voice) and saved.voices.has(voice))
    and not saved.is_canceled
    and if saved.is_optional {
      db.makeups.row((singer_id, id)) is not none
    } else {
      seat.since <= saved.date
    }
}

pub spec fn is_expected(db: State, singer_id: Str, id: Str, saved: state.Rehearsal) -> Bool {
  is_called(db, singer_id, id, saved)
    and not is_excused(db, singer_id, id)
    and not has_stretch_on(db, singer_id, saved.date, :excused)
}

// Whether everyone is expected at just the same rehearsals, of those that have begun.
pub spec fn keeps_the_past(after: State, before: State, clock: LocalTime) -> Bool {
  every singer_id: Text {
    every id: Text {
      if before.rehearsals.row(id) is some(saved) and rehearsal(id, saved, clock).has_begun {
        is_expected(after, singer_id, id, saved) == is_expected(before, singer_id, id, saved)
      }
    }
  }
}

// The same for every rehearsal, with nothing else changed that `count` goes by.
pub spec fn keeps_attendance(after: State, before: State) -> Bool {
  identical(after.people, before.people)
    and identical(after.rehearsals, before.rehearsals)
    and identical(after.pieces, before.pieces)
    and identical(after.concerts, before.concerts)
    and every singer_id: Text {
      every id: Text {
        if before.rehearsals.row(id) is some(saved) {
          is_expected(after, singer_id, id, saved) == is_expected(before, singer_id, id, saved)
        }
      }
    }
}

// How many rehearsals of the piece they'd have, out of all that were ever saved, if they were also
// excused from those in `missed`.
pub spec fn count(db: State, singer_id: Str, piece_id: Str, missed: [Text]) -> Int {
  opaque
  db.rehearsals.entries().count(((id, saved)) => {
    saved.program.has(piece_id)
      and (concert_date(db, piece_id) is some(date) and saved.date <= date)
      and is_expected(db, singer_id, id, saved)
      and not missed.has(id)
  })
}

// Whether missing those rehearsals would leave them short of the piece, or shorter than they are.
pub spec fn would_cost(db: State, singer_id: Str, piece_id: Str, missed: [Text]) -> Bool {
  gap(db, singer_id, piece_id, missed) > gap(db, singer_id, piece_id, [])
}

pub spec fn gap(db: State, singer_id: Str, piece_id: Str, missed: [Text]) -> Int {
  piece = db.pieces.row(piece_id) else return 0
  seat = db.people.row(singer_id)?.seat else return 0
  if not piece.voices.has(seat.voice) or db.sit_outs.row((singer_id, piece_id)) is not none {
    return 0
  }

  max(0, piece.needed - count(db, singer_id, piece_id, missed))
}

pub spec fn is_no_shorter(after: State, before: State, singer_id: Str, today: Date) -> Bool {
  every id: Text {
    if is_to_come(before, id, today) {
      gap(after, singer_id, id, []) <= gap(before, singer_id, id, [])
    }
  }
}

// ## Turnout

// Whether it has all that decides who is called to the saved rehearsal.
pub spec fn calls_as_saved(db: State, it: Rehearsal) -> Bool {
  db.rehearsals.row(it.id) is some(saved)
    and (it.date, it.starts) == (saved.date, saved.starts)
    and (it.is_optional, it.is_canceled) == (saved.is_optional, saved.is_canceled)
    and it.voices == saved.voices
}

pub spec fn has_asked(db: State, singer_id: Str, id: Str) -> Bool {
  is_on_roll(db, singer_id)
    and db.rehearsals.row(id) is some(saved)
    and is_expected(db, singer_id, id, saved)
    and is_waiting_for(db, singer_id, id)
}

pub spec fn count_asked(db: State, id: Str) -> Int { roll(db).count(it => has_asked(db, it, id)) }

pub spec fn voice_at(db: State, singer_id: Str, saved: state.Rehearsal) -> Voice? {
  (try db.people.row(singer_id)).voice_at(saved.date, saved.starts)
}

// Whether they're called to that rehearsal, with the voice that the asker has there.
pub spec fn is_in_section(db: State, singer_id: Str, asker_id: Str, id: Str) -> Bool {
  db.rehearsals.row(id) is some(saved)
    and voice_at(db, singer_id, saved) == voice_at(db, asker_id, saved)
    and is_called(db, singer_id, id, saved)
}

// Whether they're in that section, and would still be expected if the asker were excused.
pub spec fn is_left(db: State, singer_id: Str, asker_id: Str, id: Str) -> Bool {
  is_in_section(db, singer_id, asker_id, id)
    and singer_id != asker_id
    and db.rehearsals.row(id) is some(saved)
    and is_expected(db, singer_id, id, saved)
}

pub spec fn is_headcount(db: State, asker_id: Str, line: Headcount) -> Bool {
  id = line.rehearsal_id
  (db.rehearsals.row(id) is some(saved) and voice_at(db, asker_id, saved) == some(line.voice))
    and line.called == roll(db).count(it => is_in_section(db, it, asker_id, id))
    and line.left == roll(db).count(it => is_left(db, it, asker_id, id))
    and line.asked == roll(db).count(it => is_left(db, it, asker_id, id) and has_asked(db, it, id))
}
