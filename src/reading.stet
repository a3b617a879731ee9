// Turns saved rows into the plain values that the files in share/ work on.
import time
import unicode
import zone { LocalTime }
import ../share/makeups { Requested }
import ../share/readiness { Singer }
import ../share/season { Piece, Rehearsal, Season }
import ../share/values { Status }
import ./facts
import ./state { Arrangements, State }

// An older rehearsal leaves the season, unless it covers a piece that's still to be performed.
pub const days_remembered = 365

pub fn season(db: State, now: Moment) -> Season {
  claim facts.is_season(db, result, db.choir.local_time(now))
  claim every it in result.pieces { facts.is_told_apart(db, it, result.today) }

  clock = db.choir.local_time(now)
  pieces = named_pieces(db, clock.date)
  all = db.rehearsals.all().to_list().map(((id, saved)) => rehearsal(id, saved, clock))
  prove identical(all, facts.rehearsals(db, clock))
  var rehearsals = all.filter(
    it => time.days_between(it.date, clock.date) <= days_remembered
      or pieces.any(piece => it.program.has(piece.id))
  )
  rehearsals.sort_by(it => (it.date, it.starts))
  Season { today: clock.date, pieces, rehearsals }
}

// The pieces that are still counted. Those that share a title are named with their concerts.
pub fn named_pieces(db: State, today: time.Date) -> List<Piece> {
  claim facts.are_pieces_to_come(db, result, today)
  claim every it in result { facts.is_told_apart(db, it, today) }

  keyed = pieces_to_come(db, today).map(it => (unicode.name_key(it.title), copy it))
  keyed.map(((key, piece)) => {
    has_namesake = keyed.any(((other_key, other)) => other_key == key and other.id != piece.id)
    if has_namesake {
      Piece { ..copy piece, title: "{piece.title} ({piece.concert})" }
    } else {
      copy piece
    }
  })
}

fn pieces_to_come(db: State, today: time.Date) -> List<Piece> {
  claim facts.are_pieces_to_come(db, result, today)
  claim every it in result { db.pieces.row(it.id)?.title == some(it.title) }

  var pieces = List<Piece>()
  rows = db.pieces.all().to_list()
  for done, (id, saved) in rows {
    invariant every it in pieces {
      facts.is_piece(db, it)
        and facts.is_to_come(db, it.id, today)
        and db.pieces.row(it.id)?.title == some(it.title)
    }

    invariant every i in 0..done {
      if facts.is_to_come(db, rows[i].0, today) {
        any it in pieces { it.id == rows[i].0 }
      }
    }

    state.Piece { concert_id, title, composer, needed, voices } = saved
    concert = db.concerts.get(concert_id) else panic("every piece is in a concert")
    if concert.date < today { continue }
    pieces.push(Piece {
      id,
      title,
      composer,
      needed,
      voices,
      concert: concert.title,
      concert_date: concert.date,
    })
  }

  prove facts.are_pieces_to_come(db, pieces, today)
  pieces.sorted_by(piece => piece.concert_date)
}

pub fn rehearsal(id: Str, saved: state.Rehearsal, clock: LocalTime) -> Rehearsal {
  claim identical(result, facts.rehearsal(id, saved, clock))

  listed(id, saved, saved.has_begun(clock))
}

fn listed(id: Str, saved: state.Rehearsal, has_begun: Bool) -> Rehearsal {
  state.Rehearsal { date, starts, ends, place, is_optional, voices, program, is_canceled } = saved
  Rehearsal { id, date, starts, ends, place, is_optional, voices, program, is_canceled, has_begun }
}

// Returns none for someone who has no part, or has left.
pub fn singer(db: State, id: Str) -> Singer? {
  claim (result is not none) == facts.is_in_choir(db, id)
  claim if result is some(it) { it.id == id and facts.is_singer(db, it) }

  found = try on_roll(db, id)
  if found.has_part { found } else { none }
}

// The same, but also for someone who has lost their part, since they were at earlier rehearsals.
pub fn on_roll(db: State, id: Str) -> Singer? {
  claim (result is not none) == facts.is_on_roll(db, id)
  claim if result is some(it) { it.id == id and facts.is_as_saved(db, it) }

  person = try db.people.get(id)
  state.Seat { voice, since } = try person.latest_seat()
  if person.has_left { return none }
  var found = Singer {
    id,
    name: person.name,
    voice,
    since,
    has_part: person.seat is not none,
    former_voices: person.former_voices,
    excused: requests_with(db, id, :excused),
    makeups: subjects(db.makeups, id),
    sit_outs: subjects(db.sit_outs, id),
  }

  // The conductor is sent this, so time away has to look like single dates. It adds only the
  // rehearsals that they're called to, once each, and in the same order.
  missed = in_stretches(db, id, :excused).filter(it => {
    // There's no clock here. Whether it has begun has no bearing on who is expected, so either
    // value would do.
    db.rehearsals.get(it) is some(saved) and found.is_expected(listed(it, saved, has_begun: false))
  })

  found.excused.extend(missed)
  found.excused.sort()
  found
}

// The ids of the rehearsals that they've asked to miss, and had that outcome for.
fn requests_with(db: State, singer_id: Str, status: Status) -> List<Text> {
  claim every id: Text {
    result.has(id) == (db.absences.row((singer_id, id))?.status == some(status))
  }

  asked = db.absences.all().under(singer_id).keys().map(key => copy key.1)
  prove every id: Text {
    asked.has(id) == (db.absences.row((singer_id, id)) is not none)
  }

  asked.filter(id => db.absences.get((singer_id, id))?.status == status)
}

// The ids of all the rehearsals on the days of their stretches that have had that outcome.
fn in_stretches(db: State, singer_id: Str, status: Status) -> List<Text> {
  claim every id: Text {
    result.has(id) == facts.is_in_stretch(db, singer_id, id, status)
  }

  stretches = db.stretches_of(singer_id, status)
  if stretches.is_empty() { return [] }
  db.rehearsals.all()
    .to_list()
    .filter(((_, saved)) => stretches.any(((_, days)) => days.has(saved.date)))
    .map(((id, _)) => copy id)
}

pub fn requested(db: State, singer_id: Str) -> Requested {
  claim facts.is_requested(db, singer_id, result)

  Requested { waiting: waiting(db, singer_id), away: in_stretches(db, singer_id, :excused) }
}

// The ids of the rehearsals that they have a waiting request for, as a single date or as time away.
pub fn waiting(db: State, singer_id: Str) -> List<Text> {
  claim every id: Text { result.has(id) == facts.is_waiting_for(db, singer_id, id) }

  requests_with(db, singer_id, :waiting) + in_stretches(db, singer_id, :waiting)
}

// Whether the day is neither past, nor one on which a rehearsal that they're called to has begun.
pub fn is_ahead(db: State, singer_id: Str, day: time.Date, clock: LocalTime) -> Bool {
  // The rule and the mutations both call this, so only this claim would notice a mistake in it.
  claim result
    == (facts.is_in_choir(db, singer_id) and clock.date <= day and every id: Text {
      if db.rehearsals.row(id) is some(saved) and saved.date == day and saved.has_begun(clock) {
        not facts.is_called(db, singer_id, id, saved)
      }
    })

  found = singer(db, singer_id) else return false
  that_day = db.rehearsals.all_with_key(it => it.date, day).to_list()
  found.can_ask_for(day, clock.date, that_day.map(((id, saved)) => rehearsal(id, saved, clock)))
}

fn subjects(arranged: Arrangements, singer_id: Str) -> List<Text> {
  claim every id: Text {
    result.has(id) == (arranged.row((singer_id, id)) is not none)
  }

  arranged.all().under(singer_id).keys().map(key => copy key.1)
}

// The choir, which is everyone who has a part now. It's in order of voice, and then of name.
pub fn singers(db: State) -> List<Singer> {
  claim facts.is_whole_choir(db, result)
  claim is_permutation(result.map(it => it.id), facts.choir(db))

  ids = db.people.all().keys()
  all = ids.filter_map(id => singer(db, id))
  prove all.map(it => it.id) == ids.filter(id => facts.is_in_choir(db, id))
  prove all.map(it => it.id) == facts.choir(db)
  all.sorted_by(it => (Int(it.voice), unicode.name_key(it.name)))
}

// Everyone who has a part or has had one, and hasn't left.
pub fn roll(db: State) -> List<Singer> {
  claim every it in result { facts.is_as_saved(db, it) }
  claim result.map(it => it.id) == facts.roll(db)
  claim every id: Text {
    if facts.is_on_roll(db, id) {
      any it in result { it.id == id }
    }
  }

  ids = db.people.all().keys()
  all = ids.filter_map(id => on_roll(db, id))
  prove all.map(it => it.id) == ids.filter(id => facts.is_on_roll(db, id))
  all
}
