// Turns saved rows into the plain values that the files in share/ work on.
import time
import unicode
import zone { LocalTime }
import ../share/readiness { Singer }
import ../share/season { Piece, Rehearsal, Season }
import ./state { State }

// An older rehearsal leaves the season, unless it covers a piece that's still to be performed.
pub const days_remembered = 365

pub fn season(db: State, now: Moment) -> Season {
  clock = db.choir.local_time(now)
  pieces = pieces_to_come(db, clock.date)
  var rehearsals = db.rehearsals.all().map(row => rehearsal(row.key(), row.value(), clock))
  rehearsals.retain(
    it => time.days_between(it.date, clock.date) <= days_remembered
      or pieces.any(piece => it.program.has(piece.id))
  )
  rehearsals.sort_by(it => (it.date, it.starts))
  Season { today: clock.date, pieces, rehearsals }
}

fn pieces_to_come(db: State, today: time.Date) -> List<Piece> {
  var pieces = List<Piece>()
  for row in db.pieces.all() {
    state.Piece { concert_id, title, composer, needed, voices } = row.value()
    concert = db.concerts.get(concert_id) else panic("every piece is in a concert")
    if concert.date < today { continue }
    pieces.push(Piece {
      id: row.key(),
      title,
      composer,
      needed,
      voices,
      concert: concert.title,
      concert_date: concert.date,
    })
  }

  pieces.sorted_by(piece => piece.concert_date)
}

pub fn rehearsal(id: Str, saved: state.Rehearsal, clock: LocalTime) -> Rehearsal {
  state.Rehearsal { date, starts, ends, place, is_optional, voices, program, is_canceled } = saved
  has_begun = saved.has_begun(clock)
  Rehearsal { id, date, starts, ends, place, is_optional, voices, program, is_canceled, has_begun }
}

// Returns none for someone who has no part, or has left.
pub fn singer(db: State, id: Str) -> Singer? {
  person = try db.people.get(id)
  state.Seat { voice, since } = try person.seat
  if person.has_left { return none }
  absences = db.absences.all().under(id).to_list()
  Singer {
    id,
    name: person.name,
    voice,
    since,
    excused: absences.filter(((_, it)) => it.status is :excused).map(((key, _)) => copy key.1),
    makeups: db.makeups.all().under(id).keys().map(key => copy key.1),
    sit_outs: db.sit_outs.all().under(id).keys().map(key => copy key.1),
  }
}

// In order of voice, and then of name.
pub fn singers(db: State) -> List<Singer> {
  all = db.people.all().keys().filter_map(id => singer(db, id))
  all.sorted_by(it => (Int(it.voice), unicode.name_key(it.name)))
}
