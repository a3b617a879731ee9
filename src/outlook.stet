// A singer's shortfalls, and the rehearsals that could be booked to repair them.
part of remedies

// How many rehearsals a singer has of a piece.
pub data Tally { piece: Piece, count: Int }

pub fn tallies(season: Season, singer: Singer, pieces: [Piece]) -> List<Tally> {
  claim every it in result {
    pieces.has(it.piece) and it.count == singer.count(season, it.piece)
  }

  claim every piece in pieces {
    any it in result { it.piece == piece }
  }

  pieces.map(piece => Tally { piece, count: singer.count(season, piece) })
}

// All that a choice of remedy depends on. `unsuggested` has the other rehearsals that could be
// booked as a makeup. `days_asked` has just those of their days that a waiting request rules out,
// so that a request for any other day doesn't stop an answer.
pub data Outlook {
  singer: Singer,
  shortfalls: List<Tally>,
  suggestions: List<Rehearsal>,
  unsuggested: List<Rehearsal>,
  days_asked: List<Date>,
}

// `asked` is from `days_asked`, and `away` has the ids of the rehearsals in granted time away.
pub fn Outlook.new(
  season: Season,
  singer: Singer,
  asked: [Date],
  away: [Text],
  short: [Piece],
) -> Outlook {
  claim identical(result.singer, singer)
  claim every it in result.shortfalls {
    short.has(it.piece) and it.count == singer.count(season, it.piece)
  }

  claim every piece in short {
    any it in result.shortfalls { it.piece == piece }
  }

  claim result.suggestions == makeups.suggestions(season, singer, asked, short)

  suggestions = makeups.suggestions(season, singer, asked, short)
  unsuggested = season.rehearsals.filter(
    it => makeups.is_open_to(it, singer) and not away.has(it.id) and not suggestions.has(it)
  )
  days_asked = unsuggested.map(it => it.date).filter(day => asked.has(day))
  Outlook {
    singer,
    shortfalls: tallies(season, singer, short),
    suggestions,
    unsuggested,
    days_asked,
  }
}

export query outlook(user: User, db: State, now: Now, singer_id: Text) -> Outlook {
  spec clock = db.choir.local_time(now)
  claim if succeeds {
    every it in result.shortfalls {
      facts.is_piece(db, it.piece)
        and facts.is_to_come(db, it.piece.id, clock.date)
        and facts.gap(db, singer_id, it.piece.id, []) > 0
        and it.count == facts.count(db, singer_id, it.piece.id, [])
    }
  }

  claim if succeeds {
    every id: Text {
      if facts.is_to_come(db, id, clock.date) and facts.gap(db, singer_id, id, []) > 0 {
        any it in result.shortfalls { it.piece.id == id }
      }
    }
  }

  claim if succeeds {
    every it in result.suggestions { facts.is_free_on(db, singer_id, it.date) }
  }

  (singer, season) = (access.singer(db, user, singer_id), reading.season(db, now))
  proof lemmas.counts_agree(db, season, clock, singer, singer, [])
  short = singer.short_pieces(season)
  prove every id: Text {
    if facts.is_to_come(db, id, clock.date) and facts.gap(db, singer_id, id, []) > 0 {
      any piece in short { piece.id == id }
    }
  }

  requested = reading.requested(db, singer_id)
  found =
    Outlook(season, singer, makeups.days_asked(season, singer, requested), requested.away, short)
  proof lemmas.days_are_free(db, season, clock, singer, requested, found.suggestions)
  found
}
