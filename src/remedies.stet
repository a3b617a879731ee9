// Makeups and sit-outs. They usually come with an absence, but a changed program can leave a singer
// short without one.
import calls { Seen }
import time { Date }
import server/backend { Now, Tx, User }
import ../share/makeups
import ../share/makeups { Remedy }
import ../share/readiness { Singer }
import ../share/season { Piece, Rehearsal, Season }
import ./access
import ./dates
import ./facts
import ./lemmas
import ./news { Fact, Meeting }
import ./reading
import ./state { State }

// How many rehearsals a singer has of a piece.
pub data Tally { piece: Piece, count: Int }

pub fn tallies(season: Season, singer: Singer, pieces: [Piece]) -> List<Tally> {
  claim every it in result {
    pieces.has(it.piece) and it.count == singer.count(season, it.piece)
  }

  claim every piece in pieces {
    any it in result { it.piece == piece }
  }

  pieces.map(piece => Tally { piece, count: singer.count(season, piece) })
}

// All that a choice of remedy depends on. `unsuggested` has the other rehearsals that could be
// booked as a makeup. `days_asked` has just those of their days that a waiting request rules out,
// so that a request for any other day doesn't stop an answer.
pub data Outlook {
  singer: Singer,
  shortfalls: List<Tally>,
  suggestions: List<Rehearsal>,
  unsuggested: List<Rehearsal>,
  days_asked: List<Date>,
}

// `asked` is from `days_asked`, and `away` has the ids of the rehearsals in granted time away.
pub fn Outlook.new(
  season: Season,
  singer: Singer,
  asked: [Date],
  away: [Text],
  short: [Piece],
) -> Outlook {
  claim identical(result.singer, singer)
  claim every it in result.shortfalls {
    short.has(it.piece) and it.count == singer.count(season, it.piece)
  }

  claim every piece in short {
    any it in result.shortfalls { it.piece == piece }
  }

  claim result.suggestions == makeups.suggestions(season, singer, asked, short)

  suggestions = makeups.suggestions(season, singer, asked, short)
  unsuggested = season.rehearsals.filter(
    it => makeups.is_open_to(it, singer) and not away.has(it.id) and not suggestions.has(it)
  )
  days_asked = unsuggested.map(it => it.date).filter(day => asked.has(day))
  Outlook {
    singer,
    shortfalls: tallies(season, singer, short),
    suggestions,
    unsuggested,
    days_asked,
  }
}

export query outlook(user: User, db: State, now: Now, singer_id: Text) -> Outlook {
  spec clock = db.choir.local_time(now)
  claim if succeeds {
    every it in result.shortfalls {
      facts.is_piece(db, it.piece)
        and facts.is_to_come(db, it.piece.id, clock.date)
        and facts.gap(db, singer_id, it.piece.id, []) > 0
        and it.count == facts.count(db, singer_id, it.piece.id, [])
    }
  }

  claim if succeeds {
    every id: Text {
      if facts.is_to_come(db, id, clock.date) and facts.gap(db, singer_id, id, []) > 0 {
        any it in result.shortfalls { it.piece.id == id }
      }
    }
  }

  claim if succeeds {
    every it in result.suggestions { facts.is_free_on(db, singer_id, it.date) }
  }

  (singer, season) = (access.singer(db, user, singer_id), reading.season(db, now))
  proof lemmas.counts_agree(db, season, clock, singer, singer, [])
  short = singer.short_pieces(season)
  prove every id: Text {
    if facts.is_to_come(db, id, clock.date) and facts.gap(db, singer_id, id, []) > 0 {
      any piece in short { piece.id == id }
    }
  }

  requested = reading.requested(db, singer_id)
  found =
    Outlook(season, singer, makeups.days_asked(season, singer, requested), requested.away, short)
  proof lemmas.days_are_free(db, season, clock, singer, requested, found.suggestions)
  found
}

export mutation arrange(
  user: User,
  edit db: State,
  edit tx: Tx,
  seen: Seen<Outlook>,
  remedy: Remedy,
) {
  access.permit(user, :manage)
  current = outlook(user, db, tx.now, seen.value.singer.id)
  seen.check_unchanged(current)
  if remedy == Remedy {} {
    fail calls.invalid("Choose a makeup, or a piece to sit out.")
  }

  save(edit db, tx.now, current.singer, remedy, for_absence: none)
  news.tell(edit tx, current.singer.id, news_of(remedy))
}

pub fn news_of(remedy: Remedy) -> List<Fact> {
  remedy.makeups.map(id => Fact.makeup(id, true))
    + remedy.sit_outs.map(id => Fact.sit_out(id, true))
}

pub fn save(edit db: State, now: Moment, singer: Singer, remedy: Remedy, for_absence: Text?) {
  for id in remedy.makeups {
    saved = db.rehearsals.get(id) else fail calls.not_found("That rehearsal has been deleted.")
    if not makeups.is_open_to(reading.rehearsal(id, saved, db.choir.local_time(now)), singer) {
      fail calls.invalid(
        "The rehearsal on {dates.of_rehearsal(db, saved)} isn't open to {singer.name} as a makeup."
      )
    }

    if db.has_stretch_on(singer.id, saved.date, :excused) {
      fail calls.invalid("{dates.in_words(saved.date)} is in {singer.name}'s time away.")
    }

    db.makeups.put((singer.id, id), state.Arrangement { for_absence })
  }

  for id in remedy.sit_outs {
    piece = db.pieces.get(id) else fail calls.not_found("That piece has been deleted.")
    if not piece.voices.has(singer.voice) {
      counted = reading.named_pieces(db, db.choir.local_time(now).date)
      title = counted.first_where(it => it.id == id)?.title else piece.title
      fail calls.invalid("{singer.name} doesn't sing in {title}.")
    }

    db.sit_outs.put((singer.id, id), state.Arrangement { for_absence })
  }
}

// ## Releasing one

// Each case has the id of a rehearsal or a piece.
pub type Subject = makeup(Text) | sit_out(Text)

// One that `is_spare` could be released, by itself, and leave the singer no shorter of anything.
pub data Arrangement { singer_id: Text, subject: Subject, for_absence: Text?, is_spare: Bool }

// Whether the makeup's rehearsal is now regular, or they could miss it at no cost. Or whether
// they've rehearsed enough to sing the piece, or it isn't for their voice.
pub spec fn Subject.is_unneeded(self, season: Season, singer: Singer) -> Bool {
  match self {
    :makeup(id) => (any it in season.rehearsals { it.id == id and not it.is_optional })
      or (singer.missing([id]) returns _ and every piece in season.pieces {
        singer.missing([id]).gap(season, piece) <= singer.gap(season, piece)
      })
    :sit_out(id) => any piece in season.pieces {
      piece.id == id
        and (singer.count(season, piece) >= piece.needed or not piece.voices.has(singer.voice))
    }
  }
}

pub fn arrangements(db: State, season: Season, singer: Singer) -> List<Arrangement> {
  claim every it in result {
    it.singer_id == singer.id and (not it.is_spare or it.subject.is_unneeded(season, singer))
  }

  booked = season.rehearsals.filter_map(it => Arrangement {
    singer_id: singer.id,
    subject: :makeup(it.id),
    for_absence: (try db.makeups.get((singer.id, it.id))).for_absence,
    is_spare: not it.has_begun
      and (not it.is_optional or singer.cost_of_missing(season, [it.id]).is_empty()),
  })

  dropped = season.pieces.filter_map(it => Arrangement {
    singer_id: singer.id,
    subject: :sit_out(it.id),
    for_absence: (try db.sit_outs.get((singer.id, it.id))).for_absence,
    is_spare: singer.count(season, it) >= it.needed or not it.voices.has(singer.voice),
  })

  booked + dropped
}

export mutation release(user: User, edit db: State, edit tx: Tx, seen: Seen<Arrangement>) {
  spec clock = (old db).choir.local_time(old tx.now)

  // Releasing what was shown as spare leaves the singer no shorter of any piece.
  claim if succeeds and seen.value.is_spare {
    facts.is_no_shorter(db, old db, seen.value.singer_id, clock.date)
  }

  // Nor does any release forget a date that they can't come to, which could then be suggested.
  claim if succeeds {
    every id: Text {
      facts.is_excused(db, seen.value.singer_id, id)
        == facts.is_excused(old db, seen.value.singer_id, id)
    } and identical(db.stretches, (old db).stretches)
  }

  access.permit(user, :manage)
  singer = access.singer(db, user, seen.value.singer_id)
  season = reading.season(db, tx.now)
  current = arrangements(db, season, singer).first_where(it => it.subject == seen.value.subject)
    else fail calls.not_found("That has already been released.")
  seen.check_unchanged(current)
  remove(edit db, singer.id, current.subject)
  proof if current.is_spare {
    lemmas.release_is_harmless(db, old db, season, clock, singer, current.subject)
  }

  match current.subject {
    :makeup(id) => news.tell(
      edit tx,
      singer.id,
      [:makeup(id, false)],
      as_queued: season.rehearsal(id).map(it => Meeting.of(it)),
    )
    :sit_out(id) => news.tell(edit tx, singer.id, [:sit_out(id, false)])
  }
}

fn remove(edit db: State, singer_id: Str, subject: Subject) {
  claim subject.is_all_they_lose(db, old db, singer_id)

  match subject {
    :makeup(id) => {
      db.makeups.remove((singer_id, id))

      // A request to miss a makeup needs no answer once they aren't booked there. One that was
      // granted stays, since they still can't come.
      is_granted = db.absences.get((singer_id, id))?.status is some(:excused)
      if db.rehearsals.get(id)?.is_optional == true and not is_granted {
        db.remove_absence((singer_id, id))
      }
    }
    :sit_out(id) => db.sit_outs.remove((singer_id, id))
  }
}

// Whether nothing else has changed that the singer's gaps depend on.
pub spec fn Subject.is_all_they_lose(self, after: State, before: State, singer_id: Str) -> Bool {
  identical(after.people, before.people)
    and identical(after.concerts, before.concerts)
    and identical(after.pieces, before.pieces)
    and identical(after.rehearsals, before.rehearsals)
    and identical(after.stretches, before.stretches)
    and (every id: Text {
      facts.is_excused(after, singer_id, id) == facts.is_excused(before, singer_id, id)
    })
    and (every id: Text {
      self == :makeup(id)
        or (identical(after.makeups.row((singer_id, id)), before.makeups.row((singer_id, id)))
          and identical(after.absences.row((singer_id, id)), before.absences.row((singer_id, id))))
    })
    and every id: Text {
      self == :sit_out(id)
        or identical(after.sit_outs.row((singer_id, id)), before.sit_outs.row((singer_id, id)))
    }
}
