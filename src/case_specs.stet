// What the claims about a case hold it to. None of this is ever run.
part of cases

// Whether `shortfalls` has just the pieces that the absence would leave shorter, each with the
// count that the saved rows give.
pub spec fn is_true_warning(
  db: State,
  today: time.Date,
  absence: Absence,
  shortfalls: [Tally],
) -> Bool {
  (singer_id, dates_missed) = (absence.singer_id, facts.asked_for(db, absence.id, absence.stretch))
  (every it in shortfalls {
    facts.is_piece(db, it.piece)
      and it.count == facts.count(db, singer_id, it.piece.id, dates_missed)
      and facts.would_cost(db, singer_id, it.piece.id, dates_missed)
  })
    and every id: Text {
      if facts.is_to_come(db, id, today) and facts.would_cost(db, singer_id, id, dates_missed) {
        any it in shortfalls { it.piece.id == id }
      }
    }
}

// Whether its warning and each of its tallies are what the saved rows give.
pub spec fn Case.is_accurate(self, db: State, today: time.Date) -> Bool {
  is_true_warning(db, today, @absence, @outlook.shortfalls) and every it in @missed {
    it.count == facts.count(
      db,
      @absence.singer_id,
      it.piece.id,
      facts.asked_for(db, @absence.id, @absence.stretch),
    )
  }
}

// Whether each regular rehearsal that it lists has a headcount, and it's what the saved rows give.
pub spec fn Case.has_true_lines(self, db: State) -> Bool {
  @headcounts.map(it => it.rehearsal_id)
      == @rehearsals.filter(it => not it.is_optional).map(it => it.id)
    and every it in @headcounts { facts.is_headcount(db, @absence.singer_id, it) }
}

// Whether it's that singer's waiting request, with their voice and its rehearsals as they're saved.
pub spec fn Case.is_from(self, db: State, singer_id: Str) -> Bool {
  @absence.singer_id == singer_id
    and @outlook.singer.id == singer_id
    and db.people.row(singer_id)?.seat?.voice == some(@outlook.singer.voice)
    and (if @absence.stretch is some(days) {
      db.stretches.row((singer_id, @absence.id)) is some(saved)
        and saved.status is :waiting
        and saved.days == days
    } else {
      db.absences.row((singer_id, @absence.id))?.status == some(:waiting)
    })
    and every it in @rehearsals { facts.calls_as_saved(db, it) }
}

spec fn is_for(absence: Absence, rehearsal: Rehearsal) -> Bool {
  days = absence.stretch else return rehearsal.id == absence.id
  days.first <= rehearsal.date and rehearsal.date <= days.last
}

// Like `is_accurate`, but for a season and a singer that have been read.
pub spec fn Case.fits(self, season: Season, singer: Singer) -> Bool {
  absent = @outlook.singer
  identical(absent, Singer { ..singer, excused: absent.excused })
    and (every id: Text {
      absent.excused.has(id) == (singer.excused.has(id) or @rehearsals.any(it => it.id == id))
    })
    and (every it in @rehearsals { season.rehearsals.has(it) and is_for(@absence, it) })
    and (every it in season.rehearsals {
      if is_for(@absence, it) and singer.is_expected(it) { absent.excused.has(it.id) }
    })
    and (every it in @outlook.shortfalls {
      season.pieces.has(it.piece)
        and it.count == absent.count(season, it.piece)
        and absent.gap(season, it.piece) > singer.gap(season, it.piece)
    })
    and (every piece in season.pieces {
      if absent.gap(season, piece) > singer.gap(season, piece) {
        any it in @outlook.shortfalls { it.piece == piece }
      }
    })
    and every it in @missed {
      season.pieces.has(it.piece) and it.count == absent.count(season, it.piece)
    }
}
