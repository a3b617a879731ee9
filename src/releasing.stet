// Which of a singer's makeups and sit-outs are no longer needed, and releasing one.
part of remedies

// Each case has the id of a rehearsal or a piece.
pub type Subject = makeup(Text) | sit_out(Text)

// One that `is_spare` could be released, by itself, and leave the singer no shorter of anything.
pub data Arrangement { singer_id: Text, subject: Subject, for_absence: Text?, is_spare: Bool }

// Whether the makeup's rehearsal is now regular, or they could miss it at no cost. Or whether
// they've rehearsed enough to sing the piece, or it isn't for their voice.
pub spec fn Subject.is_unneeded(self, season: Season, singer: Singer) -> Bool {
  match self {
    :makeup(id) => (any it in season.rehearsals { it.id == id and not it.is_optional })
      or (singer.missing([id]) returns _ and every piece in season.pieces {
        singer.missing([id]).gap(season, piece) <= singer.gap(season, piece)
      })
    :sit_out(id) => any piece in season.pieces {
      piece.id == id
        and (singer.count(season, piece) >= piece.needed or not piece.voices.has(singer.voice))
    }
  }
}

pub fn arrangements(db: State, season: Season, singer: Singer) -> List<Arrangement> {
  claim every it in result {
    it.singer_id == singer.id and (not it.is_spare or it.subject.is_unneeded(season, singer))
  }

  booked = season.rehearsals.filter_map(it => Arrangement {
    singer_id: singer.id,
    subject: :makeup(it.id),
    for_absence: (try db.makeups.get((singer.id, it.id))).for_absence,
    is_spare: not it.has_begun
      and (not it.is_optional or singer.cost_of_missing(season, [it.id]).is_empty()),
  })

  dropped = season.pieces.filter_map(it => Arrangement {
    singer_id: singer.id,
    subject: :sit_out(it.id),
    for_absence: (try db.sit_outs.get((singer.id, it.id))).for_absence,
    is_spare: singer.count(season, it) >= it.needed or not it.voices.has(singer.voice),
  })

  booked + dropped
}

export mutation release(user: User, edit db: State, edit tx: Tx, seen: Seen<Arrangement>) {
  spec clock = (old db).choir.local_time(old tx.now)

  // Releasing what was shown as spare leaves the singer no shorter of any piece.
  claim if succeeds and seen.value.is_spare {
    facts.is_no_shorter(db, old db, seen.value.singer_id, clock.date)
  }

  // Nor does any release forget a date that they can't come to, which could then be suggested.
  claim if succeeds {
    every id: Text {
      facts.is_excused(db, seen.value.singer_id, id)
        == facts.is_excused(old db, seen.value.singer_id, id)
    } and identical(db.stretches, (old db).stretches)
  }

  access.permit(user, :manage)
  singer = access.singer(db, user, seen.value.singer_id)
  season = reading.season(db, tx.now)
  current = arrangements(db, season, singer).first_where(it => it.subject == seen.value.subject)
    else fail calls.not_found("That has already been released.")
  seen.check_unchanged(current)
  remove(edit db, singer.id, current.subject)
  proof if current.is_spare {
    lemmas.release_is_harmless(db, old db, season, clock, singer, current.subject)
  }

  match current.subject {
    :makeup(id) => news.tell(
      edit tx,
      singer.id,
      [:makeup(id, false)],
      as_queued: season.rehearsal(id).map(it => Meeting.of(it)),
    )
    :sit_out(id) => news.tell(edit tx, singer.id, [:sit_out(id, false)])
  }
}

fn remove(edit db: State, singer_id: Str, subject: Subject) {
  claim subject.is_all_they_lose(db, old db, singer_id)

  match subject {
    :makeup(id) => {
      db.makeups.remove((singer_id, id))

      // A request to miss a makeup needs no answer once they aren't booked there. One that was
      // granted stays, since they still can't come.
      is_granted = db.absences.get((singer_id, id))?.status is some(:excused)
      if db.rehearsals.get(id)?.is_optional == true and not is_granted {
        db.remove_absence((singer_id, id))
      }
    }
    :sit_out(id) => db.sit_outs.remove((singer_id, id))
  }
}

// Whether nothing else has changed that the singer's gaps depend on.
pub spec fn Subject.is_all_they_lose(self, after: State, before: State, singer_id: Str) -> Bool {
  identical(after.people, before.people)
    and identical(after.concerts, before.concerts)
    and identical(after.pieces, before.pieces)
    and identical(after.rehearsals, before.rehearsals)
    and identical(after.stretches, before.stretches)
    and (every id: Text {
      facts.is_excused(after, singer_id, id) == facts.is_excused(before, singer_id, id)
    })
    and (every id: Text {
      self == :makeup(id)
        or (identical(after.makeups.row((singer_id, id)), before.makeups.row((singer_id, id)))
          and identical(after.absences.row((singer_id, id)), before.absences.row((singer_id, id))))
    })
    and every id: Text {
      self == :sit_out(id)
        or identical(after.sit_outs.row((singer_id, id)), before.sit_outs.row((singer_id, id)))
    }
}
