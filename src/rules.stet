// The rules about saved data. A change that breaks one saves nothing, and each `proved require`
// also has `stet prove` show that no mutation ever tries to.
part of state

pub State is saved_state.Stored {
  keeps_members = true
  keeps_jobs = true
  staff_role = Role.secretary.rank()  // The lowest rank for an export that takes `Staff`.

  fn rules(before: State, after: State, edit tx: saved_state.Tx) {
    // A new table won't compile until it's listed here, as a reminder to give it a rule.
    State {
      choir,
      people,
      concerts,
      pieces,
      rehearsals,
      absences,
      notes,
      makeups,
      stretches,
      stretch_notes,
      sit_outs,
    } = after

    is_secretary = tx.role >= Role.secretary.rank()

    only_joins = people.all_changes(before.people, (id, old_row, person) => {
      id == tx.user_id
        and old_row is none
        and person is some(newcomer)
        and newcomer.seat is none
        and newcomer.lost_seat is none
    })

    kept_parts = tx.keeps_rule("only the secretary gives out parts", is_secretary or only_joins)
    proved require kept_parts

    lists_stay = choir == before.choir
      and concerts.all_changes(before.concerts, (_, _, _) => false)
      and pieces.all_changes(before.pieces, (_, _, _) => false)
      and rehearsals.all_changes(before.rehearsals, (_, _, _) => false)
    kept_lists = tx.keeps_rule("only the secretary changes the lists", is_secretary or lists_stay)
    proved require kept_lists

    only_asks = absences.all_new_values(before.absences, it => it.status, it => it is :waiting)
      and stretches.all_new_values(before.stretches, it => it.status, it => it is :waiting)
    kept_answers = tx.keeps_rule("only the secretary answers a request", is_secretary or only_asks)
    proved require kept_answers

    only_own = absences.all_changes(before.absences, (key, _, _) => key.0 == tx.user_id)
      and notes.all_changes(before.notes, (key, _, _) => key.0 == tx.user_id)
      and stretches.all_changes(before.stretches, (key, _, _) => key.0 == tx.user_id)
      and stretch_notes.all_changes(before.stretch_notes, (key, _, _) => key.0 == tx.user_id)
    kept_own = tx.keeps_rule("a singer changes only their own requests", is_secretary or only_own)
    proved require kept_own

    none_asked = absences.all_changes(before.absences, (_, _, _) => false)
      and notes.all_changes(before.notes, (_, _, _) => false)
      and stretches.all_changes(before.stretches, (_, _, _) => false)
      and stretch_notes.all_changes(before.stretch_notes, (_, _, _) => false)
    kept_askers = tx.keeps_rule(
      "only a singer or the secretary changes a request",
      is_secretary or tx.role == Role.singer.rank() or none_asked,
    )
    proved require kept_askers

    in_time = absences.all_changes(before.absences, (key, _, _) => {
      rehearsals.get(key.1) is some(missed) and not missed.has_begun(choir.local_time(tx.now))
    })
      and notes.all_changes(before.notes, (key, _, _) => {
        rehearsals.get(key.1) is some(missed) and not missed.has_begun(choir.local_time(tx.now))
      })

    kept_in_time = tx.keeps_rule("a singer can't change the past", is_secretary or in_time)
    proved require kept_in_time

    days_are_ahead = stretches.all_changes(before.stretches, (key, old_row, row) => {
      match (old_row, row) {
        (none, some(it)) | (some(it), none) =>
          reading.is_ahead(before, key.0, it.days.first, choir.local_time(tx.now))
        (some(was), some(it)) => it.days.first == was.days.first
          and it.days.last < was.days.last
          and it.days.last.plus_days(1) is some(back)
          and reading.is_ahead(before, key.0, back, choir.local_time(tx.now))
        else => false
      }
    })
      and stretch_notes.all_changes(before.stretch_notes, (key, _, _) => {
        stretches.has(key) != before.stretches.has(key)
      })

    kept_ahead = tx.keeps_rule(
      "a singer only asks for, or gives up, days that are still ahead",
      is_secretary or days_are_ahead,
    )
    proved require kept_ahead

    none_arranged = makeups.all_changes(before.makeups, (_, _, _) => false)
      and sit_outs.all_changes(before.sit_outs, (_, _, _) => false)
    kept_remedies = tx.keeps_rule(
      "only the secretary arranges makeups and sit-outs",
      is_secretary or none_arranged,
    )
    proved require kept_remedies

    are_open = makeups.all_changes(before.makeups, (key, _, row) => {
      row is none
        or (rehearsals.get(key.1) is some(booked)
          and booked.is_optional
          and not booked.is_canceled
          and not booked.has_begun(choir.local_time(tx.now))
          and people.get(key.0)?.seat is some(seat)
          and booked.voices.has(seat.voice)
          and not after.has_stretch_on(key.0, booked.date, :excused))
    })

    kept_open = tx.keeps_rule("a makeup is booked only where the singer can still go", are_open)
    proved require kept_open

    dates_stay = rehearsals.all_changes(before.rehearsals, (id, old_row, new_row) => {
      old_row is none or old_row?.date == new_row?.date or not before.has_plans(id)
    })

    kept_dates = tx.keeps_rule("a rehearsal that's in someone's plans keeps its date", dates_stay)
    proved require kept_dates

    offers_stay = rehearsals.all_changes(before.rehearsals, (id, old_row, new_row) => {
      is_moved = old_row is some(was) and new_row is some(row) and was.date != row.date
      not is_moved
        or not (absences.all().values().any(it => it.offers.has(id))
          or stretches.all().values().any(it => it.offers.has(id)))
    })

    tx.guard_rule("an offer to come isn't carried to another day", offers_stay)
  }

  // A reference has two halves, since it's broken by saving a row or by removing what that names.
  fn invariants(before: State, after: State, edit checks: saved_state.Checks) {
    State { concerts, pieces, rehearsals, absences, notes, makeups, sit_outs, .. } = after
    State { stretches, stretch_notes, .. } = after

    have_concerts = pieces.all_new_values(
      before.pieces,
      it => it.concert_id,
      id => concerts.has(id),
    )
      and concerts.all_changes(before.concerts, (id, _, _) => {
        concerts.has(id) or pieces.count_by(it => it.concert, id) == 0
      })

    kept_concerts = checks.keeps_rule("every piece is in a concert", have_concerts)
    proved require kept_concerts

    have_rehearsals = absences.all_changes(before.absences, (key, old_row, _) => {
      old_row is not none or rehearsals.has(key.1)
    })
      and makeups.all_changes(
        before.makeups,
        (key, old_row, _) => old_row is not none or rehearsals.has(key.1),
      )
      and rehearsals.all_changes(before.rehearsals, (id, _, _) => {
        rehearsals.has(id) or not after.has_plans(id)
      })

    kept_rehearsals = checks.keeps_rule("no plan is for a rehearsal that's gone", have_rehearsals)
    proved require kept_rehearsals

    have_pieces = sit_outs.all_changes(before.sit_outs, (key, old_row, _) => {
      old_row is not none or pieces.has(key.1)
    })
      and pieces.all_changes(before.pieces, (id, _, _) => {
        pieces.has(id) or sit_outs.count_by(it => it.subject, id) == 0
      })

    kept_pieces = checks.keeps_rule("nobody sits out a piece that's gone", have_pieces)
    proved require kept_pieces

    // Editing a request can't part it from its reason.
    notes_match = absences.all_changes(before.absences, (key, old_row, row) => {
      (old_row is not none and row is not none) or absences.has(key) == notes.has(key)
    })
      and notes.all_changes(before.notes, (key, _, note) => {
        absences.has(key) == notes.has(key) and (note is none or note?.owner == key.0)
      })
      and stretches.all_changes(before.stretches, (key, old_row, row) => {
        (old_row is not none and row is not none) or stretches.has(key) == stretch_notes.has(key)
      })
      and stretch_notes.all_changes(before.stretch_notes, (key, _, note) => {
        stretches.has(key) == stretch_notes.has(key) and (note is none or note?.owner == key.0)
      })

    kept_notes =
      checks.keeps_rule("a reason is its singer's, and goes with its request", notes_match)
    proved require kept_notes

    no_overlap = stretches.all_changes(before.stretches, (key, old_row, row) => {
      stretch = row else return true

      // One that already held all of these days can't make an overlap.
      stretch.status is :declined
        or (old_row is some(was)
          and was.status is not :declined
          and was.days.has(stretch.days.first)
          and was.days.has(stretch.days.last))
        or not after.has_overlap(key, stretch.days)
    })

    kept_separate = checks.keeps_rule("a singer's stretches never share a day", no_overlap)
    proved require kept_separate

    no_clash = rehearsals.all_changes(before.rehearsals, (id, old_row, row) => {
      rehearsal = row else return true

      // A new program or place can't make a clash.
      (old_row is some(was)
          and was.date == rehearsal.date
          and was.starts == rehearsal.starts
          and was.ends == rehearsal.ends
          and was.voices == rehearsal.voices
          and was.is_canceled == rehearsal.is_canceled)
        or not after.has_clash(id, rehearsal)
    })

    kept_apart = checks.keeps_rule("no voice is called to two rehearsals at once", no_clash)
    proved require kept_apart
  }
}
