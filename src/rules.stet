// The tests behind the rules in state.stet. Each compares the saved data before and after a change.
import ./state { State }

pub fn people_only_join(before: State, after: State, user_id: Str) -> Bool {
  after.people.all_changes(before.people, (id, _, person) => {
    id == user_id and person is some(newcomer) and newcomer.seat is none
  })
}

pub fn lists_stay(before: State, after: State) -> Bool {
  after.choir == before.choir
    and after.concerts.all_changes(before.concerts, (_, _, _) => false)
    and after.pieces.all_changes(before.pieces, (_, _, _) => false)
    and after.rehearsals.all_changes(before.rehearsals, (_, _, _) => false)
}

pub fn nothing_clashes(before: State, after: State) -> Bool {
  after.rehearsals.all_changes(
    before.rehearsals,
    (id, _, saved) => not (saved is some(rehearsal) and after.has_clash(id, rehearsal)),
  )
}

pub fn nothing_is_answered(before: State, after: State) -> Bool {
  after.absences.all_new_values(before.absences, it => it.status, status => status is :waiting)
}

pub fn requests_are_own(before: State, after: State, user_id: Str) -> Bool {
  after.absences.all_changes(before.absences, (key, _, _) => key.0 == user_id)
    and after.notes.all_changes(before.notes, (key, _, _) => key.0 == user_id)
}

pub fn requests_are_in_time(before: State, after: State, now: Moment) -> Bool {
  after.absences.all_changes(before.absences, (key, _, _) => {
    before.rehearsals.get(key.1) is some(rehearsal)
      and not rehearsal.has_begun(before.choir.local_time(now))
  })
}

pub fn planned_dates_stay(before: State, after: State) -> Bool {
  after.rehearsals.all_changes(before.rehearsals, (id, old_row, new_row) => {
    old_row is none or old_row?.date == new_row?.date or not before.has_plans(id)
  })
}

// ## References
// Each has two halves, since it can be broken by saving a row or by removing what a row refers to.

pub fn pieces_have_concerts(before: State, after: State) -> Bool {
  State { concerts, pieces, .. } = after
  pieces.all_new_values(before.pieces, piece => piece.concert_id, id => concerts.has(id))
    and concerts.all_changes(
      before.concerts,
      (id, _, _) => concerts.has(id) or pieces.count_by(it => it.concert, id) == 0,
    )
}

pub fn plans_have_rehearsals(before: State, after: State) -> Bool {
  State { rehearsals, absences, .. } = after
  absences.all_changes(before.absences, (key, _, row) => row is none or rehearsals.has(key.1))
    and rehearsals.all_changes(
      before.rehearsals,
      (id, _, _) => rehearsals.has(id) or not after.has_plans(id),
    )
}

pub fn notes_match_absences(before: State, after: State) -> Bool {
  State { absences, notes, .. } = after
  absences.all_changes(before.absences, (key, _, _) => absences.has(key) == notes.has(key))
    and notes.all_changes(before.notes, (key, _, note) => {
      absences.has(key) == notes.has(key) and (note is none or note?.owner == key.0)
    })
}
