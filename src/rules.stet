// The tests behind the rules in state.stet. Each compares the saved data before and after a change.
import ./state { State }

pub fn people_only_join(before: State, after: State, user_id: Str) -> Bool {
  after.people.all_changes(before.people, (id, _, person) => {
    id == user_id and person is some(newcomer) and newcomer.seat is none
  })
}

pub fn lists_stay(before: State, after: State) -> Bool {
  after.choir == before.choir
    and after.concerts.all_changes(before.concerts, (_, _, _) => false)
    and after.pieces.all_changes(before.pieces, (_, _, _) => false)
    and after.rehearsals.all_changes(before.rehearsals, (_, _, _) => false)
}

pub fn nothing_clashes(before: State, after: State) -> Bool {
  after.rehearsals.all_changes(
    before.rehearsals,
    (id, _, saved) => not (saved is some(rehearsal) and after.has_clash(id, rehearsal)),
  )
}

// ## References
// Each has two halves, since it can be broken by saving a row or by removing what a row refers to.

pub fn pieces_have_concerts(before: State, after: State) -> Bool {
  State { concerts, pieces, .. } = after
  pieces.all_new_values(before.pieces, piece => piece.concert_id, id => concerts.has(id))
    and concerts.all_changes(
      before.concerts,
      (id, _, _) => concerts.has(id) or pieces.count_by(it => it.concert, id) == 0,
    )
}
