// The rules about saved data. They run after every change, and one that breaks a rule saves
// nothing. Each `proved require` also has `stet prove` show that no mutation ever tries to.
import server/saved_state { Checks, Tx }
import ./roles { Role }
import ./state { State }

pub fn check_change(before: State, after: State, edit tx: Tx) {
  // A new table won't compile until it's listed here.
  State { choir, people, concerts, pieces } = after
  is_secretary = tx.role >= Role.secretary.rank()

  only_joins = people.all_changes(before.people, (id, _, person) => {
    id == tx.user_id and person is some(newcomer) and newcomer.seat is none
  })

  kept_parts =
    tx.keeps_rule("only the secretary says who sings which part", is_secretary or only_joins)
  proved require kept_parts

  lists_stay = choir == before.choir
    and concerts.all_changes(before.concerts, (_, _, _) => false)
    and pieces.all_changes(before.pieces, (_, _, _) => false)
  kept_lists = tx.keeps_rule("only the secretary changes the lists", is_secretary or lists_stay)
  proved require kept_lists
}

pub fn check_references(before: State, after: State, edit checks: Checks) {
  State { concerts, pieces, .. } = after

  has_concert = pieces.all_new_values(
    before.pieces,
    piece => piece.concert_id,
    id => concerts.has(id),
  )
    and concerts.all_changes(
      before.concerts,
      (id, _, _) => concerts.has(id) or pieces.count_by(it => it.concert, id) == 0,
    )
  kept_concerts = checks.keeps_rule("every piece is in a concert", has_concert)
  proved require kept_concerts
}
