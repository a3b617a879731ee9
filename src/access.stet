// Who may see and do what. Queries and mutations ask here, and don't test the user themselves.
import calls
import server/backend { User }
import ./roles
import ./roles { Role }
import ./state { Concert, Piece, Rehearsal, State }

pub type Action = see_season | see_everyone | manage

// The first row that matches wins.
table role_may(role: Role, action: Action) -> Bool {
  :secretary | _                            => true
  :conductor | :see_season or :see_everyone => true
  :singer    | :see_season                  => true
  _          | _                            => false
}

pub fn may(user: User, action: Action) -> Bool {
  claim if action is :manage { result == (user.role == Role.secretary.rank()) }
  claim if user.role == Role.waiting.rank() { not result }

  role_may(roles.with_rank(user.role), action)
}

pub fn permit(user: User, action: Action) {
  claim succeeds == may(user, action)

  if may(user, action) { return }
  fail calls.forbidden(match action {
    :see_season => "The secretary hasn't let you in yet."
    :see_everyone => "Only the secretary and the conductor can see that."
    :manage => "Only the secretary can do that."
  })
}

// ## The secretary's lists

pub fn concert_to_change(db: State, user: User, id: Str) -> Concert {
  permit(user, :manage)
  db.concerts.get(id) else fail calls.not_found("That concert has been deleted.")
}

pub fn piece_to_change(db: State, user: User, id: Str) -> Piece {
  permit(user, :manage)
  db.pieces.get(id) else fail calls.not_found("That piece has been deleted.")
}

pub fn rehearsal_to_change(db: State, user: User, id: Str) -> Rehearsal {
  permit(user, :manage)
  db.rehearsals.get(id) else fail calls.not_found("That rehearsal has been deleted.")
}
