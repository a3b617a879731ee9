// Who may see and do what. Queries and mutations ask here, and don't test the user themselves.
import calls
import time
import server/backend { User }
import server/private_rows { Private }
import ../share/readiness { Singer }
import ./dates
import ./facts
import ./reading
import ./roles
import ./roles { Role }
import ./state { Concert, Note, Piece, Rehearsal, State }

pub type Action = see_season | see_everyone | manage

// The first row that matches wins.
table role_may(role: Role, action: Action) -> Bool {
  :secretary | _                            => true
  :conductor | :see_season or :see_everyone => true
  :singer    | :see_season                  => true
  _          | _                            => false
}

pub fn may(user: User, action: Action) -> Bool {
  claim if action is :manage { result == (user.role == Role.secretary.rank()) }
  claim if user.role == Role.waiting.rank() { not result }

  role_may(roles.with_rank(user.role), action)
}

pub fn permit(user: User, action: Action) {
  claim succeeds == may(user, action)

  if may(user, action) { return }
  fail calls.forbidden(match action {
    :see_season => "The secretary hasn't let you in yet."
    :see_everyone => "Only the secretary and the conductor can see that."
    :manage => "Only the secretary can do that."
  })
}

// ## A singer's absences

// This is the only way to read a saved reason or reply, as the claim in main.stet shows.
pub fn note(user: User, stored: Private<Note>) -> Note? {
  claim if result is not none {
    user.id == stored.owner or user.role == Role.secretary.rank()
  }

  claim if user.role == Role.conductor.rank() { result is none }
  claim if user.role == Role.secretary.rank() { result is not none }
  claim if user.role == Role.singer.rank() and user.id == stored.owner { result is not none }

  if not acts_for(user, stored.owner) { return none }
  copy (try stored.read(private_rows.read_as(stored.owner)))
}

fn acts_for(user: User, singer_id: Str) -> Bool {
  may(user, :manage) or (user.role == Role.singer.rank() and user.id == singer_id)
}

pub fn singer(db: State, user: User, id: Str) -> Singer {
  claim succeeds
    == (facts.is_in_choir(db, id)
      and (user.role == Role.secretary.rank()
        or (user.role == Role.singer.rank() and user.id == id)))
  claim if succeeds { result.id == id and facts.is_singer(db, result) }

  if not acts_for(user, id) {
    fail calls.forbidden("That's between the singer and the secretary.")
  }

  reading.singer(db, id) else fail calls.not_found("That person doesn't sing in the choir.")
}

// The secretary may correct the past, as when someone didn't turn up.
pub fn rehearsal_to_miss(db: State, user: User, now: Moment, id: Str) -> Rehearsal {
  saved = db.rehearsals.get(id) else fail calls.not_found("That rehearsal has been deleted.")
  if saved.has_begun(db.choir.local_time(now)) and not may(user, :manage) {
    fail calls.invalid(too_late_for(db, saved))
  }

  saved
}

// For asking for time away from `day` on, or giving it up.
pub fn permit_days_from(db: State, user: User, now: Moment, singer_id: Str, day: time.Date) {
  clock = db.choir.local_time(now)
  if may(user, :manage) or reading.is_ahead(db, singer_id, day, clock) { return }
  if day < clock.date {
    fail calls.invalid("{dates.in_words(day)} has passed, so speak to the secretary.")
  }

  asker = singer(db, user, singer_id)
  (_, begun) = db.rehearsals
      .all_with_key(it => it.date, day)
      .to_list()
      .first_where(
        ((id, it)) => it.has_begun(clock) and asker.is_called(reading.rehearsal(id, it, clock))
      )
    else panic("a day that isn't ahead has passed, or has a rehearsal that has begun")
  fail calls.invalid(too_late_for(db, begun))
}

fn too_late_for(db: State, saved: Rehearsal) -> Text {
  "The rehearsal on {dates.of_rehearsal(db, saved)} has already begun, so speak to the secretary."
}

// ## The secretary's lists

pub fn concert_to_change(db: State, user: User, id: Str) -> Concert {
  permit(user, :manage)
  db.concerts.get(id) else fail calls.not_found("That concert has been deleted.")
}

pub fn piece_to_change(db: State, user: User, id: Str) -> Piece {
  permit(user, :manage)
  db.pieces.get(id) else fail calls.not_found("That piece has been deleted.")
}

pub fn rehearsal_to_change(db: State, user: User, id: Str) -> Rehearsal {
  permit(user, :manage)
  db.rehearsals.get(id) else fail calls.not_found("That rehearsal has been deleted.")
}
