// Proves that a reason and its reply make no difference to what anyone is sent, apart from that
// singer and the secretary. Nothing calls this code.
import calls { Seen }
import time { Date }
import server/backend { Tx, User }
import server/private_rows { Private }
import ../share/values { Reply }
import ./absences { Absence }
import ./account
import ./cases { Case }
import ./choir
import ./concerts
import ./desk { Answer }
import ./rehearsals
import ./remedies
import ./roles { Role }
import ./roster
import ./state { Note, State }
import ./time_away
import ./turnout

// Another wording for one request's reason and reply.
pub data Rewording { singer_id: Text, id: Text, is_stretch: Bool, note: Note }

type Outcome<T, E> = replied(T) | refused(E)

fn outcome<T: Owned, E>(call: fn() -> T fails E) -> Outcome<T, E> {
  :replied(call() catch refusal { return :refused(refusal) })
}

// Makes the call, rewords the note, and makes it again. This doesn't ask access.stet who may know,
// or a mistake there would change the rule along with the code.
fn is_blind<T: Owned, E>(
  edit db: State,
  user: User,
  secret: Rewording,
  call: fn(State) -> T fails E,
) -> ProofOnly<Bool> fails nothing {
  Rewording { singer_id, id, is_stretch, note } = secret
  may_know =
    user.role == Role.secretary.rank() or (user.role == Role.singer.rank() and user.id == singer_id)
  saved = if is_stretch {
    db.stretch_notes.get((singer_id, id))
  } else {
    db.notes.get((singer_id, id))
  }

  if may_know or saved?.owner != singer_id { return proof_only(true) }

  before = outcome(() => call(db))
  if is_stretch {
    db.stretch_notes.put((singer_id, id), Private(singer_id, note))
  } else {
    db.notes.put((singer_id, id), Private(singer_id, note))
  }

  after = outcome(() => call(db))
  proof_only(identical(before, after))
}

// ## The queries
// `choir.zones` reads nothing that's saved, and `people.list` takes `Staff`. These are the rest.

pub fn not_in_account(edit db: State, user: User, secret: Rewording) -> ProofOnly<Bool> {
  claim result

  is_blind(edit db, user, secret, it => account.me(user, it))
}

pub fn not_in_settings(edit db: State, user: User, secret: Rewording) -> ProofOnly<Bool> {
  claim result

  is_blind(edit db, user, secret, it => choir.settings(user, it))
}

pub fn not_in_concerts(
  edit db: State,
  user: User,
  secret: Rewording,
  now: Moment,
) -> ProofOnly<Bool> {
  claim result

  is_blind(edit db, user, secret, it => concerts.list(user, it, now))
}

pub fn not_in_season(
  edit db: State,
  user: User,
  secret: Rewording,
  now: Moment,
) -> ProofOnly<Bool> {
  claim result

  is_blind(edit db, user, secret, it => rehearsals.current(user, it, now))
}

pub fn not_in_roster(edit db: State, user: User, secret: Rewording) -> ProofOnly<Bool> {
  claim result

  is_blind(edit db, user, secret, it => roster.singers(user, it))
}

pub fn not_in_roll(edit db: State, user: User, secret: Rewording) -> ProofOnly<Bool> {
  claim result

  is_blind(edit db, user, secret, it => roster.roll(user, it))
}

pub fn not_in_outlook(
  edit db: State,
  user: User,
  secret: Rewording,
  now: Moment,
  singer_id: Text,
) -> ProofOnly<Bool> {
  claim result

  is_blind(edit db, user, secret, it => remedies.outlook(user, it, now, singer_id))
}

pub fn not_in_record(
  edit db: State,
  user: User,
  secret: Rewording,
  now: Moment,
  singer_id: Text,
) -> ProofOnly<Bool> {
  claim result

  spec was = db
  is_same = is_blind(edit db, user, secret, it => absences.record(user, it, now, singer_id))

  // The reworded note is never one that this user can open.
  prove every id: Text {
    identical(absences.find(was, user, singer_id, id), absences.find(db, user, singer_id, id))
  }

  prove every ids: List<Text> {
    identical(
      absences.find_all(was, user, singer_id, ids),
      absences.find_all(db, user, singer_id, ids),
    )
  }

  is_same
}

pub fn not_in_case(
  edit db: State,
  user: User,
  secret: Rewording,
  now: Moment,
  singer_id: Text,
  id: Text,
) -> ProofOnly<Bool> {
  claim result

  is_blind(edit db, user, secret, it => desk.case_for(user, it, now, singer_id, id))
}

pub fn not_in_page(
  edit db: State,
  user: User,
  secret: Rewording,
  now: Moment,
  wanted: Int,
) -> ProofOnly<Bool> {
  claim result

  is_blind(edit db, user, secret, it => desk.page(user, it, now, wanted))
}

pub fn not_in_spare(edit db: State, user: User, secret: Rewording, now: Moment) -> ProofOnly<Bool> {
  claim result

  is_blind(edit db, user, secret, it => desk.spare(user, it, now))
}

pub fn not_in_asked_counts(
  edit db: State,
  user: User,
  secret: Rewording,
  now: Moment,
) -> ProofOnly<Bool> {
  claim result

  is_blind(edit db, user, secret, it => turnout.asked_counts(user, it, now))
}

pub fn not_in_who_asked(
  edit db: State,
  user: User,
  secret: Rewording,
  now: Moment,
  id: Text,
) -> ProofOnly<Bool> {
  claim result

  is_blind(edit db, user, secret, it => turnout.who_asked(user, it, now, id))
}

// ## The mutations that open a note
// They compare it with what the caller sends, so a different refusal would confirm a guess.

fn dry_run<E>(db: State, change: fn(edit State) fails E) {
  var draft = copy db

  // allow(lost-edit): Only the refusal is wanted.
  change(edit draft)
}

pub fn not_in_take_back(
  edit db: State,
  edit tx: Tx,
  user: User,
  secret: Rewording,
  seen: Seen<Absence>,
) -> ProofOnly<Bool> {
  claim result

  spec was = db
  is_same = is_blind(
    edit db,
    user,
    secret,
    it => dry_run(it, draft => absences.take_back(user, edit draft, edit tx, seen)),
  )

  prove identical(
    absences.find(was, user, seen.value.singer_id, seen.value.id),
    absences.find(db, user, seen.value.singer_id, seen.value.id),
  )

  is_same
}

pub fn not_in_answer(
  edit db: State,
  edit tx: Tx,
  user: User,
  secret: Rewording,
  seen: Seen<Case>,
  given: Answer,
  reply: Reply,
) -> ProofOnly<Bool> {
  claim result

  is_blind(
    edit db,
    user,
    secret,
    it => dry_run(it, draft => desk.answer(user, edit draft, edit tx, seen, given, reply)),
  )
}

pub fn not_in_reopen(
  edit db: State,
  edit tx: Tx,
  user: User,
  secret: Rewording,
  seen: Seen<Absence>,
) -> ProofOnly<Bool> {
  claim result

  is_blind(
    edit db,
    user,
    secret,
    it => dry_run(it, draft => desk.reopen(user, edit draft, edit tx, seen)),
  )
}

pub fn not_in_end_early(
  edit db: State,
  user: User,
  secret: Rewording,
  now: Moment,
  seen: Seen<Absence>,
  last: Date,
) -> ProofOnly<Bool> {
  claim result

  is_blind(
    edit db,
    user,
    secret,
    it => dry_run(it, draft => time_away.end_early(user, edit draft, now, seen, last)),
  )
}
