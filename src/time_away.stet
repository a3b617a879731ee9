// Asking for a stretch of days away, and coming back early. It's listed, answered and taken back as
// any other request is.
import calls { Seen }
import time { Date }
import server/backend { Now, Tx, User }
import server/private_rows { Private }
import ../share/days { Days, most_days }
import ../share/season { Pick }
import ../share/values { Reason }
import ./absences
import ./absences { Absence }
import ./access
import ./facts
import ./lemmas
import ./news
import ./state { Note, State, Stretch }

export mutation ask(
  user: User,
  edit db: State,
  edit tx: Tx,
  singer_id: Text,
  first: Date,
  last: Date,
  offers: List<Pick>,
  reason: Reason,
) {
  claim if succeeds { facts.keeps_attendance(db, old db) }
  claim if succeeds and not access.may(user, :manage) {
    facts.keeps_the_past(db, old db, (old db).choir.local_time(old tx.now))
  }

  singer = access.singer(db, user, singer_id)
  if last < first {
    fail calls.invalid("The last day can't be before the first.", field: "last")
  }

  days = Days.between(first, last)
    else fail calls.invalid("Time away can be up to {most_days} days long.", field: "last")
  access.permit_days_from(db, user, tx.now, singer_id, first)

  key = (singer_id, tx.new_id())
  if db.has_overlap(key, days) {
    fail calls.invalid("{singer.name} has already asked for time away on some of those days.")
  }

  offered = absences.still_on_their_days(db, offers)
  db.stretches.insert(key, Stretch { days, status: :waiting, asked_at: tx.now, offers: offered })
  db.stretch_notes.put(key, Private(singer_id, Note { reason }))

  // Asking again for days that were declined replaces that request.
  declined = db.stretches_of(singer_id, :declined).first_where(((_, asked)) => asked == days)
  if declined is some((id, _)) { db.remove_stretch((singer_id, id)) }
  proof lemmas.attendance_is_kept(db, old db)

  news.tell_secretaries(edit tx, :asks_away(singer_id, key.1))
}

// The stretch keeps its answer, and nobody is emailed.
export mutation end_early(user: User, edit db: State, now: Now, seen: Seen<Absence>, last: Date) {
  claim if succeeds and not access.may(user, :manage) {
    facts.keeps_the_past(db, old db, (old db).choir.local_time(now))
  }

  Absence { singer_id, id, stretch, .. } = seen.value
  _ = access.singer(db, user, singer_id)
  seen.check_unchanged(absences.get(db, user, singer_id, id))
  days = stretch else fail calls.invalid("Only time away can be ended early.")
  if last < days.first or days.last <= last {
    fail calls.invalid("Choose one of its days, before the last.", field: "last")
  }

  back = last.plus_days(1) else panic("the stretch has a later day")
  proof lemmas.nothing_between(last, back)
  access.permit_days_from(db, user, now, singer_id, back)
  _ = db.stretches.update((singer_id, id), it => { it.days = Days { first: days.first, last } })
  proof if not access.may(user, :manage) {
    lemmas.past_is_kept(db, old db, singer_id, back, db.choir.local_time(now))
  }
}
