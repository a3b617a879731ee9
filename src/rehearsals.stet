// The schedule, which everyone in the choir reads and the secretary keeps.
import calls { Edit, Seen }
import time
import server/backend { Now, Tx, User }
import ../share/season { Rehearsal, RehearsalDetails, Season }
import ../share/values { Times }
import ./access
import ./dates
import ./facts
import ./news
import ./reading
import ./state { State }

export query current(user: User, db: State, now: Now) -> Season {
  claim if succeeds { facts.is_season(db, result, db.choir.local_time(now)) }

  access.permit(user, :see_season)
  reading.season(db, now)
}

// Adds the same rehearsal for `weeks` weeks running.
export mutation add(
  user: User,
  edit db: State,
  edit tx: Tx,
  details: RehearsalDetails,
  weeks: Times = 1,
) {
  access.permit(user, :manage)
  for week in 0..weeks {
    // A later week doesn't clash with one that has just been added.
    invariant every added_id: Text {
      every other_id: Text {
        if added_id != other_id
            and db.rehearsals.row(added_id) is some(added)
            and not identical(db.rehearsals.row(added_id), (old db).rehearsals.row(added_id))
            and db.rehearsals.row(other_id) is some(other) {
          other.is_apart_from(added)
        }
      }
    }

    date = details.date.plus_days(7 * week)
      else fail calls.invalid("That's too far ahead.", field: "date")
    id = tx.new_id()
    rehearsal =
      checked(db, tx.now, id, RehearsalDetails { ..copy details, date }, is_canceled: false)
    db.rehearsals.insert(id, rehearsal)
  }
}

export mutation update(
  user: User,
  edit db: State,
  edit tx: Tx,
  id: Text,
  change: Edit<RehearsalDetails>,
) -> RehearsalDetails {
  saved = access.rehearsal_to_change(db, user, id)
  was = reading.rehearsal(id, saved, db.choir.local_time(tx.now))
  details = change.over(was.details())
  if details.date != saved.date and db.has_plans(id) {
    fail calls.invalid(
      "Singers have planned around this date. Cancel it, and add the new one.",
      field: "date",
    )
  }

  db.rehearsals.put(id, checked(db, tx.now, id, details, saved.is_canceled))
  news.tell_of_change(db, edit tx, was)
  if details.date != saved.date { drop_offers(edit db, id) }
  details
}

// Whoever said that they could come to this rehearsal meant its old day.
fn drop_offers(edit db: State, id: Str) {
  for (key, absence) in db.absences.all().to_list() {
    if absence.offers.has(id) {
      _ = db.absences.update(key, it => it.offers.retain(other => other != id))
    }
  }

  for (key, stretch) in db.stretches.all().to_list() {
    invariant every other: (Text, Text) {
      db.stretches.row(other)?.days == (old db).stretches.row(other)?.days
        and db.stretches.row(other)?.status == (old db).stretches.row(other)?.status
    }

    if stretch.offers.has(id) {
      _ = db.stretches.update(key, it => it.offers.retain(other => other != id))
    }
  }
}

pub data Slot { rehearsal_id: Text, piece_id: Text }

// This changes just one piece, so two people can work on the same program at once.
export mutation set_covered(user: User, edit db: State, slot: Slot, is_covered: Bool) {
  var rehearsal = access.rehearsal_to_change(db, user, slot.rehearsal_id)
  _ = access.piece_to_change(db, user, slot.piece_id)
  rehearsal.program.retain(id => id != slot.piece_id)
  if is_covered { rehearsal.program.push(slot.piece_id) }
  db.rehearsals.put(slot.rehearsal_id, rehearsal)
}

export mutation set_canceled(
  user: User,
  edit db: State,
  edit tx: Tx,
  seen: Seen<Rehearsal>,
  is_canceled: Bool,
) {
  id = seen.value.id
  rehearsal = state.Rehearsal { ..unchanged(db, user, tx.now, seen), is_canceled }
  check_no_clash(db, id, rehearsal)
  db.rehearsals.put(id, rehearsal)
  news.tell_of_change(db, edit tx, seen.value)
}

export mutation delete(user: User, edit db: State, now: Now, seen: Seen<Rehearsal>) {
  _ = unchanged(db, user, now, seen)
  if db.has_plans(seen.value.id) {
    fail calls.invalid("Singers have planned around this rehearsal. Cancel it instead.")
  }

  db.rehearsals.remove(seen.value.id)
}

fn unchanged(db: State, user: User, now: Moment, seen: Seen<Rehearsal>) -> state.Rehearsal {
  saved = access.rehearsal_to_change(db, user, seen.value.id)
  seen.check_unchanged(reading.rehearsal(seen.value.id, saved, db.choir.local_time(now)))
  saved
}

// Returns the row to save under `id`, or tells the secretary what's wrong with it.
fn checked(
  db: State,
  now: Moment,
  id: Str,
  details: RehearsalDetails,
  is_canceled: Bool,
) -> state.Rehearsal {
  RehearsalDetails { date, starts, ends, place, is_optional, voices, program } = details
  if ends <= starts {
    fail calls.invalid("It has to end after it starts.", field: "ends")
  }

  if time.days_between(date, db.choir.local_time(now).date) > reading.days_remembered {
    fail calls.invalid("That's over a year ago.", field: "date")
  }

  if not program.all(piece_id => db.pieces.has(piece_id)) {
    fail calls.invalid("One of those pieces has been deleted. Open this form again.")
  }

  rehearsal = state.Rehearsal {
    date,
    starts,
    ends,
    place,
    is_optional,
    voices,
    program,
    is_canceled,
  }

  check_no_clash(db, id, rehearsal)
  rehearsal
}

fn check_no_clash(db: State, id: Str, rehearsal: state.Rehearsal) {
  if db.has_clash(id, rehearsal) {
    fail calls.invalid(
      "Some of those voices have another rehearsal at that time on {dates.in_words(rehearsal.date)}."
    )
  }
}
