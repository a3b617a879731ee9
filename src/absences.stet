// Asking to miss rehearsals, and taking a request back. The secretary can do both for any singer.
import calls { Seen }
import time { Date, TimeOfDay }
import server/backend { Now, Tx, User }
import server/private_rows { Private }
import ../share/days { Days }
import ../share/makeups { Requested }
import ../share/readiness { Singer }
import ../share/season { Pick, Season }
import ../share/values { Reason, Reply, Status }
import ./access
import ./dates
import ./facts
import ./lemmas
import ./news
import ./reading
import ./remedies
import ./remedies { Arrangement }
import ./state { Note, State, Stretch }

// A request, for one rehearsal or for time away. `offers` has the ids of the optional rehearsals
// that the singer said they could come to.
pub data Absence {
  singer_id: Text,
  id: Text,        // the rehearsal's, or the stretch's own
  stretch: Days?,  // none for a single date
  status: Status,
  asked_at: Moment,
  offers: List<Text>,
  reason: Reason,
  reply: Text,
}

// `absences` has all of their stretches, and then the season's single dates.
pub data Record {
  singer: Singer,
  absences: List<Absence>,
  requested: Requested,
  arrangements: List<Arrangement>,
}

// ## Reading and answering a saved request
// A single date is in `absences` and `notes`, and time away is in `stretches` and `stretch_notes`.
// These hide that from the desk.

pub fn find(db: State, user: User, singer_id: Str, id: Str) -> Absence? {
  claim if result is some(it) {
    it.singer_id == singer_id and it.id == id and match it.stretch {
      none => db.absences.row((singer_id, id))?.status == some(it.status)
      some(days) => db.stretches.row((singer_id, id)) is some(saved)
        and saved.status == it.status
        and saved.days == days
    }
  }

  if db.stretches.get((singer_id, id)) is some(Stretch { days, status, asked_at, offers }) {
    Note { reason, reply } = try access.note(user, try db.stretch_notes.get((singer_id, id)))
    return Absence { singer_id, id, stretch: days, status, asked_at, offers, reason, reply }
  }

  Note { reason, reply } = try access.note(user, try db.notes.get((singer_id, id)))
  state.Absence { status, asked_at, offers } = try db.absences.get((singer_id, id))
  Absence { singer_id, id, stretch: none, status, asked_at, offers, reason, reply }
}

pub fn get(db: State, user: User, singer_id: Str, id: Str) -> Absence {
  find(db, user, singer_id, id) else fail calls.not_found("That request has been taken back.")
}

pub fn find_all(db: State, user: User, singer_id: Str, ids: [Text]) -> List<Absence> {
  claim every it in result { it.singer_id == singer_id }

  // The proof in privacy.stet can follow a note that's read in `map`, but not in `filter_map`.
  ids.map(id => find(db, user, singer_id, id)).filter_map(found => copy found)
}

// Saves an answer, or undoes one, in the rows that `find` read the request from.
pub fn set_status(edit db: State, absence: Absence, status: Status, reply: Reply) {
  Absence { singer_id, id, stretch, asked_at, offers, reason, .. } = absence
  note = Private(singer_id, Note { reason, reply })
  if stretch is some(days) {
    db.stretches.put((singer_id, id), Stretch { days, status, asked_at, offers })
    db.stretch_notes.put((singer_id, id), note)
  } else {
    db.absences.put((singer_id, id), state.Absence { status, asked_at, offers })
    db.notes.put((singer_id, id), note)
  }
}

// A request that the secretary has yet to answer. `starts` is none for time away.
pub data Unanswered {
  singer_id: Text,
  id: Text,
  first_day: Date,
  starts: TimeOfDay?,
  asked_at: Moment,
}

// This leaves out a single date at which they're no longer expected, and opens no reason.
pub fn unanswered(db: State, season: Season, singer: Singer) -> List<Unanswered> {
  stretches = db.stretches.all().under(singer.id).to_list().filter_map((((singer_id, id), it)) => {
    if it.status is not :waiting { return none }
    Unanswered { singer_id, id, first_day: it.days.first, starts: none, asked_at: it.asked_at }
  })

  single_dates = season.rehearsals.filter_map(it => {
    state.Absence { status, asked_at, .. } = try db.absences.get((singer.id, it.id))
    if status is not :waiting or not singer.is_expected(it) { return none }
    Unanswered { singer_id: singer.id, id: it.id, first_day: it.date, starts: it.starts, asked_at }
  })

  stretches + single_dates
}

// ## A singer's own requests

// The ids of all of their stretches, from the earliest, and then of the season's rehearsals.
fn listed_ids(db: State, season: Season, singer_id: Str) -> List<Text> {
  stretches = db.stretches.all().under(singer_id).to_list().sorted_by(it => it.1.days.first)
  stretches.map(((key, _)) => copy key.1) + season.rehearsals.map(it => copy it.id)
}

export query record(user: User, db: State, now: Now, singer_id: Text) -> Record {
  claim if succeeds {
    result.singer.id == singer_id and facts.is_singer(db, result.singer)
  }

  singer = access.singer(db, user, singer_id)
  season = reading.season(db, now)
  absences = find_all(db, user, singer_id, listed_ids(db, season, singer_id))
  requested = reading.requested(db, singer_id)
  Record { singer, absences, requested, arrangements: remedies.arrangements(db, season, singer) }
}

// Each date becomes a request of its own, so that the secretary can answer them differently.
export mutation ask(
  user: User,
  edit db: State,
  edit tx: Tx,
  singer_id: Text,
  missed: List<Pick>,
  offers: List<Pick>,
  reason: Reason,
) {
  claim if succeeds { facts.keeps_attendance(db, old db) }
  claim if succeeds and not access.may(user, :manage) {
    facts.keeps_the_past(db, old db, (old db).choir.local_time(old tx.now))
  }

  singer = access.singer(db, user, singer_id)
  if missed.is_empty() {
    fail calls.invalid("Choose at least one date.", field: "missed")
  }

  offered = still_on_their_days(db, offers)
  for pick in missed {
    check_can_ask(db, user, tx.now, singer, pick)
    db.absences.put((singer_id, pick.id), state.Absence {
      status: :waiting,
      asked_at: tx.now,
      offers: copy offered,
    })

    db.notes.put((singer_id, pick.id), Private(singer_id, Note { reason }))
  }

  news.tell_secretaries(edit tx, :asks(singer_id, missed.map(it => copy it.id)))
}

// The ids of the rehearsals that haven't been moved or deleted since they were ticked.
pub fn still_on_their_days(db: State, ticked: [Pick]) -> List<Text> {
  db.rehearsals.all()
    .to_list()
    .filter(((id, saved)) => ticked.has(Pick { id, date: saved.date }))
    .map(((id, _)) => copy id)
}

fn check_can_ask(db: State, user: User, now: Moment, singer: Singer, pick: Pick) {
  Pick { id, date } = pick
  saved = access.rehearsal_to_miss(db, user, now, id)
  if saved.date != date {
    fail calls.invalid(
      "The rehearsal on {dates.in_words(date)} has been moved to {dates.of_rehearsal(db, saved)}."
    )
  }

  if not singer.is_called(reading.rehearsal(id, saved, db.choir.local_time(now))) {
    fail calls.invalid(
      "{singer.name} isn't expected at the rehearsal on {dates.of_rehearsal(db, saved)}."
    )
  }

  if db.absences.get((singer.id, id))?.status is some(:waiting | :excused) {
    fail calls.invalid("{singer.name} has already asked to miss {dates.of_rehearsal(db, saved)}.")
  }

  if db.has_stretch_on(singer.id, date, :waiting) or db.has_stretch_on(singer.id, date, :excused) {
    fail calls.invalid("{singer.name} has already asked for time away on {dates.in_words(date)}.")
  }
}

export mutation take_back(user: User, edit db: State, edit tx: Tx, seen: Seen<Absence>) {
  claim if succeeds and not access.may(user, :manage) {
    facts.keeps_the_past(db, old db, (old db).choir.local_time(old tx.now))
  }

  Absence { singer_id, id, stretch, .. } = seen.value
  _ = access.singer(db, user, singer_id)
  if stretch is some(days) {
    seen.check_unchanged(get(db, user, singer_id, id))
    access.permit_days_from(db, user, tx.now, singer_id, days.first)
    db.remove_stretch((singer_id, id))
    proof if not access.may(user, :manage) {
      lemmas.past_is_kept(db, old db, singer_id, days.first, db.choir.local_time(tx.now))
    }
  } else {
    _ = access.rehearsal_to_miss(db, user, tx.now, id)
    seen.check_unchanged(get(db, user, singer_id, id))
    db.remove_absence((singer_id, id))
  }
}

// Keeps the rehearsals that began while a singer had left from counting once they're back. They're
// ordinary absences, so the secretary can take them back if the singer was there after all.
// Time away doesn't stand in for one, since it may later be shortened.
pub fn excuse_while_gone(edit db: State, singer_id: Str, left_at: Moment, now: Moment) {
  singer = reading.on_roll(db, singer_id) else return
  (left, back) = (db.choir.local_time(left_at), db.choir.local_time(now))
  for (id, saved) in db.rehearsals.all().to_list() {
    is_missed = saved.has_begun(back)
      and not saved.has_begun(left)
      and singer.is_called(reading.rehearsal(id, saved, back))
    if not is_missed { continue }

    // If they had asked to miss it, their own reason stays.
    if not db.absences.update((singer_id, id), it => { it.status = :excused }) {
      db.absences.put((singer_id, id), state.Absence {
        status: :excused,
        asked_at: now,
        offers: [],
      })

      db.notes.put((singer_id, id), Private(singer_id, Note { reason: "Had left the choir" }))
    }
  }
}
