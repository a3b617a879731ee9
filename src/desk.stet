// The requests that are waiting, and the secretary's answers to them.
import calls { Seen }
import time
import server/backend { Now, Tx, User }
import ../share/makeups { Remedy }
import ../share/readiness { Singer }
import ../share/season { Season }
import ../share/values { Reply, Status, Voice }
import ./absences
import ./absences { Absence, Unanswered }
import ./access
import ./cases
import ./cases { Case }
import ./facts
import ./news { Fact }
import ./reading
import ./remedies
import ./remedies { Arrangement, Tally }
import ./state { State }
import ./turnout

// The whole case, for the request's screen. Returns none if it isn't waiting for an answer.
export query case_for(user: User, db: State, now: Now, singer_id: Text, id: Text) -> Case? {
  spec clock = db.choir.local_time(now)
  claim if succeeds and result is some(case) { case.is_accurate(db, clock.date) }
  claim if succeeds and result is some(case) {
    every it in case.outlook.suggestions { facts.is_free_on(db, singer_id, it.date) }
  }

  claim if succeeds and result is some(case) {
    case.is_from(db, singer_id) and case.has_true_lines(db)
  }

  var case = try cases.without_headcounts(db, user, now, singer_id, id)
  case.headcounts = turnout.headcounts(db, singer_id, case.rehearsals)
  case
}

// As much of a Case as the desk's list shows.
pub data Request {
  absence: Absence,
  name: Text,
  voice: Voice,
  date: time.Date,  // its first day
  has_begun: Bool,
  shortfalls: List<Tally>,
}

// Pages are numbered from 1.
pub data Page { requests: List<Request>, number: Size, page_count: Size }

const page_size = 50

// Answers shorten the list, so a number that's past its end gives the last page.
export query page(user: User, db: State, now: Now, wanted: Int) -> Page {
  spec clock = db.choir.local_time(now)
  claim if succeeds {
    every it in result.requests {
      cases.is_true_warning(db, clock.date, it.absence, it.shortfalls)
    }
  }

  access.permit(user, :manage)
  season = reading.season(db, now)
  queue = in_order(db, season)
  page_count = max(1, queue.size.ceil_div(page_size))
  number = wanted.clamp(1, page_count)
  first = (number - 1) * page_size
  var requests = List<Request>()
  for waiting in queue[first..min(first + page_size, queue.size)] {
    Unanswered { singer_id, id, first_day: date, .. } = waiting
    case = cases.without_headcounts(db, user, now, singer_id, id)
      else panic("each request in the queue is waiting for an answer")
    Case { absence, rehearsals, outlook, .. } = take case
    Singer { name, voice, .. } = outlook.singer
    has_begun = date < season.today or rehearsals.any(it => it.has_begun)
    requests.push(Request { absence, name, voice, date, has_begun, shortfalls: outlook.shortfalls })
  }

  Page { requests, number, page_count }
}

// The soonest come first, and time away goes ahead of the single dates on its first day. The sort
// is stable, so requests that tie stay in the singers' order, which is by voice and then by name.
fn in_order(db: State, season: Season) -> List<Unanswered> {
  ahead_of_any_rehearsal = -1
  reading.singers(db).flat_map(singer => absences.unanswered(db, season, singer)).sorted_by(it => {
    (it.first_day, it.starts?.ms_since_midnight() else ahead_of_any_rehearsal, it.asked_at)
  })
}

export query spare(user: User, db: State, now: Now) -> List<Arrangement> {
  access.permit(user, :manage)
  season = reading.season(db, now)
  reading.singers(db)
    .flat_map(singer => remedies.arrangements(db, season, singer))
    .filter(it => it.is_spare)
}

pub type Answer = excuse(Remedy) | decline

export mutation answer(
  user: User,
  edit db: State,
  edit tx: Tx,
  seen: Seen<Case>,
  given: Answer,
  reply: Reply,
) {
  // No answer rests on a warning or a tally that has stopped being true.
  claim if succeeds {
    seen.value.is_accurate(old db, (old db).choir.local_time(old tx.now).date)
  }

  // Nor on a line for the section that has.
  claim if succeeds { seen.value.has_true_lines(old db) }

  access.permit(user, :manage)
  case = case_or_refusal(db, user, tx.now, seen.value.absence)
  seen.check_unchanged(case)
  match given {
    :excuse(remedy) => {
      absences.set_status(edit db, case.absence, :excused, reply)
      remedies.save(edit db, tx.now, case.outlook.singer, remedy, for_absence: case.absence.id)
    }
    :decline => absences.set_status(edit db, case.absence, :declined, reply)
  }

  told = match given {
    :excuse(remedy) => news_of(case.absence, :excused) + remedies.news_of(remedy)
    :decline => news_of(case.absence, :declined)
  }

  news.tell(edit tx, case.absence.singer_id, told)
}

// Like `case_for`, but if there's nothing to answer, it tells the secretary why.
fn case_or_refusal(db: State, user: User, now: Moment, seen: Absence) -> Case {
  spec clock = db.choir.local_time(now)
  claim if succeeds {
    result.is_accurate(db, clock.date) and result.has_true_lines(db)
  }

  claim if succeeds { result.is_from(db, seen.singer_id) }

  singer = access.singer(db, user, seen.singer_id)
  absence = absences.get(db, user, seen.singer_id, seen.id)
  if absence.status is not :waiting {
    fail calls.invalid("That request has already been answered.")
  }

  case_for(user, db, now, seen.singer_id, seen.id)
    else fail calls.invalid("{singer.name} is no longer expected at that rehearsal.")
}

fn news_of(absence: Absence, status: Status) -> List<Fact> {
  days = absence.stretch else return [:request(absence.id, status)]
  if status is not :excused { return [:stretch(absence.id, status)] }

  // The last day has a line of its own, so that the answer is still sent if that day has moved.
  [:stretch(absence.id, status), :away_through(absence.id, days.last)]
}

// Puts an answered request back on the desk.
export mutation reopen(user: User, edit db: State, edit tx: Tx, seen: Seen<Absence>) {
  access.permit(user, :manage)
  absence = absences.get(db, user, seen.value.singer_id, seen.value.id)
  seen.check_unchanged(absence)
  if absence.stretch is some(days) and db.has_overlap((absence.singer_id, absence.id), days) {
    fail calls.invalid("Other time away is waiting or granted for some of those days.")
  }

  absences.set_status(edit db, absence, :waiting, "")
  news.tell(edit tx, absence.singer_id, news_of(absence, :waiting))
}
