// The requests that are waiting, and the secretary's answers to them.
import calls { Seen }
import time
import server/backend { Now, Tx, User }
import server/private_rows { Private }
import ../share/headcount { Headcount }
import ../share/makeups
import ../share/makeups { Remedy, Requested }
import ../share/readiness { covers, Singer }
import ../share/season { Piece, Rehearsal, Season }
import ../share/values { Reply, Status, Voice }
import ./absences
import ./absences { Absence }
import ./access
import ./facts
import ./lemmas
import ./news { Fact }
import ./reading
import ./remedies
import ./remedies { Arrangement, Outlook, Tally }
import ./state { Note, State, Stretch }
import ./turnout

// A request, and how the singer would stand if it were granted. An answer is refused if this has
// changed, so it has to hold all that the figures on the request's screen depend on.
pub data Case {
  absence: Absence,
  rehearsals: List<Rehearsal>,  // those that they'd miss
  outlook: Outlook,
  missed: List<Tally>,                // each piece on their programs that's for the singer's voice
  also_asked: List<Rehearsal>,        // the other rehearsals of those that they're waiting to miss
  makeups_that_day: List<Rehearsal>,  // at other rehearsals, where they're expected
  headcounts: List<Headcount> = [],   // of their section, at each regular one that they'd miss
}

// Whether `shortfalls` has just the pieces that the absence would leave shorter, each with the
// count that the saved rows give.
spec fn is_true_warning(
  db: State,
  today: time.Date,
  absence: Absence,
  shortfalls: [Tally],
) -> Bool {
  (singer_id, dates_missed) = (absence.singer_id, facts.asked_for(db, absence.id, absence.stretch))
  (every it in shortfalls {
    facts.is_piece(db, it.piece)
      and it.count == facts.count(db, singer_id, it.piece.id, dates_missed)
      and facts.would_cost(db, singer_id, it.piece.id, dates_missed)
  })
    and every id: Text {
      if facts.is_to_come(db, id, today) and facts.would_cost(db, singer_id, id, dates_missed) {
        any it in shortfalls { it.piece.id == id }
      }
    }
}

// Whether its warning and each of its tallies are what the saved rows give.
pub spec fn Case.is_accurate(self, db: State, today: time.Date) -> Bool {
  is_true_warning(db, today, @absence, @outlook.shortfalls) and every it in @missed {
    it.count == facts.count(
      db,
      @absence.singer_id,
      it.piece.id,
      facts.asked_for(db, @absence.id, @absence.stretch),
    )
  }
}

// Whether each regular rehearsal that it lists has a headcount, and it's what the saved rows give.
spec fn Case.has_true_lines(self, db: State) -> Bool {
  @headcounts.map(it => it.rehearsal_id)
      == @rehearsals.filter(it => not it.is_optional).map(it => it.id)
    and every it in @headcounts { facts.is_headcount(db, @absence.singer_id, it) }
}

// Whether it's that singer's waiting request, with their voice and its rehearsals as they're saved.
spec fn Case.is_from(self, db: State, singer_id: Str) -> Bool {
  @absence.singer_id == singer_id
    and @outlook.singer.id == singer_id
    and db.people.row(singer_id)?.seat?.voice == some(@outlook.singer.voice)
    and (if @absence.stretch is some(days) {
      db.stretches.row((singer_id, @absence.id)) is some(saved)
        and saved.status is :waiting
        and saved.days == days
    } else {
      db.absences.row((singer_id, @absence.id))?.status == some(:waiting)
    })
    and every it in @rehearsals { facts.calls_as_saved(db, it) }
}

spec fn is_for(absence: Absence, rehearsal: Rehearsal) -> Bool {
  days = absence.stretch else return rehearsal.id == absence.id
  days.first <= rehearsal.date and rehearsal.date <= days.last
}

// The same, for a season and a singer that have been read.
pub spec fn Case.fits(self, season: Season, singer: Singer) -> Bool {
  absent = @outlook.singer
  identical(absent, Singer { ..singer, excused: absent.excused })
    and (every id: Text {
      absent.excused.has(id) == (singer.excused.has(id) or @rehearsals.any(it => it.id == id))
    })
    and (every it in @rehearsals { season.rehearsals.has(it) and is_for(@absence, it) })
    and (every it in season.rehearsals {
      if is_for(@absence, it) and singer.is_expected(it) { absent.excused.has(it.id) }
    })
    and (every it in @outlook.shortfalls {
      season.pieces.has(it.piece)
        and it.count == absent.count(season, it.piece)
        and absent.gap(season, it.piece) > singer.gap(season, it.piece)
    })
    and (every piece in season.pieces {
      if absent.gap(season, piece) > singer.gap(season, piece) {
        any it in @outlook.shortfalls { it.piece == piece }
      }
    })
    and every it in @missed {
      season.pieces.has(it.piece) and it.count == absent.count(season, it.piece)
    }
}

// Returns none if there's nothing to answer, as when the rehearsal has been canceled, or is in
// granted time away.
fn open_case(season: Season, singer: Singer, absence: Absence, requested: Requested) -> Case? {
  claim (result is not none)
    == (absence.status is :waiting
      and (absence.stretch is not none
        or (season.rehearsal(absence.id) is some(it) and singer.is_expected(it))))
  claim if result is some(it) { it.absence == absence and it.fits(season, singer) }

  claim if result is some(case) {
    every it in case.outlook.suggestions { makeups.is_on_free_day(it, season, singer, requested) }
  }

  if absence.status is not :waiting { return none }
  rehearsals: List<Rehearsal> = if absence.stretch is some(days) {
    singer.expected_on(season, days)
  } else {
    rehearsal = try season.rehearsal(absence.id)
    if not singer.is_expected(rehearsal) { return none }
    [rehearsal]
  }

  ids = rehearsals.map(it => copy it.id)
  absent = singer.missing(ids)
  asked = makeups.days_asked(season, singer, requested)
  outlook = Outlook(season, absent, asked, requested.away, singer.cost_of_missing(season, ids))
  pieces = season.pieces.filter(
    piece => piece.voices.has(singer.voice) and rehearsals.any(it => it.program.has(piece.id))
  )

  // One that's open could be ticked as a makeup, and then be lost to the other request.
  also_asked = season.rehearsals.filter(other => {
    requested.waiting.has(other.id)
      and not requested.away.has(other.id)
      and (absent.is_expected(other) or makeups.is_open_to(other, absent))
      and pieces.any(piece => covers(other, piece))
  })

  makeups_that_day = season.rehearsals.filter(it => {
    absent.makeups.has(it.id)
      and absent.is_expected(it)
      and rehearsals.any(other => other.date == it.date)
  })

  missed = remedies.tallies(season, absent, pieces)
  Case { absence, rehearsals, outlook, missed, also_asked, makeups_that_day }
}

// Returns none if that request isn't waiting for an answer.
export query case_for(user: User, db: State, now: Now, singer_id: Text, id: Text) -> Case? {
  spec clock = db.choir.local_time(now)
  claim if succeeds and result is some(case) { case.is_accurate(db, clock.date) }
  claim if succeeds and result is some(case) {
    every it in case.outlook.suggestions { facts.is_free_on(db, singer_id, it.date) }
  }

  claim if succeeds and result is some(case) {
    case.is_from(db, singer_id) and case.has_true_lines(db)
  }

  var case = try own_case(db, user, now, singer_id, id)
  case.headcounts = turnout.headcounts(db, singer_id, case.rehearsals)
  case
}

// The same, without the headcounts. They read the whole choir, and the desk's list doesn't show
// them.
fn own_case(db: State, user: User, now: Moment, singer_id: Str, id: Str) -> Case? {
  spec clock = db.choir.local_time(now)
  claim if succeeds and result is some(case) { case.is_accurate(db, clock.date) }
  claim if succeeds and result is some(case) {
    every it in case.outlook.suggestions { facts.is_free_on(db, singer_id, it.date) }
  }

  claim if succeeds and result is some(case) { case.is_from(db, singer_id) }

  access.permit(user, :manage)
  singer = try reading.singer(db, singer_id)
  absence = try absences.find(db, user, singer_id, id)
  season = reading.season(db, now)
  requested = reading.requested(db, singer_id)
  case = try open_case(season, singer, absence, requested)
  proof lemmas.days_are_free(db, season, clock, singer, requested, case.outlook.suggestions)
  proof lemmas.case_is_accurate(db, season, clock, singer, case)
  case
}

// As much of a Case as the desk's list shows.
pub data Request {
  absence: Absence,
  name: Text,
  voice: Voice,
  date: time.Date,  // its first day
  has_begun: Bool,
  shortfalls: List<Tally>,
}

// Pages are numbered from 1.
pub data Page { requests: List<Request>, number: Size, page_count: Size }

const page_size = 50

// Answers shorten the list, so a number that's past its end gives the last page.
export query page(user: User, db: State, now: Now, wanted: Int) -> Page {
  spec clock = db.choir.local_time(now)
  claim if succeeds {
    every it in result.requests { is_true_warning(db, clock.date, it.absence, it.shortfalls) }
  }

  access.permit(user, :manage)
  season = reading.season(db, now)
  queue = in_order(db, season)
  page_count = max(1, queue.size.ceil_div(page_size))
  number = wanted.clamp(1, page_count)
  first = (number - 1) * page_size
  var requests = List<Request>()
  for (singer_id, id) in queue[first..min(first + page_size, queue.size)] {
    Case { absence, rehearsals, outlook, .. } = own_case(db, user, now, singer_id, id)
      else panic("each request in the queue is waiting for an answer")
    Singer { name, voice, .. } = outlook.singer
    date = absence.stretch?.first else rehearsals[0].date
    has_begun = date < season.today or rehearsals.any(it => it.has_begun)
    requests.push(Request { absence, name, voice, date, has_begun, shortfalls: outlook.shortfalls })
  }

  Page { requests, number, page_count }
}

// The key of each request that's waiting for an answer. The soonest come first, and time away goes
// ahead of the single dates on its first day.
fn in_order(db: State, season: Season) -> List<(Text, Text)> {
  singers = reading.singers(db)
  stretches = singers
    .flat_map(singer => db.stretches.all().under(singer.id).to_list())
    .filter(((_, it)) => it.status is :waiting)
    .sorted_by(((_, it)) => it.asked_at)
    .map(((key, it)) => (it.days.first, copy key))
  single_dates = singers
    .flat_map(singer => season.rehearsals.filter_map(it => {
      key = (copy singer.id, copy it.id)
      absence = try db.absences.get(key)
      if absence.status is not :waiting or not singer.is_expected(it) { return none }
      some((it.date, key, (it.starts, absence.asked_at)))
    }))
    .sorted_by(it => it.2)
    .map(it => (it.0, copy it.1))
  (stretches + single_dates).sorted_by(it => it.0).map(it => copy it.1)
}

export query spare(user: User, db: State, now: Now) -> List<Arrangement> {
  access.permit(user, :manage)
  season = reading.season(db, now)
  reading.singers(db)
    .flat_map(singer => remedies.arrangements(db, season, singer))
    .filter(it => it.is_spare)
}

pub type Answer = excuse(Remedy) | decline

export mutation answer(
  user: User,
  edit db: State,
  edit tx: Tx,
  seen: Seen<Case>,
  given: Answer,
  reply: Reply,
) {
  // No answer rests on a warning or a tally that has stopped being true.
  claim if succeeds {
    seen.value.is_accurate(old db, (old db).choir.local_time(old tx.now).date)
  }

  // Nor on a line for the section that has.
  claim if succeeds { seen.value.has_true_lines(old db) }

  access.permit(user, :manage)
  case = current_case(db, user, tx.now, seen.value.absence)
  seen.check_unchanged(case)
  match given {
    :excuse(remedy) => {
      set_status(edit db, case.absence, :excused, reply)
      remedies.save(edit db, tx.now, case.outlook.singer, remedy, for_absence: case.absence.id)
    }
    :decline => set_status(edit db, case.absence, :declined, reply)
  }

  told = match given {
    :excuse(remedy) => news_of(case.absence, :excused) + remedies.news_of(remedy)
    :decline => news_of(case.absence, :declined)
  }

  news.tell(edit tx, case.absence.singer_id, told)
}

fn news_of(absence: Absence, status: Status) -> List<Fact> {
  days = absence.stretch else return [:request(absence.id, status)]
  if status is not :excused { return [:stretch(absence.id, status)] }

  // The last day has a line of its own, so that the answer is still sent if that day has moved.
  [:stretch(absence.id, status), :away_through(absence.id, days.last)]
}

// Puts an answered request back on the desk.
export mutation reopen(user: User, edit db: State, edit tx: Tx, seen: Seen<Absence>) {
  access.permit(user, :manage)
  absence = absences.get(db, user, seen.value.singer_id, seen.value.id)
  seen.check_unchanged(absence)
  if absence.stretch is some(days) and db.has_overlap((absence.singer_id, absence.id), days) {
    fail calls.invalid("Other time away is waiting or granted for some of those days.")
  }

  set_status(edit db, absence, :waiting, "")
  news.tell(edit tx, absence.singer_id, news_of(absence, :waiting))
}

fn current_case(db: State, user: User, now: Moment, seen: Absence) -> Case {
  spec clock = db.choir.local_time(now)
  claim if succeeds {
    result.is_accurate(db, clock.date) and result.has_true_lines(db)
  }

  claim if succeeds { result.is_from(db, seen.singer_id) }

  singer = access.singer(db, user, seen.singer_id)
  absence = absences.get(db, user, seen.singer_id, seen.id)
  if absence.status is not :waiting {
    fail calls.invalid("That request has already been answered.")
  }

  case_for(user, db, now, seen.singer_id, seen.id)
    else fail calls.invalid("{singer.name} is no longer expected at that rehearsal.")
}

fn set_status(edit db: State, absence: Absence, status: Status, reply: Reply) {
  Absence { singer_id, id, stretch, asked_at, offers, reason, .. } = absence
  note = Private(singer_id, Note { reason, reply })
  if stretch is some(days) {
    db.stretches.put((singer_id, id), Stretch { days, status, asked_at, offers })
    db.stretch_notes.put((singer_id, id), note)
  } else {
    db.absences.put((singer_id, id), state.Absence { status, asked_at, offers })
    db.notes.put((singer_id, id), note)
  }
}
