// What a request would cost, as the secretary sees it before answering. case_specs.stet says what
// makes a case right.
part case_specs

import time
import server/backend { User }
import ../share/headcount { Headcount }
import ../share/makeups
import ../share/makeups { Requested }
import ../share/readiness { covers, Singer }
import ../share/season { Rehearsal, Season }
import ./absences
import ./absences { Absence }
import ./access
import ./facts
import ./lemmas
import ./reading
import ./remedies
import ./remedies { Outlook, Tally }
import ./state { State }

// A request, and how the singer would stand if it were granted. An answer is refused if this has
// changed, so it has to hold all that the figures on the request's screen depend on.
pub data Case {
  absence: Absence,
  rehearsals: List<Rehearsal>,  // those that they'd miss
  outlook: Outlook,
  missed: List<Tally>,                // each piece on their programs that's for the singer's voice
  also_asked: List<Rehearsal>,        // the other rehearsals of those that they're waiting to miss
  makeups_that_day: List<Rehearsal>,  // at other rehearsals, where they're expected
  headcounts: List<Headcount> = [],   // of their section, at each regular one that they'd miss
}

// Reads a request's case from the saved rows, or returns none if it isn't waiting for an answer.
// The headcounts are left empty, since they read the whole roll and the desk's list doesn't show
// them.
pub fn without_headcounts(db: State, user: User, now: Moment, singer_id: Str, id: Str) -> Case? {
  spec clock = db.choir.local_time(now)
  claim if succeeds and result is some(case) { case.is_accurate(db, clock.date) }
  claim if succeeds and result is some(case) {
    every it in case.outlook.suggestions { facts.is_free_on(db, singer_id, it.date) }
  }

  claim if succeeds and result is some(case) { case.is_from(db, singer_id) }

  access.permit(user, :manage)
  singer = try reading.singer(db, singer_id)
  absence = try absences.find(db, user, singer_id, id)
  season = reading.season(db, now)
  requested = reading.requested(db, singer_id)
  case = try work_out(season, singer, absence, requested)
  proof lemmas.days_are_free(db, season, clock, singer, requested, case.outlook.suggestions)
  proof lemmas.case_is_accurate(db, season, clock, singer, case)
  case
}

// Returns none if there's nothing to answer, as when the rehearsal has been canceled, or is in
// granted time away.
fn work_out(season: Season, singer: Singer, absence: Absence, requested: Requested) -> Case? {
  claim (result is not none)
    == (absence.status is :waiting
      and (absence.stretch is not none
        or (season.rehearsal(absence.id) is some(it) and singer.is_expected(it))))
  claim if result is some(it) { it.absence == absence and it.fits(season, singer) }

  claim if result is some(case) {
    every it in case.outlook.suggestions { makeups.is_on_free_day(it, season, singer, requested) }
  }

  if absence.status is not :waiting { return none }
  rehearsals: List<Rehearsal> = if absence.stretch is some(days) {
    singer.expected_on(season, days)
  } else {
    rehearsal = try season.rehearsal(absence.id)
    if not singer.is_expected(rehearsal) { return none }
    [rehearsal]
  }

  ids = rehearsals.map(it => copy it.id)
  absent = singer.missing(ids)
  asked = makeups.days_asked(season, singer, requested)
  outlook = Outlook(season, absent, asked, requested.away, singer.cost_of_missing(season, ids))
  pieces = season.pieces.filter(
    piece => piece.voices.has(singer.voice) and rehearsals.any(it => it.program.has(piece.id))
  )

  // One that's open could be ticked as a makeup, and then be lost to the other request.
  also_asked = season.rehearsals.filter(other => {
    requested.waiting.has(other.id)
      and not requested.away.has(other.id)
      and (absent.is_expected(other) or makeups.is_open_to(other, absent))
      and pieces.any(piece => covers(other, piece))
  })

  makeups_that_day = season.rehearsals.filter(it => {
    absent.makeups.has(it.id)
      and absent.is_expected(it)
      and rehearsals.any(other => other.date == it.date)
  })

  missed = remedies.tallies(season, absent, pieces)
  Case { absence, rehearsals, outlook, missed, also_asked, makeups_that_day }
}
