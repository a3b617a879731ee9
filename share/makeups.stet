// Which optional rehearsals would repair a singer's gaps.
import time { Date }
import ./readiness { covers, Singer }
import ./season { Piece, Rehearsal, Season }

// What the secretary arranges for a singer: the ids of rehearsals to go to, and of pieces to drop.
pub data Remedy { makeups: List<Text> = [], sit_outs: List<Text> = [] }

pub fn Remedy.applied_to(self, singer: Singer) -> Singer {
  claim every id: Text {
    result.makeups.has(id) == (singer.makeups.has(id) or @makeups.has(id))
  }

  claim every id: Text {
    result.sit_outs.has(id) == (singer.sit_outs.has(id) or @sit_outs.has(id))
  }

  claim identical(result, Singer { ..singer, makeups: result.makeups, sit_outs: result.sit_outs })

  var helped = copy singer
  helped.makeups.extend(@makeups)
  helped.sit_outs.extend(@sit_outs)
  helped
}

pub proof fn remedy_leaves_nobody_shorter(
  remedy: Remedy,
  season: Season,
  singer: Singer,
  piece: Piece,
) {
  claim remedy.applied_to(singer).gap(season, piece) <= singer.gap(season, piece)
}

pub fn is_open_to(rehearsal: Rehearsal, singer: Singer) -> Bool {
  rehearsal.is_optional
    and not rehearsal.is_canceled
    and not rehearsal.has_begun
    and rehearsal.voices.has(singer.voice)
    and not singer.makeups.has(rehearsal.id)
    and not singer.excused.has(rehearsal.id)
}

pub fn is_away_that_day(season: Season, singer: Singer, rehearsal: Rehearsal) -> Bool {
  season.rehearsals.any(other => other.date == rehearsal.date and singer.excused.has(other.id))
}

// The ids of the rehearsals that a singer is `waiting` to be excused from, and of all that fall in
// their granted time `away`, even where they aren't called. It's no part of a Singer, since the
// conductor mustn't see it.
pub data Requested { waiting: List<Text>, away: List<Text> }

pub fn Requested.has(self, id: Str) -> Bool { @waiting.has(id) or @away.has(id) }

// The days that those rehearsals are on, apart from any when they're already excused from one.
pub fn days_asked(season: Season, singer: Singer, requested: Requested) -> List<Date> {
  claim every day: Date {
    result.has(day)
      == ((any it in season.rehearsals { it.date == day and requested.has(it.id) })
        and not (any it in season.rehearsals { it.date == day and singer.excused.has(it.id) }))
  }

  season.rehearsals
    .filter(it => requested.has(it.id) and not is_away_that_day(season, singer, it))
    .map(it => it.date)
}

// Whether it's still to come, on a day that they're neither excused from nor waiting to be.
pub spec fn is_on_free_day(
  extra: Rehearsal,
  season: Season,
  singer: Singer,
  requested: Requested,
) -> Bool {
  season.rehearsals.has(extra) and not extra.has_begun and every other in season.rehearsals {
    if singer.excused.has(other.id) or requested.has(other.id) { other.date != extra.date }
  }
}

// This calls none of the code that it checks.
spec fn could_make_up(
  extra: Rehearsal,
  piece: Piece,
  singer: Singer,
  season: Season,
  asked: [Date],
) -> Bool {
  extra.is_optional
    and not (extra.has_begun or extra.is_canceled)
    and extra.voices.has(singer.voice)
    and extra.program.has(piece.id)
    and extra.date <= piece.concert_date
    and not (singer.makeups.has(extra.id) or singer.excused.has(extra.id))
    and not asked.has(extra.date)
    and every other in season.rehearsals {
      if singer.excused.has(other.id) { other.date != extra.date }
    }
}

// The optional rehearsals that cover any of the `short` pieces, in order of time. `asked` is
// from `days_asked`.
pub fn suggestions(
  season: Season,
  singer: Singer,
  asked: [Date],
  short: [Piece],
) -> List<Rehearsal> {
  // Nobody is sent to a rehearsal that they can't go to, or that's no use to them.
  claim every it in result {
    any piece in short { could_make_up(it, piece, singer, season, asked) }
  }

  // Nobody has to sit a piece out because a rehearsal of it was overlooked.
  claim every it in season.rehearsals {
    every piece in short {
      if could_make_up(it, piece, singer, season, asked) { result.has(it) }
    }
  }

  season.rehearsals.filter(it => {
    is_open_to(it, singer)
      and short.any(piece => covers(it, piece))
      and not is_away_that_day(season, singer, it)
      and not asked.has(it.date)
  })
}

// The ids of a few of the `suggested` that repair as much as all of them would. None can be left
// out, though a smaller set may exist.
pub fn best_fit(
  season: Season,
  singer: Singer,
  suggested: [Rehearsal],
  short: [Piece],
) -> List<Text> {
  var chosen = List<Text>()
  loop {
    helped = Remedy { makeups: copy chosen }.applied_to(singer)
    chosen.push(most_useful(season, helped, suggested, short) else break)
  }

  // Later choices can make an earlier one unnecessary.
  least_gap = gap_left(season, singer, short, chosen)
  for id in copy chosen {
    others = chosen.filter(other => other != id)
    if gap_left(season, singer, short, others) == least_gap { chosen = others }
  }

  chosen
}

// The earliest of the suggestions that repair the most pieces.
fn most_useful(season: Season, singer: Singer, suggested: [Rehearsal], pieces: [Piece]) -> Text? {
  short = pieces.filter(piece => singer.gap(season, piece) > 0)
  offered = suggested.filter(it => is_open_to(it, singer) and short.any(piece => covers(it, piece)))
  offered.min_by(it => (-short.count(piece => covers(it, piece)), it.date, it.starts))?.id
}

fn gap_left(season: Season, singer: Singer, pieces: [Piece], makeups: [Text]) -> Int {
  helped = Remedy { makeups }.applied_to(singer)
  pieces.sum(piece => helped.gap(season, piece))
}
