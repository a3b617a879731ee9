// How many times a singer will have rehearsed each piece. The server and the page both count with
// this, so a preview and a decision go by the same rule.
import time
import ./days { Days }
import ./season { Piece, Rehearsal, Season }
import ./values { Voice }
import ./voices
import ./voices { FormerVoice }

// `excused` and `makeups` have the ids of rehearsals, and `sit_outs` those of pieces. The conductor
// is sent this, so it must never hold a reason. `voice` is the present one, which says which pieces
// they sing. Only on the roll can `has_part` be false, and `voice` is then the last that they had.
pub data Singer {
  key id: Text,
  name: Text,
  voice: Voice,
  since: time.Date,
  has_part: Bool = true,
  former_voices: List<FormerVoice> = [],
  excused: List<Text> = [],
  makeups: List<Text> = [],
  sit_outs: List<Text> = [],
}

// The voice that they had when it began, or will have. It's none while they have no part.
pub fn Singer.voice_at(self, rehearsal: Rehearsal) -> Voice? {
  present: Voice? = if @has_part { @voice } else { none }
  voices.voice_at(@former_voices, present, rehearsal.date, rehearsal.starts)
}

// Whether they'd be expected there if they had no absences.
pub fn Singer.is_called(self, rehearsal: Rehearsal) -> Bool {
  voice = @voice_at(rehearsal) else return false
  if rehearsal.is_canceled or not rehearsal.voices.has(voice) { return false }
  if rehearsal.is_optional { @makeups.has(rehearsal.id) } else { @since <= rehearsal.date }
}

pub fn Singer.is_expected(self, rehearsal: Rehearsal) -> Bool {
  @is_called(rehearsal) and not @excused.has(rehearsal.id)
}

// Whether they may ask for that day as time away, or give it up. `schedule` has its rehearsals.
pub fn Singer.can_ask_for(self, day: time.Date, today: time.Date, schedule: [Rehearsal]) -> Bool {
  today <= day and not schedule.any(it => it.date == day and it.has_begun and @is_called(it))
}

pub fn Singer.sings(self, piece: Piece) -> Bool {
  piece.voices.has(@voice) and not @sit_outs.has(piece.id)
}

// A rehearsal that's after the concert comes too late to help.
pub fn covers(rehearsal: Rehearsal, piece: Piece) -> Bool {
  rehearsal.program.has(piece.id) and rehearsal.date <= piece.concert_date
}

// The rule in full. Of the code that it checks, it calls only `voices.voice_at`, which the claims
// of `Person.take_seat` pin down.
pub spec fn counts_toward(rehearsal: Rehearsal, piece: Piece, singer: Singer) -> Bool {
  present: Voice? = if singer.has_part { singer.voice } else { none }
  rehearsal.program.has(piece.id)
    and rehearsal.date <= piece.concert_date
    and not rehearsal.is_canceled
    and (voices.voice_at(singer.former_voices, present, rehearsal.date, rehearsal.starts)
        is some(voice)
      and rehearsal.voices.has(voice))
    and not singer.excused.has(rehearsal.id)
    and (not rehearsal.is_optional or singer.makeups.has(rehearsal.id))
    and (rehearsal.is_optional or singer.since <= rehearsal.date)
}

pub fn Singer.count(self, season: Season, piece: Piece) -> Size {
  claim result == season.rehearsals.count(rehearsal => counts_toward(rehearsal, piece, self))

  season.rehearsals.count(rehearsal => covers(rehearsal, piece) and @is_expected(rehearsal))
}

// How many more rehearsals of the piece they need.
pub fn Singer.gap(self, season: Season, piece: Piece) -> Size {
  claim if @count(season, piece) < piece.needed
      and piece.voices.has(@voice)
      and not @sit_outs.has(piece.id) {
    @count(season, piece) + result == piece.needed
  } else {
    result == 0
  }

  if @sings(piece) { max(0, piece.needed - @count(season, piece)) } else { 0 }
}

pub fn Singer.short_pieces(self, season: Season) -> List<Piece> {
  claim every piece in season.pieces {
    if @gap(season, piece) > 0 { result.has(piece) }
  }

  claim every piece in result { season.pieces.has(piece) and @gap(season, piece) > 0 }

  season.pieces.filter(piece => @gap(season, piece) > 0)
}

// The rehearsals that they'd miss by being away on those days.
pub fn Singer.expected_on(self, season: Season, days: Days) -> List<Rehearsal> {
  season.rehearsals.filter(it => days.has(it.date) and @is_expected(it))
}

// The singer as they'd be if they were also excused from these rehearsals.
pub fn Singer.missing(self, rehearsal_ids: [Text]) -> Singer {
  claim every id: Text {
    result.excused.has(id) == (@excused.has(id) or rehearsal_ids.has(id))
  }

  claim identical(result, Singer { ..self, excused: result.excused })

  var absent = copy self
  absent.excused.extend(rehearsal_ids)
  absent
}

// The pieces that missing these rehearsals would leave short, or shorter than they already are.
pub fn Singer.cost_of_missing(self, season: Season, rehearsal_ids: [Text]) -> List<Piece> {
  spec after = @missing(rehearsal_ids)

  // Nobody becomes less ready for a piece without a warning, and there are no false alarms.
  claim every piece in season.pieces {
    result.has(piece) or after.gap(season, piece) <= @gap(season, piece)
  }

  claim every piece in result {
    after.count(season, piece) < min(piece.needed, @count(season, piece))
  }

  // Nobody is warned about a piece that they won't be singing.
  claim every piece in result {
    season.pieces.has(piece) and piece.voices.has(@voice) and not @sit_outs.has(piece.id)
  }

  absent = @missing(rehearsal_ids)
  season.pieces.filter(piece => absent.gap(season, piece) > @gap(season, piece))
}
