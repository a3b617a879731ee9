// The pieces for the concerts that are still to come, and the rehearsals, in order of time.
import time { Date, TimeOfDay }
import ./values { Caption, Times, Voices }

// `title` is what to call it, as in "Shenandoah (Encore)" if another of the season's has its title.
pub data Piece {
  key id: Text,
  title: Text,
  composer: Text,
  needed: Times,
  voices: Voices,
  concert: Text,
  concert_date: Date,
}

// `program` has the ids of the pieces that it covers.
pub data Rehearsal {
  key id: Text,
  date: Date,
  starts: TimeOfDay,
  ends: TimeOfDay,
  place: Caption,
  is_optional: Bool,
  voices: Voices,
  program: List<Text>,
  is_canceled: Bool,
  has_begun: Bool,
}

// A rehearsal as a singer ticked it. What they say is about that day, so it mustn't follow the
// rehearsal to another.
pub data Pick { id: Text, date: Date }

pub fn Rehearsal.pick(self) -> Pick { Pick { id: @id, date: @date } }

pub data Season { today: Date, pieces: List<Piece>, rehearsals: List<Rehearsal> }

pub fn Season.rehearsal(self, id: Str) -> Rehearsal? { @rehearsals.first_where(it => it.id == id) }

// Whether its day has another rehearsal, canceled or not.
pub fn Season.shares_day(self, rehearsal: Rehearsal) -> Bool {
  @rehearsals.any(it => it.date == rehearsal.date and it.id != rehearsal.id)
}

pub fn Season.program_of(self, rehearsal: Rehearsal) -> List<Piece> {
  @pieces.filter(piece => rehearsal.program.has(piece.id))
}

// What the secretary types about a rehearsal.
pub data RehearsalDetails {
  date: Date,
  starts: TimeOfDay,
  ends: TimeOfDay,
  place: Caption,
  is_optional: Bool = false,
  voices: Voices = [:soprano, :alto, :tenor, :bass],
  program: List<Text> = [],
}

pub fn Rehearsal.details(self) -> RehearsalDetails {
  Rehearsal { date, starts, ends, place, is_optional, voices, program, .. } = self
  RehearsalDetails { date, starts, ends, place, is_optional, voices, program }
}
