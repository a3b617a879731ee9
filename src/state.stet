// What the server saves. Shortfalls aren't among it, since they're always worked out afresh.
// rules.stet says what every change has to obey.
part rules

import time
import tzdata
import zone { LocalTime }
import server/members
import server/private_rows { Private }
import server/saved_state
import server/store
import ../share/days { Days }
import ../share/values { Caption, Reason, Reply, Status, Times, Title, Voice, Voices }
import ../share/voices { Cutoff, FormerVoice, voice_at }
import ./reading
import ./roles { Role }

// A form shows the message that follows each `where`.
pub type UserName = Text
  where not it.is_blank() and it.char_count() <= 100, "Enter a name of up to 100 characters."

pub data Choir { name: Title = "Our choir", zone: Text = "UTC" }

// What the choir's own calendar and clock show at a moment.
pub fn Choir.local_time(self, now: Moment) -> LocalTime {
  (tzdata.load(@zone) else panic("only a known zone is saved")).to_local(now)
}

// A place in the choir. A secretary may have one too, but the conductor doesn't.
pub data Seat { voice: Voice, since: time.Date }

// `left_at` is when they were marked as having left, and `lost_seat` is the one that was taken
// away, until they're given another. Older rows may lack either.
pub data Person {
  name: UserName,
  seat: Seat? = none,
  has_left: Bool = false,
  left_at: Moment? = none,
  former_voices: List<FormerVoice> = [],
  lost_seat: Seat? = none,
}

pub fn Person.latest_seat(self) -> Seat? {
  if @seat is none { @lost_seat } else { @seat }
}

pub fn Person.has_had_part(self) -> Bool {
  @latest_seat() is not none or not @former_voices.is_empty()
}

pub spec fn Person.voice_at(self, date: time.Date, starts: time.TimeOfDay) -> Voice? {
  voice_at(@former_voices, @seat?.voice, date, starts)
}

// The seat's voice applies from `cutoff`, in place of any changes since. A first part has no
// cutoff, and counts from its `since`.
pub fn Person.take_seat(edit self, seat: Seat?, cutoff: Cutoff) {
  claim identical(self, Person {
    ..old self,
    seat,
    former_voices: @former_voices,
    lost_seat: @lost_seat,
  })

  claim @latest_seat() == if seat is none { (old self).latest_seat() } else { seat }
  claim every date: time.Date {
    every starts: time.TimeOfDay {
      if cutoff.follows(date, starts) and (old self).has_had_part() {
        @voice_at(date, starts) == (old self).voice_at(date, starts)
      } else {
        @voice_at(date, starts) == seat?.voice
      }
    }
  }

  if @has_had_part() {
    ended = @former_voices.find_where(it => not it.until.is_before(cutoff)) else @former_voices.size
    had = if @former_voices.get(ended) is some(it) { it.voice } else { @seat?.voice }
    @former_voices.truncate(ended)
    if had != seat?.voice {
      @former_voices.push(FormerVoice { voice: had, until: cutoff })
    }
  }

  @lost_seat = if seat is none { @latest_seat() } else { none }
  @seat = seat
}

pub data Concert { title: Title, date: time.Date }

// `needed` is how many times each singer has to rehearse it.
pub data Piece { concert_id: Text, title: Title, composer: Caption, needed: Times, voices: Voices }
pub data PieceIndexes { concert: store.Index<Text> }

pub PieceIndexes is store.Indexes<Text, Piece> {
  fn add_keys(edit self, _id: Text, piece: Piece) { @concert.add(piece.concert_id) }
}

// `program` has the ids of the pieces that it covers.
pub data Rehearsal {
  date: time.Date,
  starts: time.TimeOfDay,
  ends: time.TimeOfDay,
  place: Caption,
  is_optional: Bool,
  voices: Voices,
  program: List<Text>,
  is_canceled: Bool,
}

pub fn Rehearsal.has_begun(self, clock: LocalTime) -> Bool {
  claim result == (@date < clock.date or (@date == clock.date and @starts <= clock.time))

  (@date, @starts) <= (clock.date, clock.time)
}

// Whether a singer of this voice is wanted there at this time of its day.
spec fn Rehearsal.calls_at(self, voice: Voice, moment: time.TimeOfDay) -> Bool {
  not @is_canceled and @voices.has(voice) and @starts <= moment and moment < @ends
}

pub spec fn Rehearsal.is_apart_from(self, other: Rehearsal) -> Bool {
  @is_canceled
    or other.is_canceled
    or @date != other.date
    or @ends <= other.starts
    or other.ends <= @starts
    or every voice in @voices { not other.voices.has(voice) }
}

pub proof fn nobody_is_wanted_in_two_places(
  one: Rehearsal,
  other: Rehearsal,
  voice: Voice,
  moment: time.TimeOfDay,
) {
  claim if one.is_apart_from(other) and one.date == other.date {
    not (one.calls_at(voice, moment) and other.calls_at(voice, moment))
  }
}

pub data RehearsalIndexes { date: store.Index<time.Date> }

pub RehearsalIndexes is store.Indexes<Text, Rehearsal> {
  fn add_keys(edit self, _id: Text, rehearsal: Rehearsal) { @date.add(rehearsal.date) }
}

// `offers` has the ids of the optional rehearsals that the singer said they could come to.
pub data Absence { status: Status, asked_at: Moment, offers: List<Text> }
pub data AbsenceIndexes { rehearsal: store.Index<Text> }

pub AbsenceIndexes is store.Indexes<(Text, Text), Absence> {
  fn add_keys(edit self, key: (Text, Text), _absence: Absence) { @rehearsal.add(key.1) }
}

// Time away. It names no rehearsal that's missed, so it follows the schedule.
pub data Stretch { days: Days, status: Status, asked_at: Moment, offers: List<Text> }

// What the singer and the secretary wrote about an absence. Only `access.note` can open one.
pub data Note { reason: Reason, reply: Reply = "" }

// A makeup or a sit-out. `for_absence` is the id of the missed rehearsal, or the stretch, that it
// was attached to.
pub data Arrangement { for_absence: Text? }
pub data ArrangementIndexes { subject: store.Index<Text> }

pub ArrangementIndexes is store.Indexes<(Text, Text), Arrangement> {
  fn add_keys(edit self, key: (Text, Text), _arrangement: Arrangement) { @subject.add(key.1) }
}

pub type Arrangements = store.Table<(Text, Text), Arrangement, store.InMemory, ArrangementIndexes>

pub type State {
  pub choir: Choir = Choir {},
  pub people: store.Table<Text, Person> = store.Table(),  // by account id
  pub concerts: store.Table<Text, Concert> = store.Table(),
  pub pieces: store.Table<Text, Piece, store.InMemory, PieceIndexes> = store.Table(),
  pub rehearsals: store.Table<Text, Rehearsal, store.InMemory, RehearsalIndexes> = store.Table(),

  // These are by the singer's id and the rehearsal's.
  pub absences: store.Table<(Text, Text), Absence, store.InMemory, AbsenceIndexes> = store.Table(),
  pub notes: store.Table<(Text, Text), Private<Note>> = store.Table(),
  pub makeups: Arrangements = store.Table(),

  // These are by the singer's id and the stretch's own.
  pub stretches: store.Table<(Text, Text), Stretch> = store.Table(),
  pub stretch_notes: store.Table<(Text, Text), Private<Note>> = store.Table(),

  // This is by the singer's id and the piece's.
  pub sit_outs: Arrangements = store.Table(),
}

pub State is store.Tables

// Whether another rehearsal calls one of the same voices at the same time.
pub fn State.has_clash(self, id: Str, rehearsal: Rehearsal) -> Bool {
  // The rule and the mutations both call this, so only this claim would notice a mistake in it.
  claim result == any other_id: Text {
    other_id != id
      and @rehearsals.row(other_id) is some(other)
      and not other.is_apart_from(rehearsal)
  }

  same_day = @rehearsals.all_with_key(it => it.date, rehearsal.date).to_list()
  not rehearsal.is_canceled and same_day.any(((other_id, other)) => {
    other_id != id
      and not other.is_canceled
      and other.starts < rehearsal.ends
      and rehearsal.starts < other.ends
      and other.voices.any(voice => rehearsal.voices.has(voice))
  })
}

// Whether any singer has made plans around this rehearsal.
pub fn State.has_plans(self, rehearsal_id: Str) -> Bool {
  // The rules and the mutations both call this, so only this claim would notice a mistake in it.
  claim every singer_id: Text {
    if @absences.row((singer_id, rehearsal_id)) is not none
        or @makeups.row((singer_id, rehearsal_id)) is not none {
      result
    }
  }

  @absences.count_by(it => it.rehearsal, rehearsal_id) > 0
    or @makeups.count_by(it => it.subject, rehearsal_id) > 0
}

pub fn State.remove_absence(edit self, key: (Text, Text)) {
  @absences.remove(key)
  @notes.remove(key)
}

// The id and the days of each of the singer's stretches that has had that outcome.
pub fn State.stretches_of(self, singer_id: Str, status: Status) -> List<(Text, Days)> {
  claim every found in result {
    @stretches.row((singer_id, found.0)) is some(it) and it.status == status and it.days == found.1
  }

  claim every id: Text {
    if @stretches.row((singer_id, id)) is some(it) and it.status == status {
      any found in result { found.0 == id and found.1 == it.days }
    }
  }

  ids = @stretches.all().under(singer_id).keys().map(key => copy key.1)
  prove every id: Text { ids.has(id) == (@stretches.row((singer_id, id)) is not none) }
  ids.filter_map(id => {
    saved = try @stretches.get((singer_id, id))
    if saved.status == status { (copy id, saved.days) } else { none }
  })
}

pub fn State.has_stretch_on(self, singer_id: Str, day: time.Date, status: Status) -> Bool {
  claim result == any id: Text {
    @stretches.row((singer_id, id)) is some(it) and it.status == status and it.days.has(day)
  }

  @stretches_of(singer_id, status).any(((_, days)) => days.has(day))
}

// Whether another of the singer's stretches is waiting or granted for any of these days.
pub fn State.has_overlap(self, key: (Text, Text), days: Days) -> Bool {
  // The rule and the mutations both call this, so only this claim would notice a mistake in it.
  claim result == any id: Text {
    id != key.1
      and @stretches.row((key.0, id)) is some(other)
      and other.status is not :declined
      and other.days.overlaps(days)
  }

  others = @stretches_of(key.0, :waiting) + @stretches_of(key.0, :excused)
  others.any(((id, other)) => id != key.1 and other.overlaps(days))
}

pub fn State.remove_stretch(edit self, key: (Text, Text)) {
  @stretches.remove(key)
  @stretch_notes.remove(key)
}

pub const database = saved_state.Database<State>.new()

// Users sign in with an email address that they've shown is theirs. Their session is in a cookie.
pub const store_options: saved_state.Options = saved_state.Options {
  members: members.Options {
    token_transport: :cookie,
    names: :confirmed_emails,
    // This lets a secretary who leaves be removed by another.
    top_role: Role.secretary.rank(),
  },
}
