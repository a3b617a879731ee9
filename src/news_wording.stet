// Puts each line of an email into words, from the rows as they stand when it's sent.
import ../share/values { Status }
import ./dates
import ./news { Line, Meeting }
import ./reading
import ./roles { Role }
import ./state { State }

// Who the email is for, and when it's being sent.
pub data Reader { id: Text, role: Role, now: Moment }

// Returns none if the line has stopped being true.
pub fn Reader.words_for(self, db: State, line: Line) -> Text? {
  match line.fact {
    :request(id, status) if db.absences.get((@id, id))?.status == status =>
      (try @standing(db, id, line.was)).answered(status)
    :makeup(id, true) => (try @standing(db, id, line.was)).booked()
    :makeup(id, false) => (try @standing(db, id, line.was)).released()
    :expected(id, meeting) => (try @standing(db, id, line.was)).held_at(meeting)
    :called_off(id) => (try @standing(db, id, line.was)).called_off()
    :sit_out(id, is_out) if db.sit_outs.has((@id, id)) == is_out => @sit_out(db, id, is_out)
    :stretch(id, status) if db.stretches.get((@id, id)) is some(it) and it.status == status => {
      from = "time away from {dates.in_words(it.days.first)}"
      match status {
        :waiting => "The secretary is looking again at your {from}."
        :excused => "Your {from} is granted."
        :declined => "Your {from} is declined."
      }
    }
    :away_through(id, last)
      if db.stretches.get((@id, id)) is some(it)
        and it.status is :excused
        and it.days.last == last => "You're excused through {dates.in_words(last)}."
    :asks(singer_id, ids) if @role is :secretary => {
      count = ids.count(id => db.absences.get((singer_id, id))?.status is some(:waiting))
      if count == 0 { return none }
      "A singer asks to miss {count.with_noun("rehearsal", "rehearsals")}."
    }
    :asks_away(singer_id, id)
      if @role is :secretary and db.stretches.get((singer_id, id))?.status is some(:waiting) =>
        "A singer asks for time away."
    else => none
  }
}

fn Reader.sit_out(self, db: State, id: Str, is_out: Bool) -> Text? {
  counted = reading.named_pieces(db, db.choir.local_time(@now).date)
  piece = try counted.first_where(it => it.id == id)
  if is_out { return "You'll sit out “{piece.title}”." }
  if not (try reading.singer(db, @id)).sings(piece) { return none }
  "You're singing “{piece.title}” again."
}

// ## A line about a rehearsal

// Where the reader stands with it. Another that starts at the same time has the same name, as when
// it has been canceled and replaced. So `due` is whichever of those they're expected at.
data Standing { name: Text, meeting: Meeting, is_booked: Bool, is_called: Bool, due: Due? }

data Due { is_this_one: Bool, is_makeup: Bool }

fn Reader.standing(self, db: State, id: Str, was: Meeting?) -> Standing? {
  clock = db.choir.local_time(@now)
  date = try (was?.date else db.rehearsals.get(id)?.date)
  that_day = db.rehearsals
    .all_with_key(it => it.date, date)
    .map(row => reading.rehearsal(row.key(), row.value(), clock))
  own = that_day.first_where(it => it.id == id)
  meeting = if own is some(it) { Meeting.of(it) } else { try was }
  singer = reading.on_roll(db, @id)
  due = that_day.first_where(it => it.starts == meeting.starts and singer?.is_expected(it) == true)
  Standing {
    name: dates.of_slot(date, meeting.starts, is_shared: that_day.any(it => it.id != id)),
    meeting,
    is_booked: own is not none and db.makeups.has((@id, id)),
    is_called: own is some(it) and singer?.is_called(it) == true,
    due: due.map(it => Due { is_this_one: it.id == id, is_makeup: db.makeups.has((@id, it.id)) }),
  }
}

fn Standing.is_expected(self) -> Bool { @due?.is_this_one == true }

fn Standing.answered(self, status: Status) -> Text? {
  match status {
    :waiting => "The secretary is looking again at your request for {@name}."
    :excused if @due is none => "You're excused on {@name}."
    :declined if @is_expected() => "You're still expected on {@name}."
    else => none
  }
}

fn Standing.booked(self) -> Text? {
  if @is_booked and @is_expected() { "You have a makeup on {@name}." } else { none }
}

fn Standing.released(self) -> Text? {
  if @is_booked or @due?.is_makeup == true { return none }
  but = if @due is none { "" } else { ", but you're still expected there" }
  "You no longer have a makeup on {@name}{but}."
}

fn Standing.held_at(self, meeting: Meeting) -> Text? {
  if not (@is_booked and @is_expected() and @meeting == meeting) { return none }
  hours = "from {dates.on_the_clock(meeting.starts)} to {dates.on_the_clock(meeting.ends)}"
  place: Text = if meeting.place.is_blank() { "with no place given" } else { "at {meeting.place}" }
  "Your makeup on {dates.in_words(meeting.date)} is {hours}, {place}."
}

fn Standing.called_off(self) -> Text? {
  if @is_called or @due is not none { none } else { "Your makeup on {@name} is off." }
}
