// Puts an email into words, from the rows as they stand when it's sent.
import ../share/values { Status }
import ./dates
import ./news { Fact, Line, Meeting }
import ./reading
import ./roles { Role }
import ./state { State }

// Who the email is for, and when it's being sent.
pub data Reader { id: Text, role: Role, now: Moment }

pub data Email { subject: Text, text: Text }

// This has just the lines that are still true, and the subject goes by the first of those. It's
// none if there are no such lines.
pub fn Reader.email_for(self, db: State, lines: [Line]) -> Email? {
  still_true =
    lines.filter_map(it => Email { subject: subject_for(it.fact), text: try @words_for(db, it) })

  Email {
    subject: (try still_true.first()).subject,
    text: still_true.map(it => copy it.text).join("\n"),
  }
}

fn subject_for(fact: Fact) -> Str {
  match fact {
    :request(_, :waiting) | :stretch(_, :waiting) => "Your request was reopened"
    :request(_, _) | :stretch(_, _) | :away_through(_, _) => "Your request has an answer"
    :makeup(_, _) | :sit_out(_, _) => "Your season has changed"
    :expected(_, _) | :called_off(_) => "Your makeup has changed"
    :asks(_, _) | :asks_away(_, _) => "A request is waiting"
  }
}

// Returns none if the line has stopped being true.
fn Reader.words_for(self, db: State, line: Line) -> Text? {
  match line.fact {
    :request(id, status) if db.absences.get((@id, id))?.status == status =>
      (try @occasion(db, id, line.as_queued)).answered(status)
    :makeup(id, true) => (try @occasion(db, id, line.as_queued)).booked()
    :makeup(id, false) => (try @occasion(db, id, line.as_queued)).released()
    :expected(id, meeting) => (try @occasion(db, id, line.as_queued)).held_at(meeting)
    :called_off(id) => (try @occasion(db, id, line.as_queued)).called_off()
    :sit_out(id, is_out) if db.sit_outs.has((@id, id)) == is_out => @sit_out(db, id, is_out)
    :stretch(id, status) if db.stretches.get((@id, id)) is some(it) and it.status == status => {
      from = "time away from {dates.in_words(it.days.first)}"
      match status {
        :waiting => "The secretary is looking again at your {from}."
        :excused => "Your {from} is granted."
        :declined => "Your {from} is declined."
      }
    }
    :away_through(id, last)
      if db.stretches.get((@id, id)) is some(it)
        and it.status is :excused
        and it.days.last == last => "You're excused through {dates.in_words(last)}."
    :asks(singer_id, ids) if @role is :secretary => {
      count = ids.count(id => db.absences.get((singer_id, id))?.status is some(:waiting))
      if count == 0 { return none }
      "A singer asks to miss {count.with_noun("rehearsal", "rehearsals")}."
    }
    :asks_away(singer_id, id)
      if @role is :secretary and db.stretches.get((singer_id, id))?.status is some(:waiting) =>
        "A singer asks for time away."
    else => none
  }
}

fn Reader.sit_out(self, db: State, id: Str, is_out: Bool) -> Text? {
  counted = reading.named_pieces(db, db.choir.local_time(@now).date)
  piece = try counted.first_where(it => it.id == id)
  if is_out { return "You'll sit out “{piece.title}”." }
  if not (try reading.singer(db, @id)).sings(piece) { return none }
  "You're singing “{piece.title}” again."
}

// ## A line about a rehearsal

// The rehearsal that a line names, and the reader's plans for it, as they are when it's sent.
data Occasion {
  name: Text,
  meeting: Meeting,
  is_booked: Bool,  // They have a makeup there.
  is_called: Bool,
  is_expected: Bool,

  // Rehearsals that start together have the same name, as when one is canceled and replaced. So a
  // line mustn't free the reader from that name while they're expected at any of them.
  is_expected_at_that_time: Bool,
  has_makeup_at_that_time: Bool,
}

fn Reader.occasion(self, db: State, id: Str, as_queued: Meeting?) -> Occasion? {
  clock = db.choir.local_time(@now)
  date = try (as_queued?.date else db.rehearsals.get(id)?.date)
  that_day = db.rehearsals
    .all_with_key(it => it.date, date)
    .map(row => reading.rehearsal(row.key(), row.value(), clock))

  // This is none if it has since been deleted, or moved to another day.
  named = that_day.first_where(it => it.id == id)
  meeting = if named is some(it) { Meeting.of(it) } else { try as_queued }
  singer = reading.on_roll(db, @id)
  expected_at =
    that_day.first_where(it => it.starts == meeting.starts and singer?.is_expected(it) == true)
  Occasion {
    name: dates.of_slot(date, meeting.starts, is_shared: that_day.any(it => it.id != id)),
    meeting,
    is_booked: named is not none and db.makeups.has((@id, id)),
    is_called: named is some(it) and singer?.is_called(it) == true,
    is_expected: expected_at?.id == id,
    is_expected_at_that_time: expected_at is not none,
    has_makeup_at_that_time: expected_at is some(it) and db.makeups.has((@id, it.id)),
  }
}

fn Occasion.answered(self, status: Status) -> Text? {
  match status {
    :waiting => "The secretary is looking again at your request for {@name}."
    :excused if not @is_expected_at_that_time => "You're excused on {@name}."
    :declined if @is_expected => "You're still expected on {@name}."
    else => none
  }
}

fn Occasion.booked(self) -> Text? {
  if @is_booked and @is_expected { "You have a makeup on {@name}." } else { none }
}

fn Occasion.released(self) -> Text? {
  if @is_booked or @has_makeup_at_that_time { return none }
  but = if @is_expected_at_that_time { ", but you're still expected there" } else { "" }
  "You no longer have a makeup on {@name}{but}."
}

fn Occasion.held_at(self, meeting: Meeting) -> Text? {
  if not (@is_booked and @is_expected and @meeting == meeting) { return none }
  hours = "from {dates.on_the_clock(meeting.starts)} to {dates.on_the_clock(meeting.ends)}"
  place: Text = if meeting.place.is_blank() { "with no place given" } else { "at {meeting.place}" }
  "Your makeup on {dates.in_words(meeting.date)} is {hours}, {place}."
}

fn Occasion.called_off(self) -> Text? {
  if @is_called or @is_expected_at_that_time { none } else { "Your makeup on {@name} is off." }
}
