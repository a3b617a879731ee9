// How the server writes a date or a time in a refusal or an email.
import time
import ./state { Rehearsal, State }

// This is for a day. To name a rehearsal, use `of_rehearsal`.
pub fn in_words(date: time.Date) -> Text { "{time.month_names[date.month - 1]} {date.day}" }

// As in "March 9", or "March 9 at 10:00" if that day has another, canceled or not.
pub fn of_rehearsal(db: State, saved: Rehearsal) -> Text {
  is_shared = db.rehearsals.count_by(it => it.date, saved.date) > 1
  if is_shared { with_time(saved.date, saved.starts) } else { in_words(saved.date) }
}

fn with_time(date: time.Date, starts: time.TimeOfDay) -> Text {
  "{in_words(date)} at {on_the_clock(starts)}"
}

// As in "09:30".
pub fn on_the_clock(moment: time.TimeOfDay) -> Text {
  "{moment.hour.zero_pad(2)}:{moment.minute.zero_pad(2)}"
}
