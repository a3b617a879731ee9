// How the server writes a date or a time in a refusal or an email.
import time
import ./state { Rehearsal, State }

// This is for a day. To name a rehearsal, use `of_rehearsal`.
pub fn in_words(date: time.Date) -> Text { "{time.month_names[date.month - 1]} {date.day}" }

// As in "March 9", or "March 9 at 10:00" if that day has another, canceled or not.
pub fn of_rehearsal(db: State, saved: Rehearsal) -> Text {
  of_slot(
    saved.date,
    saved.starts,
    is_shared: db.rehearsals.count_by(it => it.date, saved.date) > 1,
  )
}

// The same, for one that may no longer be there.
pub fn of_slot(date: time.Date, starts: time.TimeOfDay, is_shared: Bool) -> Text {
  if is_shared { "{in_words(date)} at {on_the_clock(starts)}" } else { in_words(date) }
}

// As in "09:30".
pub fn on_the_clock(moment: time.TimeOfDay) -> Text {
  "{moment.hour.zero_pad(2)}:{moment.minute.zero_pad(2)}"
}
