// How the server writes a date or a time in a refusal or an email.
import time

pub fn in_words(date: time.Date) -> Text { "{time.month_names[date.month - 1]} {date.day}" }

// As in "09:30".
pub fn on_the_clock(moment: time.TimeOfDay) -> Text {
  "{moment.hour.zero_pad(2)}:{moment.minute.zero_pad(2)}"
}
