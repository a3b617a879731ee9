// How the server writes a date in a refusal or an email.
import time

pub fn in_words(date: time.Date) -> Text { "{time.month_names[date.month - 1]} {date.day}" }
