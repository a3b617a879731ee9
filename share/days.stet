// The days of a stretch of time away.
import time { Date }

pub const most_days = 366

// Both days are included.
pub data Days { first: Date, last: Date }
  where first <= last and time.days_between(first, last) < most_days

// Returns none if they're in the wrong order, or too far apart.
pub fn Days.between(first: Date, last: Date) -> Days? {
  if last < first or time.days_between(first, last) >= most_days { return none }
  Days { first, last }
}

pub fn Days.has(self, day: Date) -> Bool { @first <= day and day <= @last }

pub fn Days.overlaps(self, other: Days) -> Bool {
  claim result == any day: Date { @has(day) and other.has(day) }

  @first <= other.last and other.first <= @last
}
