// How dates and voices are put into words.
import locale
import time
import ../../share/days { Days }
import ../../share/headcount { Headcount }
import ../../share/season { Piece, Rehearsal, Season }
import ../../share/values { Voice }
import ../../src/absences { Absence }

// As in "Tue, Mar 9". To name a rehearsal, use `when`.
pub fn day(date: time.Date) -> Text {
  "{locale.date(date, :short_weekday)}, {locale.date(date, :month_and_day)}"
}

// As in "Tue, Mar 9", or "Tue, Mar 9 at 10:00 AM" if that day has another rehearsal.
pub fn when(season: Season, rehearsal: Rehearsal) -> Text {
  "{day(rehearsal.date)}{time_if_shared(season, rehearsal)}"
}

pub fn time_if_shared(season: Season, rehearsal: Rehearsal) -> Text {
  if season.shares_day(rehearsal) { " at {locale.time(rehearsal.starts)}" } else { "" }
}

// As in "Mon, Mar 8 to Wed, Mar 17". A day has its year unless that's this one.
pub fn stretch(days: Days, today: time.Date) -> Text {
  first = day_and_year(days.first, today)
  if days.first == days.last { first } else { "{first} to {day_and_year(days.last, today)}" }
}

// A request's stretch, or its rehearsal. It's none if the season doesn't list that rehearsal.
pub fn days_of(season: Season, request: Absence) -> Text? {
  if request.stretch is some(days) { return stretch(days, season.today) }
  when(season, try season.rehearsal(request.id))
}

fn day_and_year(date: time.Date, today: time.Date) -> Text {
  if date.year == today.year { day(date) } else { "{day(date)}, {date.year}" }
}

pub fn hours(rehearsal: Rehearsal) -> Text {
  "{locale.time(rehearsal.starts)} – {locale.time(rehearsal.ends)}"
}

// This goes beside a date's tile, so it has only the weekday and the hours.
pub fn slot(rehearsal: Rehearsal) -> Text {
  "{locale.date(rehearsal.date, :weekday)}, {hours(rehearsal)}"
}

pub fn sections(voices: [Voice]) -> Text {
  called = Voice.all.filter(voice => voices.has(voice))
  if called.size == Voice.all.size {
    "Full choir"
  } else {
    locale.list(called.map(voice => Text(voice.section)))
  }
}

// As in "Altos: 2 of 4 left, 1 more asked".
pub fn headcount(section: Headcount) -> Text {
  left = "{section.voice.section}: {section.left} of {section.called} left"
  if section.asked == 0 { left } else { "{left}, {section.asked} more asked" }
}

// Each is in quotes, since a title may have an "and" of its own.
pub fn titles(pieces: [Piece]) -> Text { locale.list(pieces.map(piece => "“{piece.title}”")) }
