// Which voice a singer had when a rehearsal began.
import time { Date, TimeOfDay }
import ./values { Voice }

// When a voice changed, by the choir's own clock. With no `time`, it's before that day began.
pub data Cutoff { date: Date, time: TimeOfDay? = none }

// A rehearsal has begun as soon as the clock shows its hour, so a change at that hour follows it.
pub fn Cutoff.follows(self, date: Date, starts: TimeOfDay) -> Bool {
  date < @date or (date == @date and @time is some(changed) and starts <= changed)
}

pub fn Cutoff.is_before(self, other: Cutoff) -> Bool {
  if @date != other.date { return @date < other.date }
  later = other.time else return false
  earlier = @time else return true
  earlier < later
}

// `voice` is none for a time between two parts.
pub data FormerVoice { voice: Voice?, until: Cutoff }

// `former` has the oldest first, and `present` follows them all. This returns none if they had no
// part then.
pub fn voice_at(former: [FormerVoice], present: Voice?, date: Date, starts: TimeOfDay) -> Voice? {
  (former.first_where(it => it.until.follows(date, starts)) else return present).voice
}
