// The small values that people type or choose. A form shows the message after each `where`.

pub type Title = Text
  where not it.is_blank() and it.char_count() <= 80, "Enter a title of up to 80 characters."

pub type Caption = Text where it.char_count() <= 80, "Keep it to 80 characters."
pub type Times = Int where 1 <= it <= 40, "Choose a number from 1 to 40."

pub table Voice | label: Str | section: Str | letter: Str {
  soprano       | "Soprano"  | "Sopranos"   | "S"
  alto          | "Alto"     | "Altos"      | "A"
  tenor         | "Tenor"    | "Tenors"     | "T"
  bass          | "Bass"     | "Basses"     | "B"
}

pub type Voices = List<Voice> where 1 <= it.size <= 4, "Choose at least one voice."

pub type Reason = Text
  where not it.is_blank() and it.char_count() <= 500, "Give a reason, in up to 500 characters."

pub type Reply = Text where it.char_count() <= 500, "Keep the reply to 500 characters."

// What has become of a request to miss a rehearsal.
pub type Status = waiting | excused | declined
