// The small values that people type or choose. A form shows the message after each `where`.

pub type Title = Text
  where not it.is_blank() and it.char_count() <= 80, "Enter a title of up to 80 characters."

pub table Voice | label: Str | section: Str | letter: Str {
  soprano       | "Soprano"  | "Sopranos"   | "S"
  alto          | "Alto"     | "Altos"      | "A"
  tenor         | "Tenor"    | "Tenors"     | "T"
  bass          | "Bass"     | "Basses"     | "B"
}
