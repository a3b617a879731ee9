// How dates and voices are put into words.
import locale
import ../../share/values { Voice }

pub fn sections(voices: [Voice]) -> Text {
  called = Voice.all.filter(voice => voices.has(voice))
  if called.size == Voice.all.size {
    "Full choir"
  } else {
    locale.list(called.map(voice => Text(voice.section)))
  }
}
