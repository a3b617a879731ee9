// How a rehearsal is shown, wherever it's listed.
import locale
import time
import ../../share/season { Rehearsal, Season }
import ../../share/values { Voice }
import ./wording

pub view DateTile(date: time.Date) {
  <span class="date-tile" aria-hidden="true">
    <span>{locale.date(date, :short_month)}</span>
    <b>"{date.day}"</b>
  </span>
}

// Says how it differs from an ordinary rehearsal.
pub view RehearsalBadges(rehearsal: Rehearsal) {
  if rehearsal.is_canceled { <span class="badge danger">"Canceled"</span> }
  if rehearsal.is_optional { <span class="badge success">"Optional"</span> }
  if not Voice.all.all(voice => rehearsal.voices.has(voice)) {
    <span class="badge">{wording.sections(rehearsal.voices)}</span>
  }
}

pub view Program(season: Season, rehearsal: Rehearsal) {
  <span class="program">
    {season.program_of(rehearsal).map(piece => copy piece.title).join(" · ")}
    if rehearsal.program.is_empty() { <span class="muted">"No program yet"</span> }
  </span>
}
