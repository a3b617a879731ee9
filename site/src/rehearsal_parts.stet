// How a rehearsal is shown, wherever it's listed.
import locale
import time
import ../../share/headcount { Headcount }
import ../../share/readiness { covers }
import ../../share/season { Piece, Rehearsal, Season }
import ../../share/values { Voice }
import ./form_parts { ignore_enter, set_chosen }
import ./wording

pub view DateTile(date: time.Date) {
  <span class="date-tile" aria-hidden="true">
    <span>{locale.date(date, :short_month)}</span>
    <b>"{date.day}"</b>
  </span>
}

// Says how it differs from an ordinary rehearsal.
pub view RehearsalBadges(rehearsal: Rehearsal) {
  if rehearsal.is_canceled { <span class="badge danger">"Canceled"</span> }
  if rehearsal.is_optional { <span class="badge success">"Optional"</span> }
  if not Voice.all.all(voice => rehearsal.voices.has(voice)) {
    <span class="badge">{wording.sections(rehearsal.voices)}</span>
  }
}

pub view Program(season: Season, rehearsal: Rehearsal) {
  <span class="program">
    {season.program_of(rehearsal).map(piece => copy piece.title).join(" · ")}
    if rehearsal.program.is_empty() { <span class="muted">"No program yet"</span> }
  </span>
}

// A checkbox that puts `choice` in `chosen`.
pub view RehearsalChoice<T: Equal + Copy + Owned>(
  season: Season,
  rehearsal: Rehearsal,
  verb: Str,
  choice: T,
  edit chosen: List<T>,
  children: view(),
  ...input,
) {
  <label class="choice">
    <input
      type="checkbox"
      aria-label="{verb} {wording.when(season, rehearsal)}"
      checked={@chosen.has(choice)}
      on.change={set_chosen(edit @chosen, choice, checked)}
      on.keydown={ignore_enter(event)}
      ...
    />
    <DateTile date={rehearsal.date}/>
    <span class="grow"><strong>{wording.slot(rehearsal)}</strong>children()</span>
  </label>
}

pub view Repairs(rehearsal: Rehearsal, short: [Piece]) {
  <span class="program">
    "Covers {wording.titles(short.filter(piece => covers(rehearsal, piece)))}"
  </span>
}

pub view HeadcountLine(headcount: Headcount) {
  <p class="row headcount">
    <span>{wording.headcount(headcount)}</span>
    if headcount.is_thin() { <strong class="status danger">"Thin"</strong> }
  </p>
}

// The rehearsals that time away would cost a singer. They're expected at each, so an optional one
// is a makeup.
pub view MissedList(season: Season, missed: [Rehearsal], headcounts: [Headcount] = []) {
  <div id="missed">
    <h2>"Rehearsals that would be missed"</h2>
    if missed.is_empty() { <p class="muted">"None, as the schedule stands."</p> }
    <ul class="list">
      for rehearsal in missed {
        <li>
          <DateTile date={rehearsal.date}/>
          <div class="grow">
            <strong>{wording.slot(rehearsal)}</strong>
            <Program season={season} rehearsal={rehearsal}/>
            if headcounts.first_where(it => it.rehearsal_id == rehearsal.id) is some(headcount) {
              <HeadcountLine headcount={headcount}/>
            }
          </div>
          if rehearsal.is_optional { <span class="badge warning">"Booked makeup"</span> }
        </li>
      }
    </ul>
  </div>
}
