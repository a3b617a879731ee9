// A singer's requests, and what has become of each.
import calls
import widgets/dialog
import ../../share/season { Rehearsal, Season }
import ../../src/absences { Absence, Record }
import ../../src/desk
import ./rehearsal_parts { DateTile }
import ./wording

pub view AbsenceList(season: Season, record: Record, is_secretary: Bool) {
  // Those that are still to come go first.
  live in_order = record.absences.sorted_by(it => season.rehearsal(it.id)?.has_begun == true)

  <section id="absences">
    <h2>"Absences"</h2>
    if @in_order.is_empty() { <p class="muted">"None so far."</p> }
    <ul class="list">
      for absence in @in_order key absence.id {
        rehearsal = season.rehearsal(absence.id) else continue
        <AbsenceRow
          absence={absence}
          rehearsal={rehearsal}
          is_called={record.singer.is_called(rehearsal)}
          is_secretary={is_secretary}
        />
      }
    </ul>
  </section>
}

view AbsenceRow(absence: Absence, rehearsal: Rehearsal, is_called: Bool, is_secretary: Bool) {
  live decision = calls.deciding_on(absence)
  live day = wording.day(rehearsal.date)

  action take_back() {
    skip if running

    detail = "The request and its reason are deleted."
    if await dialog.confirm(
      "Take back the request for {@day}?",
      detail: detail,
      accept: "Take it back",
    ) {
      await Server.absences.take_back(@decision.seen)
    }
  }

  <li>
    <DateTile date={rehearsal.date}/>
    <div class="grow">
      <div class="row">
        <strong>{@day}</strong>
        match absence.status {
          _ if not is_called => <span class="badge">"No longer expected"</span>
          :waiting => <span class="badge warning">"Waiting"</span>
          :excused => <span class="badge success">"Excused"</span>
          :declined => <span class="badge danger">"Declined"</span>
        }
      </div>
      <p class="written">{absence.reason}</p>
      if not absence.reply.is_blank() { <p class="written muted">"Secretary: {absence.reply}"</p> }
    </div>
    if is_secretary and is_called {
      if absence.status is :waiting {
        <a
          class="button small"
          aria-label="Answer {@day}"
          href="/desk/{absence.singer_id}/{rehearsal.id}"
        >
          "Answer"
        </a>
      } else {
        <button
          class="ghost small"
          aria-label="Reopen {@day}"
          on.click={await Server.desk.reopen(@decision.seen)}
        >
          "Reopen"
        </button>
      }
    }
    if is_secretary or not rehearsal.has_begun {
      <button class="ghost small end" aria-label="Take back {@day}" on.click={take_back()}>
        "Take back"
      </button>
    }
  </li>
}
