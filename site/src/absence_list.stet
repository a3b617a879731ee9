// A singer's requests, and what has become of each.
import calls
import time { Date }
import widgets/dialog
import ../../share/season { Season }
import ../../src/absences { Absence, Record }
import ../../src/desk
import ../../src/time_away
import ./form_parts { FormButtons, FormDialog }
import ./layout { Field }
import ./rehearsal_parts { DateTile }
import ./wording

pub view AbsenceList(season: Season, record: Record, is_secretary: Bool) {
  // Those that are still to come go first.
  live in_order = record.absences.sorted_by(it => match it.stretch {
    some(days) => days.last < season.today
    none => season.rehearsal(it.id)?.has_begun == true
  })

  fn may_give_up(day: Date) -> Bool {
    is_secretary or record.singer.can_ask_for(day, season.today, season.rehearsals)
  }

  <section id="absences">
    <h2>"Absences"</h2>
    if @in_order.is_empty() { <p class="muted">"None so far."</p> }
    <ul class="list">
      for absence in @in_order key absence.id {
        when = wording.days_of(season, absence) else continue
        if absence.stretch is some(days) {
          <AbsenceRow
            absence={absence}
            date={days.first}
            when={when}
            is_secretary={is_secretary}
            may_take_back={may_give_up(days.first)}
            may_end_early={days.first < days.last and may_give_up(days.last)}
          />
        } else if season.rehearsal(absence.id) is some(rehearsal) {
          <AbsenceRow
            absence={absence}
            date={rehearsal.date}
            when={when}
            is_secretary={is_secretary}
            may_take_back={is_secretary or not rehearsal.has_begun}
            is_called={record.singer.is_called(rehearsal)}
            is_in_time_away={record.requested.away.has(rehearsal.id)}
          />
        }
      }
    </ul>
  </section>
}

view AbsenceRow(
  absence: Absence,
  date: Date,
  when: Str,
  is_secretary: Bool,
  may_take_back: Bool,
  may_end_early: Bool = false,
  is_called: Bool = true,
  is_in_time_away: Bool = false,
) {
  live decision = calls.deciding_on(absence)
  var is_ending = false

  action take_back() {
    skip if running

    detail = "The request and its reason are deleted."
    if await dialog.confirm(
      "Take back the request for {when}?",
      detail: detail,
      accept: "Take it back",
    ) {
      await Server.absences.take_back(@decision.seen)
    }
  }

  <li>
    <DateTile date={date}/>
    <div class="grow">
      <div class="row">
        <strong>{when}</strong>
        match absence.status {
          _ if not is_called => <span class="badge">"No longer expected"</span>
          :waiting => <span class="badge warning">"Waiting"</span>
          :excused => <span class="badge success">"Excused"</span>
          :declined => <span class="badge danger">"Declined"</span>
        }
        if is_called and is_in_time_away {
          <span class="badge success">"Excused by time away"</span>
        }
      </div>
      <p class="written">{absence.reason}</p>
      if not absence.reply.is_blank() { <p class="written muted">"Secretary: {absence.reply}"</p> }
    </div>
    <div class="row end actions">
      if is_secretary and is_called and not (is_in_time_away and absence.status is :waiting) {
        if absence.status is :waiting {
          <a
            class="button small"
            aria-label="Answer {when}"
            href="/desk/{absence.singer_id}/{absence.id}"
          >
            "Answer"
          </a>
        } else {
          <button
            class="ghost small"
            aria-label="Reopen {when}"
            on.click={await Server.desk.reopen(@decision.seen)}
          >
            "Reopen"
          </button>
        }
      }
      if may_end_early {
        <button class="ghost small" aria-label="End {when} early" on.click={@is_ending = true}>
          "End early"
        </button>
      }
      if may_take_back {
        <button class="ghost small" aria-label="Take back {when}" on.click={take_back()}>
          "Take back"
        </button>
      }
    </div>
    if @is_ending {
      <FormDialog heading="Come back early" on.close={@is_ending = false}>
        <form
          data-never-store=""
          on.submit={
            await Server.time_away.end_early(@decision.seen, form)
            @is_ending = false
          }
        >
          <p>"The time away is {when}. It keeps its answer, and any makeups and sit-outs stay."</p>
          <Field label="New last day" name="last" type="date" required/>
          <FormButtons on.cancel={@is_ending = false}/>
        </form>
      </FormDialog>
    }
  </li>
}
