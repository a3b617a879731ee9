// Asking for a stretch of days away, with a preview of what it would cost.
import router
import time { Date }
import widgets/toasts
import ../../share/days { Days, most_days }
import ../../share/season { Pick, Rehearsal }
import ../../share/values { Reason }
import ../../src/absences
import ../../src/account
import ../../src/rehearsals
import ../../src/time_away
import ./cost_preview { Preview, suggested_for }
import ./rehearsal_parts { MissedList }
import ./shell { Shell }

view TimeAwayScreen(id: Text) at "/singers/{id}/away" in Shell {
  live me = await Server.account.me()
  live season = await Server.rehearsals.current()
  live record = await Server.absences.record(id)
  live heading = if id == @me.id {
    "Ask for time away"
  } else {
    "Record time away for {@record.singer.name}"
  }

  var first_day: Date? = none
  var last_day: Date? = none
  var offered: List<Pick> = []

  live days: Days? = if (@first_day, @last_day) is (some(first), some(last)) {
    Days.between(first, last)
  } else {
    none
  }

  live missed: List<Rehearsal> = if @days is some(days) {
    @record.singer.expected_on(@season, days)
  } else {
    []
  }

  live missed_ids = @missed.map(it => copy it.id)
  live suggested = suggested_for(@season, @record, @missed_ids, @days)

  fn send(first: Date, last: Date, reason: Reason) {
    offers = @suggested.map(it => it.pick()).filter(it => @offered.has(it))
    await Server.time_away.ask(id, first, last, offers, reason)
    toasts.show("The request is on the secretary's desk.", kind: :success)
    if @me.allowed.has(:manage) { router.push("/") } else { router.push("/singers/{id}") }
  }

  <title>{@heading}</title>
  <h1>{@heading}</h1>

  // allow(unchecked-edit): The form only adds a request, and its fields start empty.
  <form class="halves" data-never-store="" on.submit={await send(form)}>
    <div class="stack">
      <div class="columns short-fields">
        <label>"First day"<input name="first" type="date" required value={edit @first_day}/></label>
        <label>"Last day"<input name="last" type="date" required value={edit @last_day}/></label>
      </div>
      <p class="muted">
        "Both days are included, and so is any rehearsal that's added to them later."
      </p>
      if @days is not none { <MissedList season={@season} missed={@missed}/> }
    </div>
    <Preview
      season={@season}
      record={@record}
      missed={@missed_ids}
      is_chosen={@days is not none}
      prompt="Choose from 1 to {most_days} days"
      suggested={@suggested}
      offered={edit @offered}
    />
  </form>
}
