// One request, with what it would cost and the secretary's answer.
import calls
import icons { Icon }
import locale
import router
import widgets/toasts
import ../../share/makeups { Remedy }
import ../../share/readiness { Singer }
import ../../share/season { Season }
import ../../share/values { Reply }
import ../../src/cases { Case }
import ../../src/desk { Answer }
import ../../src/rehearsals
import ./cost_preview { IfAllGranted }
import ./rehearsal_parts { HeadcountLine, MissedList }
import ./remedy_picker { RemedyPicker, short_in, still_offered }
import ./shell { Shell }
import ./stave { Legend, Standings }
import ./wording

// `page` is the page of the desk to go back to.
view CaseScreen(singer_id: Text, id: Text, page: Int = 1) at "/desk/{singer_id}/{id}" in Shell {
  live season = await Server.rehearsals.current()
  live found = await Server.desk.case_for(singer_id, id)
  live back: Href = if page == 1 { "/desk" } else { "/desk?page={page}" }

  <title>"A request"</title>
  if @found is some(case) {
    days = wording.days_of(@season, case.absence) else wording.day(case.rehearsals[0].date)
    <header>
      <hgroup>
        <h1>
          "{case.outlook.singer.name} asks "
          if case.absence.stretch is none { "to miss {days}" } else { "for time away, {days}" }
        </h1>
        <p>
          "{case.outlook.singer.voice.label} · "
          if case.absence.stretch is none { "{wording.hours(case.rehearsals[0])} · " }
          <a href="/singers/{singer_id}">"See their season"</a>
        </p>
      </hgroup>
    </header>
    <AnswerForm season={@season} case={case} back={@back}/>
  } else {
    <p class="empty">
      "This request is no longer waiting for an answer."<a href={@back}>"Back to the desk"</a>
    </p>
  }
}

view AnswerForm(season: Season, case: Case, back: Href) {
  live decision = calls.deciding_on(case)
  var ticked = Remedy {}
  live remedy = still_offered(@ticked, case.outlook)
  live singer = case.outlook.singer

  action send(is_excused: Bool, reply: Reply) {
    skip if running

    given: Answer = if is_excused { :excuse(@remedy) } else { :decline }
    news = "{@singer.name} is {if is_excused { "excused" } else { "still expected" }}."
    await Server.desk.answer(@decision.seen, given, reply)
    toasts.show(news, kind: :success)
    router.push(back)
  }

  <form class="case" on.submit={send(form)}>
    <div class="stack in-view">
      <figure class="reason">
        <p>{case.absence.reason}</p>
        <figcaption>
          <Icon name={icons.lock}/>
          "Asked on {locale.moment_date(case.absence.asked_at, :month_and_day)}. The conductor can't see this."
        </figcaption>
      </figure>
      for makeup in case.makeups_that_day {
        <p class="alert warning">
          "{@singer.name} has a makeup that day, {wording.hours(makeup)}. It stays booked and counted, whatever you answer."
        </p>
      }
      if case.absence.stretch is not none {
        <MissedList season={season} missed={case.rehearsals} headcounts={case.headcounts}/>
      }
      <Outcome season={season} case={case} helped={@remedy.applied_to(@singer)}/>
    </div>
    <div class="card stack">
      <h2>"Your answer"</h2>
      <RemedyPicker
        season={season}
        outlook={case.outlook}
        offers={case.absence.offers}
        ticked={edit @ticked}
        closed={case.absence.stretch}
      />
      <div>
        <label>"A word to the singer"<textarea name="reply" data-never-store=""></textarea></label>
      </div>
      <div class="row">
        <button class="primary" name="is_excused" value="true">"Excuse"</button>
        <button name="is_excused" value="false">"Decline"</button>
      </div>
    </div>
  </form>
}

// `helped` is the singer as they'd be once excused, with what has been ticked so far.
view Outcome(season: Season, case: Case, helped: Singer) {
  live missed = case.missed.map(it => copy it.piece)
  live others = case.also_asked.map(it => copy it.id)
  live still_short = short_in(case.outlook).filter(piece => helped.gap(season, piece) > 0)
  live ids = case.rehearsals.map(it => copy it.id)
  live present = Singer { ..helped, excused: helped.excused.filter(id => not @ids.has(id)) }

  <h2>"If you excuse it"</h2>
  if case.absence.stretch is none {
    for it in case.headcounts { <HeadcountLine headcount={it}/> }
  }
  if @still_short.is_empty() {
    <p class="alert success" role="status">"No piece would fall short because of this."</p>
  } else {
    <p class="alert danger" role="status">"{wording.titles(@still_short)} would fall short."</p>
  }
  <IfAllGranted season={season} singer={@present} missed={@ids} others={@others}/>
  if not @missed.is_empty() {
    <Standings season={season} singer={helped} pieces={@missed}/>
    <Legend/>
  }
}
