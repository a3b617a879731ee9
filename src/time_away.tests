import calls { Seen }
import tasks
import time
import server/scenarios { wait }
import ../share/season { Rehearsal }
import ./desk { Case }
import ./main { play }
import ./sample_choir { SampleChoir, date_of, march, skip_to }
import ./people

// ## Asking

test "a stretch is 1 to 366 days long, and only the secretary's may be past" with scenarios {
  play(() => {
    sample = SampleChoir()
    SampleChoir { secretary, ann, ann_id, bo, bo_id } = sample
    leap_day = time.Date.of(2028, 2, 29) else never
    for (first, last, why) in [
      (march(17), march(8), "The last day can't be before the first."),
      (date_of(2, 28), march(3), "February 28 has passed, so speak to the secretary."),
      (march(1), leap_day.plus_days(1) else never, "Time away can be up to 366 days long."),
    ] {
      expect ann.send(Server.time_away.ask(ann_id, first, last, [], "Abroad")) fails e
        and e.message == why
    }

    longest = Server.time_away.ask(ann_id, march(1), leap_day, [], "Abroad")
    expect bo.send(longest) fails e and e.kind is :forbidden
    expect sample.anns_record().absences.is_empty()
    ann.send(longest)
    secretary.send(Server.time_away.ask(bo_id, date_of(2, 20), date_of(2, 24), [], "Flu"))
  })
}

test "no day of a waiting stretch can be asked for again" with scenarios {
  play(() => {
    sample = SampleChoir()
    sample.ann_asks_away(8, 17)
    expect sample.ann_asks_away(17, 20) fails e
      and e.message == "Ann has already asked for time away on some of those days."
    expect sample.ann_asks([2, 16]) fails e
      and e.message == "Ann has already asked for time away on March 16."

    sample.ann_asks_away(18, 18)
    sample.ann_asks_away(3, 7)
    sample.bo.send(Server.time_away.ask(sample.bo_id, march(8), march(17), [], "Flu"))
    expect sample.anns_record().absences.map(it => it.stretch?.first.day else 0) == [3, 8, 18]
  })
}

test "of two overlapping stretches that are asked for at once, just one is saved" with scenarios {
  set_time_limit(2m)
  play(() => {
    sample = SampleChoir()
    askers = [copy sample.ann, copy sample.secretary]
    heard = simulate(only: [], () => {
      tasks.map_index(2, i => {
        asking = Server.time_away.ask(sample.ann_id, march(8 + i), march(17), [], "Abroad")
        askers[i].post_call(asking).status() == 200
      })
    })

    expect heard[0] != heard[1] and sample.anns_record().absences.size == 1
  })
}

test "a singer can ask for today until a rehearsal that they're called to begins" with scenarios {
  // The 13th is optional, and the 25th isn't for the basses.
  (day, time_of_day, may_ask) =
    each((9, 18h + 58m, true), (9, 19h, false), (13, 19h, true), (25, 19h, true))
  play(() => {
    sample = SampleChoir()
    skip_to(day, time_of_day)
    reply =
      sample.bo.post_call(Server.time_away.ask(sample.bo_id, march(day), march(30), [], "Flu"))
    expect if may_ask { reply.status() == 200 } else { reply.contains("has already begun") }
  })
}

test "an offer that came with a stretch is dropped when its rehearsal is moved" with scenarios {
  play(() => {
    sample = SampleChoir()
    offers = sample.picks([13, 20])
    sample.ann.send(Server.time_away.ask(sample.ann_id, march(8), march(10), offers, "Abroad"))
    sample.move(13, to: 14)
    expect sample.anns_stretch().offers == sample.ids([20])
  })
}

test "only she or the secretary takes a stretch back, and she only before it begins"
    with scenarios {
  play(() => {
    sample = SampleChoir()
    sample.ann_asks_away(3, 4)
    sample.ann_asks_away(8, 17)
    skip_to(4, 9h)
    taking_back = sample.anns_record().absences.map(it => Server.absences.take_back(Seen.of(it)))
    expect sample.bo.send(taking_back[1]) fails e and e.kind is :forbidden
    expect sample.ann.send(taking_back[0]) fails e and e.message.starts_with("March 3 has passed")
    sample.ann.send(taking_back[1])
    sample.secretary.send(taking_back[0])
    expect sample.anns_record().absences.is_empty()
  })
}

// ## While it waits

fn warnings(case: Case) -> List<Text> {
  case.outlook.shortfalls.map(it => "{it.piece.title} {it.count}")
}

fn days_of(rehearsals: [Rehearsal]) -> List<Int> { rehearsals.map(it => Int(it.date.day)) }

test "a waiting stretch is one request, which costs nothing yet and rules its days out"
    with scenarios {
  play(() => {
    sample = SampleChoir()
    sample.ann_asks_away(8, 17)
    case = sample.case(8)
    expect sample.requests().map(it => copy it.shortfalls) == [case.outlook.shortfalls]
    expect warnings(case) == ["Ave verum 2", "Cantique 2", "Shenandoah 1"]
    expect days_of(case.rehearsals) == [9, 16] and days_of(case.outlook.suggestions) == [20]
    expect sample.anns_gaps().is_empty()

    sample.cancel(23)
    outlook = sample.anns_outlook()
    expect days_of(outlook.suggestions) == [20] and outlook.days_asked == [march(13)]
  })
}

test "stretches go by their first day, ahead of its single dates, and then as they were asked"
    with scenarios {
  play(() => {
    sample = SampleChoir()
    sample.add_morning(9)
    sample.ann_asks([2, 9, 16])
    sample.ann_asks_away(18, 18)
    sample.bo.send(Server.time_away.ask(sample.bo_id, march(9), march(30), [], "Flu"))
    wait(1s)
    sample.ann_asks_away(9, 14)
    listed =
      sample.requests().map(it => "{it.name} {it.date.day}-{it.absence.stretch?.last.day else 0}")
    expect listed == ["Ann 2-0", "Bo 9-30", "Ann 9-14", "Ann 9-0", "Ann 16-0", "Ann 18-18"]
    expect sample.case(18).rehearsals.is_empty() and warnings(sample.case(18)).is_empty()

    sample.secretary.send(Server.people.set_disabled(sample.ann_id, true))
    expect sample.requests().map(it => copy it.name) == ["Bo"]
  })
}
