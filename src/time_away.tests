import calls { Seen }
import tasks
import test_tabs { BrowserTab, css }
import time
import server/scenarios { becomes_true, checkpoint, kill, move_clock, start, wait }
import ../share/days { Days }
import ../share/makeups { Remedy }
import ../share/season { Rehearsal }
import ./desk { Answer }
import ./main { play }
import ./sample_choir { SampleChoir, date_of, evening, march, others, skip_to, suggested, warnings }
import ./people { profile_for }
import ./rehearsals
import ./remedies
import ./roster

// ## Asking

test "a stretch is 1 to 366 days long, and only the secretary's may be past" with scenarios {
  play(() => {
    sample = SampleChoir()
    SampleChoir { secretary, ann, ann_id, bo, bo_id } = sample
    leap_day = time.Date.of(2028, 2, 29) else never
    for (first, last, why) in [
      (march(17), march(8), "The last day can't be before the first."),
      (date_of(2, 28), march(3), "February 28 has passed, so speak to the secretary."),
      (march(1), leap_day.plus_days(1) else never, "Time away can be up to 366 days long."),
    ] {
      expect ann.send(Server.time_away.ask(ann_id, first, last, [], "Abroad")) fails e
        and e.message == why
    }

    longest = Server.time_away.ask(ann_id, march(1), leap_day, [], "Abroad")
    expect bo.send(longest) fails e and e.kind is :forbidden
    expect sample.anns_record().absences.is_empty()
    ann.send(longest)
    secretary.send(Server.time_away.ask(bo_id, date_of(2, 20), date_of(2, 24), [], "Flu"))
  })
}

test "no day of a waiting stretch can be asked for again" with scenarios {
  play(() => {
    sample = SampleChoir()
    sample.ann_asks_away(8, 17)
    expect sample.ann_asks_away(17, 20) fails e
      and e.message == "Ann has already asked for time away on some of those days."
    expect sample.ann_asks([2, 16]) fails e
      and e.message == "Ann has already asked for time away on March 16."

    sample.ann_asks_away(18, 18)
    sample.ann_asks_away(3, 7)
    sample.bo.send(Server.time_away.ask(sample.bo_id, march(8), march(17), [], "Flu"))
    expect sample.anns_record().absences.map(it => it.stretch?.first.day else 0) == [3, 8, 18]
  })
}

test "of two overlapping stretches that are asked for at once, just one is saved" with scenarios {
  set_time_limit(2m)
  play(() => {
    sample = SampleChoir()
    askers = [copy sample.ann, copy sample.secretary]
    heard = simulate(only: [], () => {
      tasks.map_index(2, i => {
        asking = Server.time_away.ask(sample.ann_id, march(8 + i), march(17), [], "Abroad")
        askers[i].post_call(asking).status() == 200
      })
    })

    expect heard[0] != heard[1] and sample.anns_record().absences.size == 1
  })
}

test "a singer can ask for today until a rehearsal that they're called to begins" with scenarios {
  // The 13th is optional, and the 25th isn't for the basses.
  (day, time_of_day, may_ask) =
    each((9, 18h + 58m, true), (9, 19h, false), (13, 19h, true), (25, 19h, true))
  play(() => {
    sample = SampleChoir()
    skip_to(day, time_of_day)
    reply =
      sample.bo.post_call(Server.time_away.ask(sample.bo_id, march(day), march(30), [], "Flu"))
    expect if may_ask { reply.status() == 200 } else { reply.contains("has already begun") }
  })
}

test "an offer that came with a stretch is dropped when its rehearsal is moved" with scenarios {
  play(() => {
    sample = SampleChoir()
    offers = sample.picks([13, 20])
    sample.ann.send(Server.time_away.ask(sample.ann_id, march(8), march(10), offers, "Abroad"))
    sample.move(13, to: 14)
    expect sample.anns_stretch().offers == sample.ids([20])
  })
}

test "only its singer or the secretary takes a stretch back, and she only before it begins"
    with scenarios {
  play(() => {
    sample = SampleChoir()
    sample.ann_asks_away(3, 4)
    sample.ann_asks_away(8, 17)
    skip_to(4, 9h)
    taking_back = sample.anns_record().absences.map(it => Server.absences.take_back(Seen.of(it)))
    expect sample.bo.send(taking_back[1]) fails e and e.kind is :forbidden
    expect sample.ann.send(taking_back[0]) fails e and e.message.starts_with("March 3 has passed")
    sample.ann.send(taking_back[1])
    sample.secretary.send(taking_back[0])
    expect sample.anns_record().absences.is_empty()
  })
}

// ## While it waits

fn days_of(rehearsals: [Rehearsal]) -> List<Int> { rehearsals.map(it => Int(it.date.day)) }

test "a waiting stretch is one request, which costs nothing yet and rules its days out"
    with scenarios {
  play(() => {
    sample = SampleChoir()
    sample.ann_asks_away(8, 17)
    case = sample.case(8)
    expect sample.requests().map(it => copy it.shortfalls) == [case.outlook.shortfalls]
    expect warnings(case) == ["Ave verum 2", "Cantique 2", "Shenandoah 1"]
    expect days_of(case.rehearsals) == [9, 16] and days_of(case.outlook.suggestions) == [20]
    expect sample.anns_gaps().is_empty()

    sample.cancel(23)
    outlook = sample.anns_outlook()
    expect days_of(outlook.suggestions) == [20] and outlook.days_asked == [march(13)]
  })
}

test "stretches go by their first day, ahead of its single dates, and then as they were asked"
    with scenarios {
  play(() => {
    sample = SampleChoir()
    sample.add_morning(9)
    sample.ann_asks([2, 9, 16])
    sample.ann_asks_away(18, 18)
    sample.bo.send(Server.time_away.ask(sample.bo_id, march(9), march(30), [], "Flu"))
    wait(1s)
    sample.ann_asks_away(9, 14)
    listed =
      sample.requests().map(it => "{it.name} {it.date.day}-{it.absence.stretch?.last.day else 0}")
    expect listed == ["Ann 2-0", "Bo 9-30", "Ann 9-14", "Ann 9-0", "Ann 16-0", "Ann 18-18"]
    expect sample.case(18).rehearsals.is_empty() and warnings(sample.case(18)).is_empty()

    sample.secretary.send(Server.people.set_disabled(sample.ann_id, true))
    expect sample.requests().map(it => copy it.name) == ["Bo"]
  })
}

// ## Once it's answered

fn grant_to_ann(sample: SampleChoir, first: Int, last: Int) {
  sample.ann_asks_away(first, last)
  sample.answer(first, :excuse(Remedy {}))
}

fn bos_count(sample: SampleChoir, title: Str) -> Int {
  season = sample.season()
  piece = season.pieces.first_where(it => it.title == title) else never
  sample.bo.send(Server.absences.record(sample.bo_id)).singer.count(season, piece)
}

test "a stretch is granted with a makeup outside it, and none is ever booked inside"
    with scenarios {
  play(() => {
    sample = SampleChoir()
    sample.ann_asks_away(8, 17)
    inside = Remedy { makeups: sample.ids([13]) }
    expect sample.answer(8, :excuse(inside)) fails e
      and e.message == "March 13 is in Ann's time away."
    expect sample.anns_stretch().status is :waiting

    since = checkpoint()
    sample.answer(8, :excuse(Remedy {
      makeups: sample.ids([20]),
      sit_outs: [sample.piece_id("Ave verum")],
    }))

    wait(1m)
    expect since.outgoing_calls("MAIL ann@example.com").size == 1
    for is_restarted in [false, true] {
      if is_restarted {
        kill()
        start([])
      }

      outlook = sample.anns_outlook()
      expect sample.anns_gaps() == ["Cantique 3"]
      expect outlook.suggestions.is_empty() and outlook.unsuggested.is_empty()
      expect sample.arrange_for_ann(inside) fails e
        and e.message == "March 13 is in Ann's time away."
      expect sample.ann_asks([16]) fails e and e.message.contains("already asked for time away")
    }
  })
}

test "granted time away follows the schedule, and sends no mail when that changes" with scenarios {
  play(() => {
    sample = SampleChoir()
    sample.bo.send(Server.time_away.ask(sample.bo_id, march(8), march(17), [], "Flu"))
    sample.answer(8, :excuse(Remedy {}))
    wait(1m)
    since = checkpoint()
    sample.secretary.send(
      Server.rehearsals.add(evening(march(17), [sample.piece_id("Ave verum")]), 1)
    )
    bo = sample.secretary.send(Server.roster.singers()).first_where(it => it.name == "Bo")
      else never
    expect bo.excused == sample.ids([9, 16, 17]) and bos_count(sample, "Ave verum") == 2
    sample.cancel(17)
    sample.restore(17)
    expect bos_count(sample, "Ave verum") == 2
    sample.move(17, to: 18)
    expect bos_count(sample, "Ave verum") == 3 and bos_count(sample, "Cantique") == 2
    sample.move(23, to: 8)
    expect bos_count(sample, "Cantique") == 1
    sample.secretary.send(Server.rehearsals.delete(Seen.of(sample.rehearsal(16))))
    wait(1m)
    expect since.outgoing_calls("MAIL bo@example.com").is_empty()
  })
}

test "granted time away follows a change of voice" with scenarios {
  play(() => {
    sample = SampleChoir()
    sample.set_program(25, ["Cantique"])
    sample.bo.send(Server.time_away.ask(sample.bo_id, march(24), march(27), [], "Flu"))
    sample.answer(24, :excuse(Remedy {}))
    sample.set_voice(sample.bo_id, :alto)
    expect bos_count(sample, "Cantique") == 4
  })
}

test "a makeup in granted time away stays booked, and counts again once that's taken back"
    with scenarios {
  play(() => {
    sample = SampleChoir()
    sample.ann_asks([9])
    sample.answer(9, :excuse(Remedy { makeups: sample.ids([20]) }))
    sample.ann_asks_away(19, 21)
    case = sample.case(19)
    expect days_of(case.rehearsals) == [20] and days_of(case.outlook.suggestions) == [13]
    expect warnings(case) == ["Cantique 3", "Shenandoah 1"]

    sample.answer(19, :excuse(Remedy {}))
    expect sample.anns_gaps() == ["Cantique 3", "Shenandoah 1"]
    expect sample.anns_record().singer.makeups == sample.ids([20])
    sample.ann.send(Server.absences.take_back(Seen.of(sample.anns_stretch())))
    expect sample.anns_gaps().is_empty()
    expect sample.anns_record().absences.map(it => copy it.reason) == ["Hospital visit"]
  })
}

test "a single date is off the desk just while a granted stretch covers it" with scenarios {
  play(() => {
    sample = SampleChoir()
    sample.ann_asks([9, 16])
    ninth = Seen.of(sample.case(9))
    sample.ann_asks_away(9, 14)
    expect sample.requests().map(it => copy it.absence.reason)
      == ["Abroad", "Hospital visit", "Hospital visit"]
    expect days_of(sample.case(9).also_asked) == [13, 16]
    expect warnings(sample.case(16)) == ["Cantique 3"]
    expect days_of(sample.case(16).outlook.suggestions) == [20]

    sample.answer(9, :excuse(Remedy {}))
    expect sample.requests().map(it => it.date.day) == [16]
    expect sample.secretary.send(Server.desk.answer(ninth, :decline, "")) fails e
      and e.message == "Ann is no longer expected at that rehearsal."
    expect warnings(sample.case(16)) == ["Ave verum 2", "Cantique 2"]

    sample.secretary.send(Server.desk.reopen(Seen.of(sample.anns_stretch())))
    expect sample.requests()[1].absence == ninth.value.absence
    sample.answer(9, :decline)
    expect days_of(sample.case(16).outlook.suggestions) == [13, 20]
  })
}

test "a single date keeps its answer under a granted stretch" with scenarios {
  play(() => {
    sample = SampleChoir()
    sample.ann_asks([9, 16])
    sample.answer(9, :decline)
    sample.answer(16, :excuse(Remedy {}))
    grant_to_ann(sample, 8, 17)
    record = sample.anns_record()
    expect record.singer.excused == sample.ids([9, 16])
    expect record.absences.map(it => it.status) == [:excused, :declined, :excused]
    sample.ann.send(Server.absences.take_back(Seen.of(sample.anns_stretch())))
    expect sample.anns_record().singer.excused == sample.ids([16])
  })
}

test "the secretary records time away that's past" with scenarios {
  play(() => {
    sample = SampleChoir()
    SampleChoir { secretary, bo_id, .. } = sample
    secretary.send(Server.time_away.ask(bo_id, date_of(2, 20), date_of(2, 24), [], "Flu"))
    secretary.send(
      Server.desk.answer(Seen.of(sample.open(sample.requests()[0])), :excuse(Remedy {}), "")
    )
    short = secretary.send(Server.remedies.outlook(bo_id)).shortfalls
    expect short.map(it => "{it.piece.title} {it.count}") == ["Cantique 3"]
  })
}

test "a declined stretch is replaced by the same days, and isn't reopened over another"
    with scenarios {
  play(() => {
    sample = SampleChoir()
    for _ in 0..2 {
      sample.ann_asks_away(8, 17)
      sample.answer(8, :decline)
    }

    sample.ann_asks([9])
    sample.ann_asks_away(17, 20)
    expect sample.anns_record().absences.map(it => it.status) == [:declined, :waiting, :waiting]
    expect sample.secretary.send(Server.desk.reopen(Seen.of(sample.anns_stretch()))) fails e
      and e.message == "Other time away is waiting or granted for some of those days."
  })
}

test "an answer is refused if the rehearsals that a stretch would miss have changed"
    with scenarios {
  play(() => {
    sample = SampleChoir()
    sample.ann_asks_away(8, 17)
    seen = Seen.of(sample.case(8))
    sample.secretary.send(
      Server.rehearsals.add(evening(march(10), [sample.piece_id("Ave verum")]), 1)
    )
    expect sample.secretary.send(Server.desk.answer(seen, :excuse(Remedy {}), "")) fails e
      and e.code == "changed_elsewhere"
    expect warnings(sample.case(8)) == warnings(seen.value)
    expect days_of(sample.case(8).rehearsals) == [9, 10, 16]
    sample.answer(8, :excuse(Remedy {}))
  })
}

test "an answer is accepted after a change in the singer's time away that isn't for her"
    with scenarios {
  play(() => {
    sample = SampleChoir()
    grant_to_ann(sample, 26, 31)
    sample.ann_asks_away(8, 17)
    seen = Seen.of(sample.case(8))
    for day in [10, 29] {
      sample.secretary.send(Server.rehearsals.add(evening(march(day), [], voices: [:bass]), 1))
    }

    sample.secretary.send(Server.desk.answer(seen, :excuse(Remedy {}), ""))
  })
}

test "what a singer missed after leaving doesn't count once their time away is taken back"
    with scenarios {
  play(() => {
    sample = SampleChoir()
    grant_to_ann(sample, 8, 17)
    seen = Seen.of(sample.anns_stretch())
    sample.secretary.send(Server.people.set_disabled(sample.ann_id, true))
    move_clock(9 * 24h)  // to the 10th
    sample.secretary.send(Server.people.set_disabled(sample.ann_id, false))
    sample.secretary.send(Server.absences.take_back(seen))
    expect sample.anns_outlook().singer.excused == sample.ids([2, 9])
  })
}

test "withdrawing an invitation deletes that singer's stretches" with scenarios {
  play(() => {
    secretary = SampleChoir().secretary
    secretary.send(Server.people.invite("di@example.com", profile_for("Di")))
    di = secretary.send(Server.roster.singers()).first_where(it => it.name == "Di") else never
    secretary.send(Server.time_away.ask(di.id, march(8), march(17), [], "Abroad"))
    seen = Seen.of(secretary.send(Server.absences.record(di.id)).absences[0])
    secretary.send(Server.people.withdraw(di.id))
    expect secretary.send(Server.desk.reopen(seen)) fails e
      and e.message == "That request has been taken back."
  })
}

// ## Coming back early

test "a singer gives up only the days that she could still ask for, and the secretary any"
    with scenarios {
  play(() => {
    sample = SampleChoir()
    grant_to_ann(sample, 8, 24)
    expect sample.anns_gaps() == ["Ave verum 2", "Cantique 1", "Shenandoah 1"]
    wait(1m)
    skip_to(16, 19h + 29m)  // A minute has already gone.
    since = checkpoint()
    expect sample.ann.send(Server.absences.take_back(Seen.of(sample.anns_stretch()))) fails e
      and e.message == "March 8 has passed, so speak to the secretary."
    expect sample.end_anns_stretch(sample.ann, 15) fails e
      and e.message == "The rehearsal on March 16 has already begun, so speak to the secretary."

    sample.end_anns_stretch(sample.ann, 16)
    expect sample.anns_stretch().status is :excused
    expect sample.anns_gaps() == ["Ave verum 2", "Cantique 2", "Shenandoah 1"]
    expect days_of(sample.anns_outlook().suggestions) == [20]

    sample.end_anns_stretch(sample.secretary, 15)
    expect sample.anns_gaps() == ["Cantique 3", "Shenandoah 1"]
    expect sample.anns_outlook().singer.excused == sample.ids([9])
    wait(1m)
    expect since.outgoing_calls("MAIL ").is_empty()
  })
}

test "a last day only moves earlier, not before the first, and stops an answer" with scenarios {
  play(() => {
    sample = SampleChoir()
    sample.ann_asks_away(8, 19)
    seen = Seen.of(sample.case(8))
    for last in [7, 19, 20] {
      expect sample.end_anns_stretch(sample.secretary, last) fails e and e.field == "last"
    }

    expect sample.end_anns_stretch(sample.bo, 17) fails e and e.kind is :forbidden
    sample.end_anns_stretch(sample.ann, 17)
    expect sample.secretary.send(Server.desk.answer(seen, :decline, "")) fails e
      and e.code == "changed_elsewhere"
    sample.end_anns_stretch(sample.ann, 8)
    sample.ann_asks_away(9, 17)
  })
}

// ## Through the page

fn choose_days(tab: BrowserTab, first: Int, last: Int) {
  tab.type("First day", "{march(first)}")
  tab.type("Last day", "{march(last)}")
}

test "a singer sees what time away would cost, and offers a day outside it"
    with scenarios, test_tabs {
  play(() => {
    sample = SampleChoir()
    tab = sample.ann.open_tab("/")
    tab.click("Ask for time away")
    tab.type("Reason", "Abroad")
    choose_days(tab, 17, 8)
    expect tab.count(css(".alert, #missed")) == 0
    tab.click("Send the request")
    expect tab.is_visible("The last day can't be before the first.")

    choose_days(tab, 18, 18)
    expect tab.is_visible("No piece would fall short because of this.")
    choose_days(tab, 8, 17)
    expect tab.texts(css("#missed b")) == ["9", "16"]
    expect tab.is_visible("“Ave verum”, “Cantique”, and “Shenandoah” would fall short.")
    expect tab.texts(css(".tally")) == ["2 of 3", "2 of 4", "1 of 2"]
    expect tab.texts(css(".card .choice b")) == ["20"]

    tab.click("Can come on Sat, Mar 20")
    for keys in ["enter", "shift+enter"] { tab.press_in("Can come on Sat, Mar 20", keys) }
    wait(20s)
    expect sample.anns_record().absences.is_empty()
    tab.set_network(each(:ok, :lost_reply(1)))
    tab.click("Send the request")
    wait(20s)
    expect tab.is_visible("Your season") and sample.anns_record().absences.size == 1
    expect sample.anns_stretch().offers == sample.ids([20])
    expect sample.anns_stretch().stretch == Days.between(march(8), march(17))
  })
}

test "each form for asking takes account of a stretch, and of the dates in one"
    with scenarios, test_tabs {
  is_granted = each(false, true)
  play(() => {
    sample = SampleChoir()
    sample.ann_asks([16])
    sample.ann_asks_away(9, 14)
    if is_granted { sample.answer(9, :excuse(Remedy {})) }
    tab = sample.ann.open_tab("/singers/{sample.ann_id}/ask")
    expect tab.texts(css(".date-tile b")) == ["2", "23", "25"]
    tab.click("Miss Tue, Mar 23")
    expect tab.texts(css(".card .choice b")) == ["20"]

    // The 16th is waiting too, but it isn't one of the others.
    tab.click("Away for a stretch of days?")
    choose_days(tab, 15, 17)
    expect tab.texts(css(".card .choice b")) == ["20"]
    expect tab.texts(css(".alert"))
      == if is_granted {
        ["“Ave verum” and “Cantique” would fall short."]
      } else {
        [
          "“Cantique” would fall short.",
          "If the other waiting requests are granted too, “Ave verum” would fall short.",
        ]
      }
  })
}

test "the secretary answers a stretch from the desk" with scenarios, test_tabs {
  play(() => {
    sample = SampleChoir()
    sample.ann_asks_away(8, 17)
    sample.ann_asks_away(18, 18)
    tab = sample.secretary.open_tab("/")
    expect tab.texts(css(".request .muted"))
      == ["· Alto · Time away, Mon, Mar 8 to Wed, Mar 17", "· Alto · Time away, Thu, Mar 18"]
    expect tab.texts(css(".request .badge"))
      == ["Ave verum: 2 of 3", "Cantique: 2 of 4", "Shenandoah: 1 of 2", "Nothing falls short"]

    tab.click(css(".request:first-child"))
    expect tab.texts(css("h1")) == ["Ann asks for time away, Mon, Mar 8 to Wed, Mar 17"]
    expect tab.texts(css("#missed b, #missed .badge")) == ["9", "16"]
    expect tab.texts(css(suggested)) == ["20", "Best fit"]
    tab.click("Other optional rehearsals")
    expect tab.texts(css(others)) == ["13", "Asked to be away"]
    expect tab.is_disabled("Makeup on Sat, Mar 13")

    for box in ["Makeup on Sat, Mar 20", "Sit out Ave verum"] { tab.click(box) }
    expect tab.texts(css(".alert")) == ["“Cantique” would fall short."]
    tab.click("Excuse")
    expect sample.anns_gaps() == ["Cantique 3"]
    tab.click(css(".request"))
    expect tab.is_visible("None, as the schedule stands.")
  })
}

test "the desk marks a waiting stretch as begun once its first day has passed"
    with scenarios, test_tabs {
  play(() => {
    sample = SampleChoir()
    sample.ann_asks_away(8, 17)
    short: List<Text> = ["Ave verum: 2 of 3", "Cantique: 2 of 4", "Shenandoah: 1 of 2"]
    skip_to(8, 9h)
    expect sample.secretary.open_tab("/desk").texts(css(".request .badge")) == short
    move_clock(24h)
    expect sample.secretary.open_tab("/desk").texts(css(".request .badge")) == ["Has begun"] + short
  })
}

test "a stretch's screen marks a booked makeup, and follows the schedule"
    with scenarios, test_tabs {
  play(() => {
    sample = SampleChoir()
    sample.ann_asks([9])
    sample.answer(9, :excuse(Remedy { makeups: sample.ids([20]) }))
    sample.ann_asks_away(19, 21)
    tab = sample.secretary.open_tab("/desk/{sample.ann_id}/{sample.anns_stretch().id}")
    expect tab.texts(css("#missed b, #missed .badge")) == ["20", "Booked makeup"]
    expect tab.texts(css(".tally")) == ["3 of 4", "1 of 2"]
    expect tab.texts(css(suggested)) == ["13", "Best fit"]

    sample.add_morning(21)
    expect becomes_true(15s, () => tab.texts(css("#missed b")) == ["20", "21"])
    tab.click("Excuse")
    expect tab.has_text(css("body"), "has changed since")
    tab.click("Excuse")
    expect sample.anns_stretch().status is :excused
  })
}

test "a waiting stretch and a single date each warn of the other" with scenarios, test_tabs {
  play(() => {
    sample = SampleChoir()
    sample.ann_asks([9, 16])
    sample.ann_asks_away(9, 14)
    warning = "If the other waiting requests are granted too, “Ave verum” would fall short."
    tab = sample.secretary.open_tab("/desk/{sample.ann_id}/{sample.anns_stretch().id}")
    expect tab.texts(css(".alert.warning")) == [warning]

    // The stretch is then the only other request.
    sample.ann.send(Server.absences.take_back(Seen.of(sample.anns_record().absences[1])))
    tab.visit("/desk/{sample.ann_id}/{sample.rehearsal(16).id}")
    expect tab.texts(css(".alert")) == ["“Cantique” would fall short.", warning]
    expect tab.texts(css(suggested)) == ["20", "Best fit"]
    tab.click("Other optional rehearsals")
    expect tab.texts(css(others)) == ["13", "Asked to be away"]

    // A makeup on the 13th would be lost to the stretch.
    tab.click("Makeup on Sat, Mar 13")
    expect tab.has_text(css(".alert.warning"), "“Ave verum” and “Cantique” would fall short.")
  })
}

test "a singer's season lists a stretch once, and she ends it early" with scenarios, test_tabs {
  play(() => {
    sample = SampleChoir()
    sample.ann_asks([9])
    sample.ann_asks_away(8, 17)
    granting = Answer.excuse(Remedy { makeups: sample.ids([20]) })
    sample.secretary.send(Server.desk.answer(Seen.of(sample.case(8)), granting, "Safe trip"))
    new_year = time.Date.of(2028, 1, 3) else never
    sample.ann.send(Server.time_away.ask(sample.ann_id, march(24), new_year, [], "A new job"))
    tab = sample.ann.open_tab("/rehearsals")
    expect tab.texts(css(".own"))
      == ["You're excused", "You're excused", "Your makeup", "You've asked to miss this"]

    skip_to(10, 9h)
    tab.visit("/singers/{sample.ann_id}")
    expect tab.texts(css("#absences strong, #absences .badge, #absences .written")) == [
      "Mon, Mar 8 to Wed, Mar 17", "Excused", "Abroad", "Secretary: Safe trip",
      "Wed, Mar 24 to Mon, Jan 3, 2028", "Waiting", "A new job",
      "Tue, Mar 9", "Waiting", "Excused by time away", "Hospital visit",
    ]
    expect tab.texts(css("#absences button")) == ["End early", "End early", "Take back"]
    expect tab.texts(css("#arrangements small")) == ["For time away, Mon, Mar 8 to Wed, Mar 17"]

    tab.click("End Mon, Mar 8 to Wed, Mar 17 early")
    tab.type("New last day", "{march(8)}")
    tab.click("Save")
    expect tab.is_visible("March 9 has passed, so speak to the secretary.")
    tab.type("New last day", "{march(9)}")
    tab.click("Save")
    expect tab.texts(css(".tally")) == ["3 of 3", "4 of 4", "2 of 2", "2 of 2"]
    expect tab.count(css("dialog")) == 0 and tab.is_visible("Mon, Mar 8 to Tue, Mar 9")
  })
}

test "the secretary records, reopens and takes back a stretch from a singer's season"
    with scenarios, test_tabs {
  play(() => {
    sample = SampleChoir()
    sample.ann_asks([9])
    tab = sample.secretary.open_tab("/singers/{sample.ann_id}")
    tab.click("Record time away")
    choose_days(tab, 1, 9)
    tab.type("Reason", "She phoned")
    for target in [css("form .primary"), css(".request:first-child"), css("form .primary")] {
      tab.click(target)
    }

    tab.visit("/singers/{sample.ann_id}")
    actions = css("#absences .small")
    expect tab.texts(actions) == ["Reopen", "End early", "Take back", "Take back"]
    tab.click("Reopen Mon, Mar 1 to Tue, Mar 9")
    expect tab.texts(actions) == ["Answer", "End early", "Take back", "Answer", "Take back"]
    for target in ["Take back Mon, Mar 1 to Tue, Mar 9", "Take it back"] { tab.click(target) }
    expect tab.texts(css("#absences strong")) == ["Tue, Mar 9"]
  })
}

test "a ticked makeup that's moved into the stretch is refused, and can be unticked"
    with scenarios, test_tabs {
  play(() => {
    sample = SampleChoir()
    sample.ann_asks_away(8, 17)
    tab = sample.secretary.open_tab("/desk/{sample.ann_id}/{sample.anns_stretch().id}")
    for target in ["Other optional rehearsals", "Makeup on Sat, Mar 20"] { tab.click(target) }
    sample.move(20, to: 14)
    expect becomes_true(15s, () => tab.is_visible("Makeup on Sun, Mar 14"))
    for _ in 0..2 { tab.click("Excuse") }
    expect tab.is_visible("March 14 is in Ann's time away.")
    for target in ["Makeup on Sun, Mar 14", "Excuse"] { tab.click(target) }
    expect sample.anns_stretch().status is :excused
  })
}

test "the buttons in a singer's absences fit on a phone" with scenarios, test_tabs {
  set_time_limit(2m)
  is_secretary = each(false, true)
  play(() => {
    sample = SampleChoir()
    sample.ann_asks([2])
    sample.ann_asks_away(8, 17)
    sample.answer(8, :excuse(Remedy {}))
    viewer = if is_secretary { sample.secretary } else { sample.ann }
    tab = viewer.open_tab("/singers/{sample.ann_id}")
    tab.resize(390, 800)
    buttons = css("#absences .actions > *")
    expect tab.texts(buttons)
      == if is_secretary {
        ["Reopen", "End early", "Take back", "Answer", "Take back"]
      } else {
        ["End early", "Take back", "Take back"]
      }

    expect tab.bounding_boxes(buttons).all(it => 0.0 <= it.x and it.x + it.width <= 390.0)
    expect not tab.overflows_horizontally(buttons) and not tab.overflows_horizontally(css("html"))
  })
}
