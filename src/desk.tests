import tasks
import test_tabs { BrowserTab, css }
import server/scenarios { becomes_true, checkpoint, wait }
import ./account { joined, signed_in }
import ./concerts
import ./main { play }
import ./people { invited }
import ./pieces { PieceDetails }
import ./rehearsals
import ./sample_choir { SampleChoir, evening, march, others, suggested, warnings }

test "a case counts the absences that were granted, and no others" with scenarios {
  play(() => {
    sample = SampleChoir()
    sample.ann_asks([9, 16, 23])
    expect warnings(sample.case(9)) == ["Cantique 3", "Shenandoah 1"]
    expect sample.case(9).outlook.suggestions.map(it => it.date.day) == [13, 20]
    expect warnings(sample.case(16)) == ["Cantique 3"]

    sample.answer(9, :excuse(Remedy {}))
    sample.answer(23, :decline)
    expect warnings(sample.case(16)) == ["Ave verum 2", "Cantique 2"]

    sample.secretary.send(Server.desk.reopen(Seen.of(sample.anns_record().absences[0])))
    expect warnings(sample.case(16)) == ["Cantique 3"]
  })
}

test "an answer is refused if what it rested on has changed" with scenarios {
  play(() => {
    sample = SampleChoir()
    sample.ann_asks([9, 16])
    answering =
      Server.desk.answer(Seen.of(sample.case(9)), :excuse(Remedy { makeups: sample.ids([20]) }), "")
    match each(1, 2, 3) {
      1 => sample.answer(16, :excuse(Remedy {}))
      2 => sample.set_program(20, ["Cantique"])
      else => sample.set_program(2, ["Shenandoah", "Lift"])
    }

    expect sample.secretary.send(answering) fails e and e.code == "changed_elsewhere"
  })
}

test "an answer is accepted after changes that have no bearing on it" with scenarios {
  play(() => {
    sample = SampleChoir()
    sample.ann_asks([9])
    answering = Server.desk.answer(Seen.of(sample.case(9)), :excuse(Remedy {}), "")
    sample.bo.send(Server.absences.ask(sample.bo_id, sample.picks([9, 16]), [], "Night shift"))
    sample.ann_asks([25])    // It has none of the 9th's pieces.
    sample.move(27, to: 28)  // It isn't for her voice.
    sample.change(16, it => { it.place = "Crypt" })
    sample.secretary.send(answering)
    expect sample.anns_record().singer.excused == sample.ids([9])
  })
}

test "a request that was taken back, or whose rehearsal is off, can't be answered" with scenarios {
  play(() => {
    sample = SampleChoir()
    sample.ann_asks([9, 16])
    (ninth, sixteenth) = (Seen.of(sample.case(9)), Seen.of(sample.case(16)))
    sample.ann.send(Server.absences.take_back(Seen.of(ninth.value.absence)))
    sample.cancel(16)
    expect sample.secretary.send(Server.desk.answer(ninth, :decline, "")) fails e
      and e.message == "That request has been taken back."
    expect sample.secretary.send(Server.desk.answer(sixteenth, :decline, "")) fails e
      and e.message == "Ann is no longer expected at that rehearsal."
    expect sample.requests().is_empty()
  })
}

test "a request isn't reopened or taken back if its answer has changed unseen" with scenarios {
  play(() => {
    sample = SampleChoir()
    sample.ann_asks([9])
    sample.answer(9, :decline)
    declined = Seen.of(sample.anns_record().absences[0])
    sample.secretary.send(Server.desk.reopen(declined))
    sample.answer(9, :excuse(Remedy {}))
    for call in [Server.desk.reopen(declined), Server.absences.take_back(declined)] {
      expect sample.secretary.send(call) fails e and e.code == "changed_elsewhere"
    }
  })
}

// An answer sends back every makeup that was on offer, so it has to fit in a request.
test "a request can be answered with a year of optional rehearsals on offer" with scenarios {
  set_time_limit(2m)
  play(() => {
    sample = SampleChoir()
    concert_id = copy sample.secretary.send(Server.concerts.list())[0].concert.id
    var program = List<Text>()
    for number in 1..=30 {
      carol = PieceDetails { title: "Carol {number}", composer: "" }
      program.push(sample.secretary.send(Server.pieces.add(concert_id, carol)))
    }

    for day in [3, 5, 7] {
      sample.secretary.send(
        Server.rehearsals.add(evening(march(day), program, is_optional: true), 40)
      )
    }

    sample.ann_asks([9])
    expect sample.case(9).outlook.unsuggested.size == 120
    sample.answer(9, :excuse(Remedy { makeups: sample.ids([3]) }))
    expect sample.anns_record().singer.makeups == sample.ids([3])
  })
}

test "neither the singer nor the conductor can answer or reopen a request" with scenarios {
  play(() => {
    sample = SampleChoir()
    sample.ann_asks([9])
    case = sample.case(9)
    for caller in [copy sample.ann, invited("Cy", :conductor).0] {
      expect caller.send(Server.desk.answer(Seen.of(case), :excuse(Remedy {}), "")) fails e
        and e.message == "Only the secretary can do that."
      expect caller.send(Server.desk.reopen(Seen.of(case.absence))) fails e and e.kind is :forbidden
    }
  })
}

test "a singer may ask again after being declined" with scenarios {
  play(() => {
    sample = SampleChoir()
    sample.ann_asks([9])
    sample.answer(9, :decline)
    sample.ann_asks([9])
    expect sample.case(9).absence.status is :waiting
  })
}

test "of two secretaries who answer at once, just one is heard" with scenarios {
  set_time_limit(2m)
  play(() => {
    sample = SampleChoir()
    sample.ann_asks([9])
    (seen, secretaries) =
      (Seen.of(sample.case(9)), [copy sample.secretary, invited("Di", :secretary).0])
    answers: List<Answer> = [:excuse(Remedy { makeups: sample.ids([20]) }), :decline]
    heard = simulate(only: [], () => {
      tasks.map_index(
        2,
        i => secretaries[i].post_call(Server.desk.answer(seen, answers[i], "")).status() == 200,
      )
    })

    ann = sample.anns_record().singer
    expect heard[0] != heard[1]
    expect (ann.excused.size, ann.makeups.size) == if heard[0] { (1, 1) } else { (0, 0) }
  })
}

test "an absence and its makeup are saved together, even if the server crashes" with scenarios {
  set_time_limit(5m)
  play(() => {
    sample = SampleChoir()
    sample.ann_asks([9])
    answering =
      Server.desk.answer(Seen.of(sample.case(9)), :excuse(Remedy { makeups: sample.ids([20]) }), "")
    same_call = sample.secretary.with_header("idempotency-key", "an-answer")
    _ = simulate(() => same_call.post_call(answering))
    ann = sample.anns_record().singer
    expect ann.excused.size == ann.makeups.size

    same_call.send(answering)
    expect sample.anns_record().singer.makeups == sample.ids([20])
  })
}

// ## Through the page

test "the secretary attaches a makeup and a sit-out, and the counts follow"
    with scenarios, test_tabs {
  play(() => {
    sample = SampleChoir()
    sample.bo.send(Server.absences.ask(sample.bo_id, sample.picks([23]), [], "Night shift"))
    sample.ann.send(
      Server.absences.ask(sample.ann_id, sample.picks([9]), sample.picks([13]), "A wedding")
    )
    tab = sample.secretary.open_tab("/")
    expect tab.texts(css(".excerpt")) == ["A wedding", "Night shift"]
    expect tab.texts(css(".request .badge"))
      == ["Cantique: 3 of 4", "Shenandoah: 1 of 2", "Cantique: 3 of 4"]

    tab.click(css(".request:first-child"))
    expect tab.texts(css(".tally")) == ["3 of 3", "3 of 4", "1 of 2"]
    expect tab.texts(css(".choice .badge")) == ["Says they can come", "Best fit"]
    tab.click("Makeup on Sat, Mar 13")
    expect tab.texts(css(".tally")) == ["3 of 3", "4 of 4", "1 of 2"]
    expect tab.texts(css(".alert")) == ["“Shenandoah” would fall short."]
    tab.click("Sit out Shenandoah")
    expect tab.texts(css(".alert")) == ["No piece would fall short because of this."]

    tab.set_network(each(:ok, :lost_reply(1)))
    tab.click("Excuse")
    wait(20s)
    expect tab.texts(css(".excerpt")) == ["Night shift"]
    ann = sample.anns_record().singer
    expect ann.excused == sample.ids([9]) and ann.makeups == sample.ids([13])
    expect ann.sit_outs == [sample.piece_id("Shenandoah")]
  })
}

test "declining saves the reply, and none of the ticks" with scenarios, test_tabs {
  play(() => {
    sample = SampleChoir()
    sample.ann_asks([9, 16])
    tab = sample.secretary.open_tab("/desk/{sample.ann_id}/{sample.rehearsal(9).id}")
    expect tab.has_text(css(".alert.warning"), "granted too, “Ave verum” would fall short.")
    tab.click("Makeup on Sat, Mar 20")
    tab.type("A word to the singer", "We need you")
    tab.click("Decline")
    record = sample.anns_record()
    expect record.absences[0].status is :declined and record.absences[0].reply == "We need you"
    expect record.singer.makeups.is_empty()
  })
}

test "an open request follows a change, and the next press is stopped once"
    with scenarios, test_tabs {
  play(() => {
    sample = SampleChoir()
    sample.ann_asks([9])
    tab = sample.secretary.open_tab("/desk/{sample.ann_id}/{sample.rehearsal(9).id}")
    tab.click("Makeup on Sat, Mar 20")
    sample.cancel(20)
    expect becomes_true(15s, () => tab.is_visible("“Cantique” and “Shenandoah” would fall short."))
    tab.click("Excuse")
    expect tab.has_text(css("body"), "has changed since")
    expect sample.anns_record().singer.excused.is_empty()
    tab.click("Excuse")
    expect sample.anns_gaps() == ["Cantique 3", "Shenandoah 1"]
  })
}

type Meanwhile =
  | second_request
  | request_that_undoes_the_makeup
  | other_request_declined
  | other_requests_program
  | unsuggested_makeup_moved
  | tally_that_is_not_short

// The screen is the judge of what has changed. Ann asks to miss the 16th, which costs her Cantique,
// and the secretary has ticked the 20th to make that up.
test "an answer is refused if a warning, a tally or a choice on its screen has changed"
    with scenarios, test_tabs {
  set_time_limit(2m)
  meanwhile = each(Meanwhile.all)
  play(() => {
    sample = SampleChoir()
    sample.set_program(13, ["Lift"])
    sample.ann_asks([16])
    if meanwhile is :other_request_declined | :other_requests_program { sample.ann_asks([2]) }
    tab = sample.secretary.open_tab("/desk/{sample.ann_id}/{sample.rehearsal(16).id}")
    for target in ["Other optional rehearsals", "Makeup on Sat, Mar 20"] { tab.click(target) }
    figures = css(".alert, .tally, .choice strong")
    (shown, seen) = (tab.texts(figures), Seen.of(sample.case(16)))

    match meanwhile {
      :second_request => sample.ann_asks([2])
      :request_that_undoes_the_makeup => sample.ann_asks([23])
      :other_request_declined => sample.answer(2, :decline)
      :other_requests_program => {
        sample.set_program(2, ["Shenandoah", "Lift"])
        sample.set_program(25, ["Ave verum", "Lift"])  // so that its tally stays the same
      }
      :unsuggested_makeup_moved => sample.move(13, to: 14)
      :tally_that_is_not_short => sample.set_program(25, ["Ave verum", "Lift"])
    }

    expect becomes_true(15s, () => tab.texts(figures) != shown)
    expect sample.secretary.send(Server.desk.answer(seen, :decline, "")) fails e
      and e.code == "changed_elsewhere"
    tab.click("Excuse")
    expect tab.has_text(css("body"), "has changed since")
    tab.click("Excuse")
    expect sample.anns_record().singer.excused == sample.ids([16])
  })
}

test "a new secretary is told where to start, and who is waiting" with scenarios, test_tabs {
  play(() => {
    _ = (joined("zoe"), invited("Ann"))
    tab = signed_in("secretary").open_tab("/")
    expect tab.count(css(".step")) == 4
    expect tab.texts(css(".done .grow")) == ["Invite the singers and the conductor"]
    expect tab.is_visible("1 person is waiting to be let in.")
  })
}

test "the desk lists who is short, and what can be released" with scenarios, test_tabs {
  play(() => {
    sample = SampleChoir()
    sample.ann_asks([9])
    sample.answer(9, :excuse(Remedy { makeups: sample.ids([13]) }))
    tab = sample.secretary.open_tab("/")
    expect tab.texts(css("#short strong, #short small")) == ["Ann", "“Shenandoah”"]
    expect tab.count(css("#spare, .step")) == 0

    sample.set_program(25, ["Lift", "Cantique", "Shenandoah"])
    expect becomes_true(15s, () => tab.is_visible("Everyone is on track."))
    tab.click("Release Makeup on Sat, Mar 13")
    expect tab.count(css("#spare")) == 0 and tab.is_visible("Everyone is on track.")
  })
}

test "the desk names six of the singers who are short, and links to them all"
    with scenarios, test_tabs {
  play(() => {
    sample = SampleChoir()
    for name in ["Di", "Eve", "Flo", "Gil", "Hal"] { _ = invited(name) }
    sample.set_program(23, [])
    tab = sample.secretary.open_tab("/desk")
    expect tab.texts(css("#short strong")) == ["Ann", "Di", "Eve", "Flo", "Gil", "Hal"]
    expect tab.texts(css("#short small")) == List.filled(6, Text("“Cantique”"))
    expect tab.texts(css("#short ul + a")) == ["See all 7"]
  })
}

test "the address of a request that was taken back leads back to the desk"
    with scenarios, test_tabs {
  play(() => {
    sample = SampleChoir()
    sample.ann_asks([9])
    sample.ann.send(Server.absences.take_back(Seen.of(sample.anns_record().absences[0])))
    tab = open_request(sample, 9)
    expect tab.has_text(css(".empty"), "This request is no longer waiting for an answer.")
    tab.click("Back to the desk")
    expect tab.texts(css("h1")) == ["Absence desk"]
  })
}

test "a singer who has left is off the desk until they come back" with scenarios {
  play(() => {
    sample = SampleChoir()
    sample.ann_asks([9])
    for (has_left, waiting) in [(true, 0), (false, 1)] {
      sample.secretary.send(Server.people.set_disabled(sample.ann_id, has_left))
      expect sample.requests().size == waiting
    }
  })
}

test "a bass sees only his pieces, and may be given a makeup that isn't suggested"
    with scenarios, test_tabs {
  play(() => {
    sample = SampleChoir()
    sample.bo.send(Server.absences.ask(sample.bo_id, sample.picks([2]), [], "Night shift"))
    tab = sample.secretary.open_tab("/desk/{sample.bo_id}/{sample.rehearsal(2).id}")
    expect tab.texts(css(".piece-title")) == ["Ave verum", "Shenandoah"]
    for target in ["Other optional rehearsals", "Makeup on Sat, Mar 13", "Excuse"] {
      tab.click(target)
    }

    expect sample.bo.send(Server.absences.record(sample.bo_id)).singer.makeups == sample.ids([13])
  })
}

test "Enter on a tick box doesn't answer a request, and Enter on Excuse does"
    with scenarios, test_tabs {
  play(() => {
    sample = SampleChoir()
    sample.ann_asks([9])
    since = checkpoint()
    tab = sample.secretary.open_tab("/desk/{sample.ann_id}/{sample.rehearsal(9).id}")
    for box in ["Makeup on Sat, Mar 20", "Sit out Cantique"] {
      tab.press_in(box, "enter")
      wait(20s)
      expect sample.anns_record().absences[0].status is :waiting
    }

    expect since.outgoing_calls("MAIL ann@example.com").is_empty()
    tab.click("Makeup on Sat, Mar 20")
    tab.press_in("Excuse", "enter")
    ann = sample.anns_record().singer
    expect ann.excused == sample.ids([9]) and ann.makeups == sample.ids([20])
    expect ann.sit_outs.is_empty() and sample.anns_gaps().is_empty()
  })
}

// ## A day that the singer has asked to miss

fn open_request(sample: SampleChoir, day: Int) -> BrowserTab {
  sample.secretary.open_tab("/desk/{sample.ann_id}/{sample.rehearsal(day).id}")
}

test "a waiting request rules its day out of the suggestions, until it's declined"
    with scenarios, test_tabs {
  play(() => {
    sample = SampleChoir()
    sample.add_morning(20)
    sample.ann_asks([9, 20])
    tab = open_request(sample, 9)
    expect tab.texts(css(suggested)) == ["13", "Best fit"]
    tab.click("Other optional rehearsals")
    expect tab.texts(css(others)) == ["20", "Asked to be away"]
    expect tab.texts(css(".tally")) == ["3 of 3", "3 of 4", "1 of 2"]

    sample.answer(20, :decline)
    tab.reload()
    expect tab.texts(css(suggested)) == ["13", "20", "Best fit"]
  })
}

test "a request's screen tells of a makeup that day, which stays when it's excused"
    with scenarios, test_tabs {
  play(() => {
    sample = SampleChoir()
    makeup = sample.ids([20])
    sample.add_morning(20)
    sample.ann_asks([9])
    sample.answer(9, :excuse(Remedy { makeups: makeup }))
    sample.ann_asks([20])
    tab = open_request(sample, 20)
    expect tab.count(css(".alert.warning")) == 1
    expect tab.has_text(css(".alert.warning"), "Ann has a makeup that day, 7:00")
    tab.click("Excuse")
    ann = sample.anns_record().singer
    expect ann.excused.size == 2 and ann.makeups == makeup and sample.anns_gaps().is_empty()
  })
}

type Asked = waiting | excused | declined | reopened | taken_back

// The page works out the best fit, and the suggestions for a singer who is asking. With the 16th
// canceled, Ann is short of Cantique, and the 13th is the earlier of the two that cover it.
test "no screen suggests a day that the singer is excused from, or waiting to be"
    with scenarios, test_tabs {
  set_time_limit(2m)
  asked = each(Asked.all)
  play(() => {
    sample = SampleChoir()
    sample.cancel(16)
    sample.add_morning(13)
    sample.ann_asks([13])
    if asked is :excused | :reopened { sample.answer(13, :excuse(Remedy {})) }
    if asked is :declined { sample.answer(13, :decline) }
    seen = Seen.of(sample.anns_record().absences[0])
    if asked is :reopened { sample.secretary.send(Server.desk.reopen(seen)) }
    if asked is :taken_back { sample.ann.send(Server.absences.take_back(seen)) }
    is_free = asked is :declined | :taken_back
    suggested_day = if is_free { "13 at 7:00 PM" } else { "20" }

    own = sample.ann.open_tab("/")
    expect own.texts(css(".alert"))
      == ["To catch up, ask the secretary for a makeup on Sat, Mar {suggested_day}."]
    for target in ["Ask to miss a date", "Miss Tue, Mar 23"] { own.click(target) }
    expect own.texts(css(".card .choice b")) == if is_free { ["13", "20"] } else { ["20"] }

    sample.ann_asks([23])
    for tab in [sample.secretary.open_tab("/singers/{sample.ann_id}"), open_request(sample, 23)] {
      if is_free {
        expect tab.texts(css(suggested))[..3] == ["13", "Best fit", "20"]
        continue
      }

      expect tab.texts(css(suggested)) == ["20", "Best fit"]
      tab.click("Other optional rehearsals")
      expect tab.texts(css(others))
        == ["13", if asked is :excused { "Away that day" } else { "Asked to be away" }]
    }
  })
}

test "a day that was asked for can still be booked, and is marked on its own request too"
    with scenarios, test_tabs {
  play(() => {
    sample = SampleChoir()
    makeup = sample.ids([20])
    sample.add_morning(20)
    sample.ann_asks([9, 20])
    own = open_request(sample, 20)
    own.click("Attach a makeup anyway")
    expect own.texts(css(others)) == ["13", "20", "Asked to be away"]

    tab = open_request(sample, 9)
    for target in ["Other optional rehearsals", "Makeup on Sat, Mar 20 at 7:00 PM", "Excuse"] {
      tab.click(target)
    }

    expect sample.anns_record().singer.makeups == makeup and sample.anns_gaps().is_empty()
  })
}

test "an answer is refused if a mark or a makeup on its day has changed" with scenarios {
  play(() => {
    sample = SampleChoir()
    sample.set_program(13, ["Lift"])
    makeup = sample.rehearsal(20)
    sample.arrange_for_ann(Remedy { makeups: [makeup.id] })
    for day in [13, 20] { sample.add_morning(day) }
    sample.ann_asks([20])
    seen = Seen.of(sample.case(20))
    if each(true, false) {
      sample.ann_asks([13])
    } else {
      sample.secretary.send(Server.rehearsals.set_canceled(Seen.of(makeup), true))
    }

    expect sample.secretary.send(Server.desk.answer(seen, :decline, "")) fails e
      and e.code == "changed_elsewhere"
  })
}

test "a request to miss a makeup doesn't tell of that same makeup" with scenarios {
  play(() => {
    sample = SampleChoir()
    sample.arrange_for_ann(Remedy { makeups: sample.ids([20]) })
    sample.ann_asks([20])
    expect sample.case(20).makeups_that_day.is_empty()
  })
}
