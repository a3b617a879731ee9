import calls { Edit }
import test_tabs { css }
import server/scenarios { kill, start, wait }
import ../share/makeups { Remedy }
import ../share/season { RehearsalDetails }
import ./main { play }
import ./rehearsals
import ./sample_choir { SampleChoir, march }

test "each date becomes a request that costs nothing yet, and outlasts a restart" with scenarios {
  play(() => {
    sample = SampleChoir()
    sample.ann_asks([16, 9])
    kill()
    start([])
    record = sample.anns_record()
    expect record.absences.map(it => copy it.id) == sample.ids([9, 16])
    expect record.absences.all(it => it.status is :waiting and it.reason == "Hospital visit")
    expect record.singer.excused.is_empty()
  })
}

test "if one date can't be asked for, none is saved" with scenarios {
  play(() => {
    sample = SampleChoir()
    sample.ann_asks([9])
    sample.cancel(23)
    expect sample.ann_asks([16, 9]) fails e
      and e.message == "Ann has already asked to miss March 9."
    for day in [13, 23, 27] {
      expect sample.ann_asks([16, day]) fails e and e.message.starts_with("Ann isn't expected")
    }

    expect sample.anns_record().absences.size == 1
  })
}

test "a singer can't read, make or take back another's request" with scenarios {
  play(() => {
    sample = SampleChoir()
    sample.ann_asks([9])
    asking = Server.absences.ask(sample.ann_id, sample.picks([16]), [], "A joke")
    taking_back = Server.absences.take_back(Seen.of(sample.anns_record().absences[0]))
    expect sample.bo.send(Server.absences.record(sample.ann_id)) fails e and e.kind is :forbidden
    expect sample.bo.send(asking) fails e and e.kind is :forbidden
    expect sample.bo.send(taking_back) fails e and e.kind is :forbidden
    sample.ann.send(taking_back)
    expect sample.anns_record().absences.is_empty()
  })
}

test "once a rehearsal has begun, only the secretary adds or removes an absence" with scenarios {
  set_time_limit(2m)
  play(() => {
    sample = SampleChoir()
    wait(33h + 58m)
    sample.ann_asks([2])
    wait(2m)

    taking_back = Server.absences.take_back(Seen.of(sample.anns_record().absences[0]))
    asking = Server.absences.ask(sample.bo_id, sample.picks([2]), [], "Flat tire")
    expect sample.ann.send(taking_back) fails e and e.message.contains("has already begun")
    expect sample.bo.send(asking) fails e and e.message.contains("has already begun")
    sample.secretary.send(taking_back)
    sample.secretary.send(asking)
  })
}

test "a rehearsal that someone has asked to miss isn't moved or deleted" with scenarios {
  play(() => {
    sample = SampleChoir()
    sample.ann_asks([9])
    ninth = sample.rehearsal(9)
    move = Edit.of(ninth.details(), RehearsalDetails { ..ninth.details(), date: march(10) })
    expect sample.secretary.send(Server.rehearsals.update(ninth.id, move)) fails e
      and e.message.contains("Cancel it")
    expect sample.secretary.send(Server.rehearsals.delete(Seen.of(ninth))) fails e
      and e.message.contains("Cancel it")
  })
}

// ## Through the page

test "a singer's season has a count and a stave for each piece of theirs"
    with scenarios, test_tabs {
  play(() => {
    sample = SampleChoir()
    sample.ann_asks([2, 9])
    sample.answer(2, :excuse(Remedy { sit_outs: [sample.piece_id("Lift")] }))
    sample.answer(9, :excuse(Remedy { makeups: sample.ids([13]) }))

    tab = sample.ann.open_tab("/")
    expect tab.texts(css(".tally")) == ["2 of 3", "4 of 4", "0 of 2", "1 of 2"]
    expect tab.texts(css(".verdict .badge")) == ["1 short", "On track", "2 short", "Sitting out"]
    expect tab.texts(css("dt + dd")) == ["Sat, Mar 13", "1 of 3", "Sat, Apr 10"]
    expect tab.is_visible("Short of “Ave verum” and “Shenandoah”")
    expect tab.texts(css(".standings li:nth-child(2) .beat"))
      == ["Feb 23", "Mar 9", "13", "16", "23"]
    notes = [
      css(".beat .sung"), css(".beat .coming"), css(".beat .makeup"), css(".beat .away"),
      css(".beat .wanted"),
    ]
    expect notes.map(it => tab.count(it)) == [2, 4, 1, 6, 3]

    expect sample.bo.open_tab("/").texts(css(".tally")) == ["4 of 3", "4 of 4", "2 of 2"]
  })
}

test "a singer sees what the dates would cost before asking" with scenarios, test_tabs {
  play(() => {
    sample = SampleChoir()
    tab = sample.ann.open_tab("/")
    tab.click("Ask to miss a date")
    expect tab.texts(css(".date-tile b")) == ["2", "9", "16", "23", "25"]
    tab.type("Reason", "A wedding")
    tab.click("Send the request")
    expect tab.is_visible("Choose at least one date.")

    tab.click("Miss Tue, Mar 9")
    expect tab.texts(css(".alert")) == ["“Cantique” and “Shenandoah” would fall short."]
    tab.click("Miss Tue, Mar 16")
    expect tab.texts(css(".tally")) == ["2 of 3", "2 of 4", "1 of 2"]
    expect tab.texts(css(".card .program"))
      == ["Covers “Cantique”", "Covers “Cantique” and “Shenandoah”"]

    tab.click("Can come on Sat, Mar 20")
    tab.set_network(each(:ok, :lost_reply(1)))
    tab.click("Send the request")
    wait(20s)
    expect tab.is_visible("Your season")
    expect sample.anns_record().absences.map(it => copy it.id) == sample.ids([9, 16])
    expect sample.case(9).absence.offers == sample.ids([20])
  })
}

test "a singer is told if no optional rehearsal would make up a date" with scenarios, test_tabs {
  play(() => {
    sample = SampleChoir()
    tab = sample.ann.open_tab("/singers/{sample.ann_id}/ask")
    tab.click("Miss Thu, Mar 25")
    expect tab.texts(css(".alert, .card legend"))
      == ["“Lift” would fall short.", "No optional rehearsal would make it up."]
  })
}

test "a reason can have 500 characters, however many bytes, and no more" with scenarios, test_tabs {
  play(() => {
    sample = SampleChoir()
    tab = sample.ann.open_tab("/singers/{sample.ann_id}/ask")
    tab.click("Miss Tue, Mar 9")
    tab.type("Reason", "é".repeat(501))
    tab.click("Send the request")
    expect tab.is_visible("Give a reason, in up to 500 characters.")
    expect sample.anns_record().absences.is_empty()

    tab.type("Reason", "é".repeat(500))
    tab.click("Send the request")
    expect sample.secretary.open_tab("/desk").texts(css(".excerpt")) == ["é".repeat(500)]
  })
}

test "Enter on a date's or an offer's tick box sends nothing" with scenarios, test_tabs {
  play(() => {
    sample = SampleChoir()
    tab = sample.ann.open_tab("/singers/{sample.ann_id}/ask")
    tab.click("Miss Tue, Mar 9")
    tab.type("Reason", "A wedding")
    for box in ["Miss Tue, Mar 9", "Miss Tue, Mar 16", "Can come on Sat, Mar 20"] {
      for keys in ["enter", "shift+enter"] { tab.press_in(box, keys) }
    }

    wait(20s)
    expect sample.anns_record().absences.is_empty()
    tab.press_in("Send the request", "enter")
    expect sample.anns_record().absences.size == 1
  })
}

test "a singer is warned of what two waiting requests would cost together"
    with scenarios, test_tabs {
  play(() => {
    sample = SampleChoir()
    sample.ann_asks([2])
    tab = sample.ann.open_tab("/singers/{sample.ann_id}/ask")
    expect not tab.is_visible("Miss Tue, Mar 2")
    tab.click("Miss Tue, Mar 16")
    expect tab.texts(css(".alert")) == [
      "“Cantique” would fall short.",
      "If the other waiting requests are granted too, “Ave verum” would fall short.",
    ]
  })
}

test "a singer sees each answer, and takes an absence back" with scenarios, test_tabs {
  play(() => {
    sample = SampleChoir()
    sample.ann_asks([2, 9, 16, 25])
    sample.answer(9, :excuse(Remedy { makeups: sample.ids([20]) }))
    sample.answer(16, :decline)
    sample.cancel(25)
    tab = sample.ann.open_tab("/")
    expect tab.texts(css("#absences .badge"))
      == ["Waiting", "Excused", "Declined", "No longer expected"]
    expect tab.texts(css("#arrangements strong, #arrangements small"))
      == ["Makeup on Sat, Mar 20", "For missing Tue, Mar 9"]
    expect not tab.is_visible("Release")
      and not tab.is_visible("Reopen")
      and not tab.is_visible("Arrange it")

    tab.click("Take back Tue, Mar 9")
    tab.click("Take it back")
    expect tab.texts(css(".tally")) == ["4 of 3", "5 of 4", "3 of 2", "1 of 2"]
    office = sample.secretary.open_tab("/singers/{sample.ann_id}")
    expect office.has_text(css("#arrangements"), "not needed to stay on track")
    expect not tab.has_text(css("#arrangements"), "not needed")
  })
}

test "the secretary records a no-show, and excuses it" with scenarios, test_tabs {
  play(() => {
    sample = SampleChoir()
    tab = sample.secretary.open_tab("/")
    tab.type("Record an absence for", "an")
    for target in ["Ann", "Past rehearsals", "Miss Tue, Feb 23"] { tab.click(target) }
    tab.type("Reason", "Didn't come")
    tab.click("Send the request")
    expect tab.texts(css(".request .badge")) == ["Date has passed", "Cantique: 3 of 4"]
    tab.click(css(".request"))
    tab.click("Excuse")
    expect sample.anns_gaps() == ["Cantique 3"]
    expect not sample.ann.open_tab("/").is_visible("Take back")
  })
}

// ## When a rehearsal is moved

test "a singer isn't said to be free on the day that a makeup was moved to"
    with scenarios, test_tabs {
  play(() => {
    sample = SampleChoir()
    tab = sample.ann.open_tab("/singers/{sample.ann_id}/ask")
    for target in ["Miss Tue, Mar 9", "Can come on Sat, Mar 13"] { tab.click(target) }
    tab.type("Reason", "A wedding")
    tab.click("Send the request")
    sample.move(13, to: 14)
    office = sample.secretary.open_tab("/desk/{sample.ann_id}/{sample.rehearsal(9).id}")
    expect office.texts(css(".choice .badge")) == ["Best fit"]
  })
}

test "ticking a date doesn't ask for the day that it's then moved to" with scenarios, test_tabs {
  play(() => {
    sample = SampleChoir()
    tab = sample.ann.open_tab("/singers/{sample.ann_id}/ask")
    tab.click("Miss Tue, Mar 9")
    tab.type("Reason", "A wedding")
    sample.move(9, to: 10)
    wait(20s)
    tab.click("Send the request")
    expect sample.anns_record().absences.is_empty()
    expect tab.is_visible("Choose at least one date.") and tab.value("Reason") == "A wedding"
  })
}

type Timing = while_typing | on_its_way | once_saved

// Ann ticks the 9th and the 16th to miss, and the 13th and the 20th as days that she can come.
test "whenever a rehearsal is moved, a request names only days that the singer ticked"
    with scenarios, test_tabs {
  set_time_limit(2m)
  (day, timing) = (each(9, 13), each(Timing.all))
  play(() => {
    sample = SampleChoir()
    tab = sample.ann.open_tab("/singers/{sample.ann_id}/ask")
    for target in [
      "Miss Tue, Mar 9",
      "Miss Tue, Mar 16",
      "Can come on Sat, Mar 13",
      "Can come on Sat, Mar 20",
    ] {
      tab.click(target)
    }

    tab.type("Reason", "Abroad")
    if timing is :while_typing {
      sample.move(day, to: day + 1)
      wait(20s)
    }

    if timing is :on_its_way { tab.set_network(:late_request(5s)) }
    tab.click("Send the request")
    if timing is :on_its_way or (timing is :once_saved and day == 13) {
      sample.move(day, to: day + 1)
    }

    wait(20s)

    season = sample.season()
    saved = sample.anns_record().absences
    missed = saved.map(it => season.rehearsal(it.id)?.date.day else never)
    offered = saved.flat_map(it => it.offers.map(id => season.rehearsal(id)?.date.day else never))
    match (day, timing) {
      (13, _) => expect missed == [9, 16] and offered == [20, 20]
      (_, :while_typing) => expect missed == [16] and offered == [13, 20]
      (_, :on_its_way) => expect saved.is_empty() and tab.has_text(css("form"), "has been moved")
      (_, :once_saved) => expect missed == [9, 16] and offered == [13, 20, 13, 20]
    }
  })
}
