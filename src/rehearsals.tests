import test_tabs { css }
import server/scenarios
import ./account { signed_in }
import ./choir { Settings }
import ./main { play }
import ./sample_choir { SampleChoir, date_of, evening, hour, march }
import ./concerts
import ./pieces

test "a weekly rehearsal is added for every week, or for none if one clashes" with scenarios {
  play(() => {
    secretary = signed_in("secretary")
    secretary.send(Server.rehearsals.add(evening(march(23), []), 3))
    expect secretary.send(Server.rehearsals.add(evening(march(9), [], voices: [:alto]), 3)) fails e
      and e.message == "Some of those voices have another rehearsal at that time on March 23."

    dates = secretary.send(Server.rehearsals.current()).rehearsals.map(it => it.date)
    expect dates == [march(23), march(30), date_of(4, 6)]
  })
}

test "other voices, a later hour and a canceled rehearsal don't clash" with scenarios {
  play(() => {
    sample = SampleChoir()
    sample.cancel(9)
    later = RehearsalDetails { ..evening(march(16), []), starts: hour(21), ends: hour(22) }
    for details in [evening(march(25), [], voices: [:bass]), later, evening(march(9), [])] {
      sample.secretary.send(Server.rehearsals.add(details, 1))
    }

    restoring = Server.rehearsals.set_canceled(Seen.of(sample.rehearsal(9)), false)
    expect sample.secretary.send(restoring) fails e and e.message.contains("another rehearsal")
  })
}

test "a mistake in a rehearsal is explained" with scenarios {
  play(() => {
    secretary = signed_in("secretary")
    for (details, message) in [
      (RehearsalDetails { ..evening(march(9), []), ends: hour(19) }, "It has to end after"),
      (evening(march(1).plus_days(-366) else never, []), "That's over a year ago."),
      (evening(march(9), ["gone"]), "One of those pieces has been deleted."),
      (evening(time.Date.of(9999, 12, 30) else never, []), "That's too far ahead."),
    ] {
      expect secretary.send(Server.rehearsals.add(details, 2)) fails e
        and e.message.contains(message)
    }
  })
}

test "a rehearsal begins by the choir's own clock" with scenarios {
  play(() => {
    secretary = signed_in("secretary")
    secretary.send(Server.rehearsals.add(evening(march(1), []), 1))
    expect not secretary.send(Server.rehearsals.current()).rehearsals[0].has_begun

    // At 09:00 UTC it's 22:00 there.
    settings = secretary.send(Server.choir.settings())
    _ = secretary.send(Server.choir.update(Edit.of(settings, Settings {
      ..settings,
      zone: "Pacific/Auckland",
    })))

    expect secretary.send(Server.rehearsals.current()).rehearsals[0].has_begun
  })
}

test "a deleted piece comes off every program" with scenarios {
  play(() => {
    sample = SampleChoir()
    pieces = copy sample.secretary.send(Server.concerts.list())[0].pieces
    sample.secretary.send(Server.pieces.delete(Seen.of(pieces[1])))
    expect sample.rehearsal(9).program == [pieces[0].id, pieces[2].id]
    expect sample.rehearsal(23).program.is_empty()
  })
}

test "a rehearsal isn't canceled or deleted if it has moved since it was seen" with scenarios {
  play(() => {
    sample = SampleChoir()
    seen = Seen.of(sample.rehearsal(9))
    sample.move(9, to: 10)
    for call in [Server.rehearsals.set_canceled(seen, true), Server.rehearsals.delete(seen)] {
      expect sample.secretary.send(call) fails e and e.code == "changed_elsewhere"
    }
  })
}

// ## Through the page

test "a singer sees each program in order, and no buttons" with scenarios, test_tabs {
  play(() => {
    tab = SampleChoir().ann.open_tab("/rehearsals")
    expect tab.texts(css(".date-tile b")) == ["2", "9", "13", "16", "20", "23", "25", "27"]
    expect tab.texts(css(".program"))[..3]
      == ["Ave verum · Shenandoah · Lift", "Ave verum · Cantique · Shenandoah", "Cantique"]
    expect not tab.is_visible("Add a rehearsal") and not tab.is_visible("Options for Tue, Mar 9")
    tab.click("Past")
    expect tab.texts(css(".program")) == ["Ave verum · Cantique"]
  })
}

test "the secretary adds, edits, cancels and deletes rehearsals" with scenarios, test_tabs {
  play(() => {
    tab = SampleChoir().secretary.open_tab("/rehearsals")
    tab.click("Add a rehearsal")
    expect tab.value("Date") == "2027-04-01" and tab.value("Place") == "Parish hall"
    tab.click("Lift")
    tab.type("For how many weeks running?", "2")
    tab.click("Save")
    for target in ["Options for Thu, Apr 8", "Edit", "Ave verum", "Save"] { tab.click(target) }
    expect tab.texts(css(".program"))[8..] == ["Lift", "Ave verum · Lift"]

    for target in ["Options for Thu, Apr 8", "Cancel it"] { tab.click(target) }
    expect tab.texts(css(".canceled .date-tile b")) == ["8"]
    for target in ["Options for Thu, Apr 1", "Delete", "Delete it"] { tab.click(target) }
    expect tab.texts(css(".date-tile b"))[7..] == ["27", "8"]
  })
}

test "a tick in the grid of programs updates every shortfall" with scenarios, test_tabs {
  play(() => {
    sample = SampleChoir()
    tab = sample.secretary.open_tab("/rehearsals")
    tab.click("Plan the programs")
    expect tab.count(css("td :checked")) == 15 and tab.count(css(".badge.danger")) == 0

    tab.click("Cantique on Tue, Mar 9")
    expect tab.texts(css(".badge.danger")) == ["Cantique: 2 singers short"]
    expect sample.anns_gaps() == ["Cantique 3"]

    // That one is only for the upper voices.
    tab.click("Cantique on Thu, Mar 25")
    expect tab.texts(css(".badge.danger")) == ["Cantique: 1 singer short"]
    expect sample.anns_gaps().is_empty()
  })
}

test "the grid marks a piece that's rehearsed after its concert" with scenarios, test_tabs {
  play(() => {
    sample = SampleChoir()
    sample.secretary.send(
      Server.rehearsals.add(evening(date_of(4, 10), [sample.piece_id("Lift")]), 2)
    )
    tab = sample.secretary.open_tab("/rehearsals/programs")
    expect tab.texts(css("tr:has(.warning) td:first-child")) == ["Sat, Apr 17"]
  })
}
