import calls { Edit }
import tasks
import test_tabs { css }
import server/scenarios { checkpoint, wait }
import ./desk
import ./mailbox { mail_since, mail_to }
import ./main { play }
import ./people { invited, profile_for }
import ./pieces
import ./concerts
import ./rehearsals
import ./sample_choir { SampleChoir, date_of, evening, march }

test "taking a piece off a program leaves a singer short, until a makeup is booked" with scenarios {
  play(() => {
    sample = SampleChoir()
    expect sample.anns_gaps().is_empty()
    sample.set_program(23, [])
    expect sample.anns_gaps() == ["Cantique 3"]
    expect sample.anns_outlook().suggestions.map(it => it.date.day) == [13, 20]
    sample.arrange_for_ann(Remedy { makeups: sample.ids([13]) })
    expect sample.anns_gaps().is_empty()

    // The makeup only counts for as long as it covers the piece, and goes ahead.
    if each(true, false) { sample.set_program(13, ["Ave verum"]) } else { sample.cancel(13) }
    expect sample.anns_gaps() == ["Cantique 3"]
  })
}

test "a makeup has to be optional, still to come, not canceled, and for that voice" with scenarios {
  play(() => {
    sample = SampleChoir()
    sample.cancel(13)
    sample.secretary.send(Server.rehearsals.add(evening(date_of(2, 1), [], is_optional: true), 1))
    past = copy sample.season().rehearsals[0].id
    for id in sample.ids([9, 13, 27]) + [past] {
      expect sample.arrange_for_ann(Remedy { makeups: [id] }) fails e
        and e.message.ends_with("isn't open to Ann as a makeup.")
    }
  })
}

test "a makeup that wasn't suggested isn't booked if it has moved since it was seen"
    with scenarios {
  play(() => {
    sample = SampleChoir()
    sample.cancel(25)
    (seen, makeup) = (sample.anns_outlook(), Remedy { makeups: sample.ids([13]) })
    expect seen.suggestions.is_empty()
    sample.move(13, to: 14)
    expect sample.secretary.send(Server.remedies.arrange(Seen.of(seen), makeup)) fails e
      and e.code == "changed_elsewhere"
  })
}

test "a sit-out that looked spare isn't released once it's needed again" with scenarios {
  play(() => {
    sample = SampleChoir()
    sample.arrange_for_ann(Remedy { sit_outs: [sample.piece_id("Cantique")] })
    spare = copy sample.anns_record().arrangements[0]
    expect spare.is_spare

    sample.set_program(23, [])
    expect sample.anns_gaps().is_empty()
    expect sample.secretary.send(Server.remedies.release(Seen.of(spare))) fails e
      and e.code == "changed_elsewhere"

    releasing = Server.remedies.release(Seen.of(sample.anns_record().arrangements[0]))
    expect sample.ann.send(releasing) fails e and e.kind is :forbidden
    sample.secretary.send(releasing)
    expect sample.anns_gaps() == ["Cantique 3"]
  })
}

test "of two remedies that are each spare because of the other, only one is released"
    with scenarios {
  play(() => {
    sample = SampleChoir()
    sample.cancel(23)
    sample.arrange_for_ann(
      each(
        Remedy { makeups: sample.ids([13, 20]) },
        Remedy { makeups: sample.ids([13]), sit_outs: [sample.piece_id("Cantique")] },
      )
    )

    spare = sample.secretary.send(Server.desk.spare())
    expect spare.size == 2
    secretaries = [copy sample.secretary, invited("Di", :secretary).0]
    released = simulate(only: [], () => {
      tasks.map_index(
        2,
        i => secretaries[i].post_call(Server.remedies.release(Seen.of(spare[i]))).status() == 200,
      )
    })

    expect released[0] != released[1]
    expect sample.anns_gaps().is_empty() and sample.secretary.send(Server.desk.spare()).is_empty()
  })
}

test "releasing a makeup keeps the absence, if its rehearsal has become a regular one"
    with scenarios {
  play(() => {
    sample = SampleChoir()
    sample.arrange_for_ann(Remedy { makeups: sample.ids([13]) })
    sample.change(13, it => { it.is_optional = false })
    sample.ann_asks([13])
    sample.answer(13, :excuse(Remedy {}))
    sample.secretary.send(Server.remedies.release(Seen.of(sample.anns_record().arrangements[0])))
    expect sample.anns_record().singer.excused == sample.ids([13])
  })
}

test "a makeup at a rehearsal that's now regular isn't needed, and she's still expected there"
    with scenarios, test_tabs {
  play(() => {
    sample = SampleChoir()
    sample.ann_asks([9])
    _ = mail_to("ann", () => sample.answer(9, :excuse(Remedy { makeups: sample.ids([20]) })))
    sample.change(20, it => { it.is_optional = false })
    expect sample.anns_gaps().is_empty()
    tab = sample.secretary.open_tab("/desk")
    expect tab.texts(css("#spare strong")) == ["Makeup on Sat, Mar 20"]
    expect mail_to("ann", () => tab.click("Release Makeup on Sat, Mar 20"))
      == "You no longer have a makeup on March 20, but you're still expected there."
    expect sample.anns_record().arrangements.is_empty() and sample.anns_gaps().is_empty()
  })
}

test "a makeup that has taken place is never called spare" with scenarios {
  set_time_limit(2m)
  play(() => {
    sample = SampleChoir()
    sample.secretary.send(Server.rehearsals.add(evening(march(1), [], is_optional: true), 1))
    sample.arrange_for_ann(Remedy { makeups: sample.ids([1]) })
    expect sample.anns_record().arrangements[0].is_spare
    wait(10h)
    expect not sample.anns_record().arrangements[0].is_spare
  })
}

test "a piece that someone is sitting out can be deleted" with scenarios {
  play(() => {
    sample = SampleChoir()
    sample.arrange_for_ann(Remedy { sit_outs: [sample.piece_id("Ave verum")] })
    piece = copy sample.secretary.send(Server.concerts.list())[0].pieces[0]
    sample.secretary.send(Server.pieces.delete(Seen.of(piece)))
    expect sample.anns_record().arrangements.is_empty()
  })
}

test "missing a makeup opens the gap again, and releasing it keeps the absence" with scenarios {
  play(() => {
    sample = SampleChoir()
    sample.ann_asks([23])
    sample.answer(23, :excuse(Remedy { makeups: sample.ids([13]) }))
    sample.ann_asks([13])
    expect sample.case(13).outlook.suggestions.map(it => it.date.day) == [20]
    sample.answer(13, :excuse(Remedy {}))
    expect sample.anns_gaps() == ["Cantique 3"]

    sample.secretary.send(Server.remedies.release(Seen.of(sample.anns_record().arrangements[0])))
    expect sample.anns_record().absences.map(it => copy it.id) == sample.ids([13, 23])
  })
}

test "releasing a makeup deletes a request to miss it that wasn't granted" with scenarios {
  play(() => {
    sample = SampleChoir()
    sample.arrange_for_ann(Remedy { makeups: sample.ids([13]) })
    sample.ann_asks([13])
    if each(true, false) { sample.answer(13, :decline) }
    sample.secretary.send(Server.remedies.release(Seen.of(sample.anns_record().arrangements[0])))
    expect sample.anns_record().absences.is_empty()
  })
}

test "the secretary repairs a gap from the singer's page, and undoes it" with scenarios, test_tabs {
  play(() => {
    sample = SampleChoir()
    sample.cancel(9)
    tab = sample.secretary.open_tab("/singers/{sample.ann_id}")
    tab.click("Arrange it")
    expect tab.is_visible("Choose a makeup, or a piece to sit out.")
    expect tab.is_visible("Still short of “Cantique” and “Shenandoah”.")
    tab.click("Makeup on Sat, Mar 20")
    expect tab.is_visible("That repairs everything.")
    tab.click("Arrange it")
    expect tab.texts(css(".tally")) == ["3 of 3", "4 of 4", "2 of 2", "2 of 2"]

    tab.click("Release Makeup on Sat, Mar 20")
    tab.click("Release it")
    expect tab.texts(css(".tally")) == ["3 of 3", "3 of 4", "1 of 2", "2 of 2"]
  })
}

test "a makeup that's booked by itself says so, and isn't needed once it's canceled"
    with scenarios, test_tabs {
  play(() => {
    sample = SampleChoir()
    sample.ann_asks([9])
    sample.answer(9, :excuse(Remedy {}))
    sample.arrange_for_ann(Remedy { makeups: sample.ids([20]) })
    tab = sample.secretary.open_tab("/singers/{sample.ann_id}")
    listed = css("#arrangements strong, #arrangements small")
    expect tab.texts(listed) == ["Makeup on Sat, Mar 20", "To repair a shortfall"]

    sample.cancel(20)
    tab.reload()
    expect tab.texts(listed)
      == ["Canceled makeup on Sat, Mar 20", "To repair a shortfall · not needed to stay on track"]
    expect tab.texts(css(".piece-title, .tally"))[2..6]
      == ["Cantique", "3 of 4", "Shenandoah", "1 of 2"]
  })
}

test "releasing a makeup that's needed asks first, and Cancel keeps it" with scenarios, test_tabs {
  play(() => {
    sample = SampleChoir()
    sample.ann_asks([9])
    sample.answer(9, :excuse(Remedy { makeups: sample.ids([20]) }))
    tab = sample.secretary.open_tab("/singers/{sample.ann_id}")
    tab.click("Release Makeup on Sat, Mar 20")
    expect tab.is_visible("Release “Makeup on Sat, Mar 20”?")
    expect tab.is_visible("The singer may be short without it.")
    tab.click("Cancel")
    expect not tab.is_visible("Release it")
    expect sample.anns_record().singer.makeups == sample.ids([20])
  })
}

test "a singer is told what would help her catch up, and the secretary what's beyond repair"
    with scenarios, test_tabs {
  play(() => {
    sample = SampleChoir()
    for day in [9, 16] { sample.cancel(day) }
    expect sample.ann.open_tab("/").texts(css(".alert"))
      == ["To catch up, ask the secretary for a makeup on Sat, Mar 13 and Sat, Mar 20."]

    // The only optional rehearsal of Ave verum is for the lower voices.
    tab = sample.secretary.open_tab("/singers/{sample.ann_id}")
    expect tab.is_visible("There aren't enough optional rehearsals to fully make up “Ave verum”.")
    tab.visit("/singers/{sample.bo_id}")
    expect not tab.screen().contains("aren't enough") and tab.count(css(".choice .badge")) == 3
  })
}

test "a makeup that a singer can't come to isn't suggested again once it's released"
    with scenarios, test_tabs {
  play(() => {
    sample = SampleChoir()
    sample.ann_asks([23])
    sample.answer(23, :excuse(Remedy { makeups: sample.ids([13]) }))
    sample.ann_asks([13])
    sample.answer(13, :excuse(Remedy {}))
    sample.secretary.open_tab("/").click("Release Excused from makeup on Sat, Mar 13")
    expect sample.ann.open_tab("/").texts(css(".alert"))
      == ["To catch up, ask the secretary for a makeup on Sat, Mar 20."]
  })
}

test "a singer isn't told of a makeup that's now for other voices" with scenarios, test_tabs {
  play(() => {
    sample = SampleChoir()
    sample.arrange_for_ann(Remedy { makeups: sample.ids([13]) })
    sample.change(13, it => { it.voices = [:bass] })
    expect sample.ann.open_tab("/").texts(css("#arrangements strong"))
      == ["Makeup for other voices on Sat, Mar 13"]
  })
}

type Upset = canceled | for_other_voices | her_voice_changed | excused | made_regular | new_place

test "a makeup is listed with no remark just while the singer is expected there"
    with scenarios, test_tabs {
  set_time_limit(2m)
  upset = each(Upset.all)
  play(() => {
    sample = SampleChoir()
    sample.change(13, it => { it.voices = [:alto] })
    sample.arrange_for_ann(Remedy { makeups: sample.ids([13]) })
    match upset {
      :canceled => sample.cancel(13)
      :for_other_voices => sample.change(13, it => { it.voices = [:bass] })
      :her_voice_changed => {
        change = Edit.of(profile_for("Ann"), profile_for("Ann", voice: :soprano))
        _ = sample.secretary.send(Server.people.update(sample.ann_id, change))
      }
      :excused => {
        sample.ann_asks([13])
        sample.answer(13, :excuse(Remedy {}))
      }
      :made_regular => sample.change(13, it => { it.is_optional = false })
      :new_place => sample.change(13, it => { it.place = "Crypt" })
    }

    listed = sample.ann.open_tab("/").texts(css("#arrangements strong"))
    is_expected = sample.anns_record().singer.is_expected(sample.rehearsal(13))
    expect listed.size == 1 and (listed[0] == "Makeup on Sat, Mar 13") == is_expected
  })
}

// It finds the boxes by itself, so it covers any that are added. One is ticked, so that either form
// would be accepted if it were sent.
test "Enter sends nothing from any tick box of a remedy" with scenarios, test_tabs {
  set_time_limit(2m)
  (is_request, key) = (each(true, false), each("enter", "shift+enter"))
  play(() => {
    sample = SampleChoir()
    sample.set_program(13, ["Lift"])
    sample.cancel(23)
    sample.ann_asks([9])
    tab = sample.secretary.open_tab(
      if is_request {
        "/desk/{sample.ann_id}/{sample.rehearsal(9).id}"
      } else {
        "/singers/{sample.ann_id}"
      }
    )

    tab.press_in("Other optional rehearsals", "enter")
    tab.click("Sit out Cantique")
    before = sample.anns_record()
    var pressed = Set<Text>()
    tab.focus("Makeup on Sat, Mar 20")
    for _ in 0..6 {
      if tab.count(css("[type=checkbox]:focus")) == 1 {
        pressed.add(tab.name_of(css(":focus")))
        tab.press(key)
        expect sample.anns_record() == before
      }

      tab.press("tab")
    }

    expect pressed.size == tab.count(css("[type=checkbox]"))
  })
}

// Each may change whether Ann needs her makeup on the 20th, or to sit out "Lift".
type Turn =
  | regular
  | canceled
  | for_basses
  | no_program
  | excused
  | away
  | other_makeup
  | tenor
  | more_lift

fn take_turn(sample: SampleChoir, turn: Turn) {
  match turn {
    :regular => sample.change(20, it => { it.is_optional = false })
    :canceled => sample.cancel(20)
    :for_basses => sample.change(20, it => { it.voices = [:bass] })
    :no_program => sample.set_program(20, [])
    :excused | :away => if sample.anns_record().singer.is_expected(sample.rehearsal(20)) {
      if turn is :away { sample.ann_asks_away(20, 21) } else { sample.ann_asks([20]) }
      sample.answer(20, :excuse(Remedy {}))
    }
    :other_makeup => sample.arrange_for_ann(Remedy { makeups: sample.ids([13]) })
    :tenor => sample.set_voice(sample.ann_id, :tenor)
    :more_lift => sample.set_program(16, ["Ave verum", "Cantique", "Lift"])
  }
}

fn expect_releases_as_shown(turns: [Turn]) {
  sample = SampleChoir()
  for day in [23, 25] { sample.cancel(day) }
  (makeup, lift) = (sample.rehearsal(20).id, sample.piece_id("Lift"))
  sample.arrange_for_ann(Remedy { makeups: [makeup], sit_outs: [lift] })
  for turn in Set.of(turns) { take_turn(sample, turn) }
  wait(20s)
  since = checkpoint()
  subjects: List<Subject> = [:makeup(makeup), :sit_out(lift)]
  for subject in subjects {
    is_listed = sample.secretary.send(Server.desk.spare()).any(it => it.subject == subject)
    gaps = sample.anns_gaps()
    sample.release_anns(subject)
    expect is_listed == (sample.anns_gaps() == gaps)
    wait(20s)
  }

  is_expected = sample.anns_record().singer.is_expected(sample.rehearsal(20))
  expect mail_since(since, "ann")[0].ends_with(", but you're still expected there.") == is_expected
}

type Turns = List<Turn> where it.size <= 4

test "an arrangement is listed as not needed just if releasing it costs nothing" (turns: Turns)
    with scenarios {
  set_time_limit(5m)
  play(() => expect_releases_as_shown(turns))
}

test "just what's free to release is listed after each kind of change, at any kind of rehearsal"
    with scenarios {
  set_time_limit(2m)
  (turn, is_regular) = (each(Turn.all), each(false, true))
  play(() => expect_releases_as_shown(if is_regular { [turn, :regular] } else { [turn] }))
}
