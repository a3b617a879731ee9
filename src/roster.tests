import calls { Seen }
import test_tabs { css }
import server/scenarios { becomes_true }
import ../share/makeups { Remedy }
import ./main { play }
import ./people { invited }
import ./sample_choir { SampleChoir }
import ./absences

// Ann misses the 9th, makes up Cantique on the 13th, and sits out Shenandoah.
fn with_ann_excused() -> SampleChoir {
  sample = SampleChoir()
  sample.ann_asks([9])
  sample.answer(9, :excuse(Remedy {
    makeups: sample.ids([13]),
    sit_outs: [sample.piece_id("Shenandoah")],
  }))

  sample
}

test "the conductor's table follows a change of program" with scenarios, test_tabs {
  play(() => {
    sample = with_ann_excused()
    tab = invited("Cy", :conductor).0.open_tab("/")
    expect tab.texts(css(".tally"))
      == ["3 of 3", "4 of 4", "Sits out", "2 of 2", "4 of 3", "4 of 4", "2 of 2", "–"]
    expect tab.texts(css(".stats dd")) == ["2 of 2", "0", "1"]

    // Only Bo was going to be there, and whoever is short comes first.
    sample.set_program(9, ["Ave verum"])
    expect becomes_true(15s, () => tab.texts(css(".stats dd")) == ["1 of 2", "1", "1"])
    expect tab.texts(css("tbody tr:first-child td"))
      == ["Bo", "Bass", "2", "4 of 3", "3 of 4", "1 of 2", "–"]
    expect tab.texts(css(".tally.danger")) == ["3 of 4", "1 of 2"]
  })
}

test "the conductor sees who is expected and who is excused, but not why"
    with scenarios, test_tabs {
  play(() => {
    sample = with_ann_excused()
    tab = invited("Cy", :conductor).0.open_tab("/rehearsals")
    by_voice = tab.texts(css(".turnout b")).chunks(4).map(it => it.join(""))
    expect by_voice == ["0101", "0001", "0100", "0101", "0000", "0101", "0100", "0000"]
    expect tab.texts(css(".turnout .badge")) == ["1 excused"]

    tab.click(css("li:nth-child(2) .turnout"))
    expect tab.texts(css("article p")) == ["0 expected", "0 expected", "0 expected", "1 expected"]
    expect tab.texts(css("article small, article .badge")) == ["Sits out “Shenandoah”", "Excused"]
    expect not tab.screen().contains("Hospital")

    tab.visit("/singers/{sample.ann_id}")
    expect tab.is_visible("That's between the singer and the secretary.")
    tab.visit("/desk")
    expect tab.is_visible("Only the secretary can do that.")
  })
}

test "a singer's schedule says where they stand, and nothing of others" with scenarios, test_tabs {
  play(() => {
    sample = with_ann_excused()
    sample.ann_asks([23])
    tab = sample.ann.open_tab("/rehearsals")
    expect tab.texts(css(".own")) == ["You're excused", "Your makeup", "You've asked to miss this"]
    expect tab.count(css(".turnout")) == 0
    expect sample.ann.send(Server.roster.singers()) fails e and e.kind is :forbidden
  })
}

test "the conductor sees time away just as if its dates had been excused singly"
    with scenarios, test_tabs {
  play(() => {
    (sample, (conductor, _)) = (SampleChoir(), invited("Cy", :conductor))
    sample.ann_asks([16, 23])
    for day in [16, 23] { sample.answer(day, :excuse(Remedy {})) }
    before = conductor.send(Server.roster.singers())
    sample.ann_asks_away(8, 17)
    expect conductor.send(Server.roster.singers()) == before

    sample.answer(8, :excuse(Remedy {}))
    for day in [9, 16] {
      tab = conductor.open_tab("/rehearsals/{sample.rehearsal(day).id}")
      expect tab.texts(css("article small, article .badge")) == ["Excused"]
    }

    away = conductor.send(Server.roster.singers())
    sample.ann.send(Server.absences.take_back(Seen.of(sample.anns_stretch())))
    sample.ann_asks([9])
    sample.answer(9, :excuse(Remedy {}))
    expect conductor.send(Server.roster.singers()) == away
  })
}
