import calls { Seen }
import tasks
import test_tabs { BrowserTab, css }
import server/scenarios { becomes_true }
import ../share/makeups { Remedy }
import ./absences { Absence }
import ./cases { Case }
import ./desk { Answer }
import ./main { play }
import ./people { invited }
import ./sample_choir { SampleChoir, march }
import ./time_away

// The sample choir, with three more altos. The secretary records each request here.
data Choir { sample: SampleChoir, ids: Map<Text, Text> }

fn Choir.new() -> Choir {
  sample = SampleChoir()
  var ids = Map<Text, Text>()
  ids["Ann"] = sample.ann_id
  ids["Bo"] = sample.bo_id
  for name in ["Di", "Eve", "Flo"] { ids[name] = invited(name).1 }
  Choir { sample, ids }
}

fn Choir.request(self, name: Str, is_wanted: fn(Absence) -> Bool) -> Absence {
  @sample.secretary.send(Server.absences.record(@ids[name])).absences.first_where(is_wanted)
    else panic("there's no such request")
}

fn Choir.ask(self, name: Str, day: Int) -> Absence {
  pick = @sample.rehearsal(day).pick()
  @sample.secretary.send(Server.absences.ask(@ids[name], [pick], [], "Flu"))
  @request(name, it => it.id == pick.id)
}

fn Choir.ask_away(self, name: Str, first: Int, last: Int) -> Absence {
  @sample.secretary.send(Server.time_away.ask(@ids[name], march(first), march(last), [], "Abroad"))
  @request(name, it => it.stretch?.first == march(first))
}

fn Choir.seen(self, request: Absence) -> Seen<Case> {
  Seen.of(@sample.secretary.send(Server.desk.case_for(request.singer_id, request.id)) else never)
}

fn Choir.answer(self, request: Absence, given: Answer = :excuse(Remedy {})) {
  @sample.secretary.send(Server.desk.answer(@seen(request), given, ""))
}

fn Choir.open(self, address: Str) -> BrowserTab { @sample.secretary.open_tab(address) }

// The badges beside that day's turnout on the secretary's schedule.
fn Choir.badges(self, day: Int) -> List<Text> {
  @open("/rehearsals").texts(css(".turnout[href$='{@sample.rehearsal(day).id}'] .badge"))
}

// Each section's number in the list of who's expected, and then its names and their marks.
fn Choir.listed(self, day: Int) -> Text {
  @open("/rehearsals/{@sample.rehearsal(day).id}")
    .texts(css("article:has(li) p, article li > *"))
    .join(", ")
}

fn Choir.screen(self, request: Absence) -> BrowserTab {
  @open("/desk/{request.singer_id}/{request.id}")
}

// Each line for a section, and after it any mark.
const lines = ".headcount > *"

fn Choir.lines(self, request: Absence) -> List<Text> { @screen(request).texts(css(lines)) }

// ## Who has asked

test "a singer who has asked is counted and marked, and is still expected"
    with scenarios, test_tabs {
  play(() => {
    choir = Choir()
    choir.sample.ann_asks([9])
    anns = choir.request("Ann", _ => true)
    expect choir.lines(anns) == ["Altos: 3 of 4 left"]
    tab = choir.open("/rehearsals")
    expect tab.texts(css("li:nth-child(2) .turnout b")) == ["0", "4", "0", "1"]
    expect choir.badges(9) == ["1 asked"] and choir.badges(16).is_empty()
    expect choir.listed(9) == "4 expected, Ann, Asked, Di, Eve, Flo, 1 expected, Bo"

    choir.sample.ann.send(Server.absences.take_back(Seen.of(anns)))
    expect becomes_true(15s, () => tab.count(css(".turnout .badge")) == 0)
  })
}

test "time away counts at each rehearsal where the singer is expected" with scenarios, test_tabs {
  play(() => {
    choir = Choir()
    choir.answer(choir.ask_away("Di", 15, 24))
    _ = choir.ask_away("Eve", 8, 10)
    tab = choir.screen(choir.ask_away("Ann", 8, 17))
    expect tab.texts(css("#missed b, {lines}"))
      == ["9", "Altos: 3 of 4 left, 1 more asked", "16", "Altos: 2 of 4 left"]
    expect choir.badges(9) == ["2 asked"] and choir.badges(13).is_empty()
    expect choir.badges(16) == ["1 excused", "1 asked"]
  })
}

test "a singer with two requests counts once, and not once she's excused"
    with scenarios, test_tabs {
  play(() => {
    choir = Choir()
    eves = choir.ask("Eve", 9)
    (eves_stretch, anns) = (choir.ask_away("Eve", 8, 10), choir.ask("Ann", 9))
    expect choir.badges(9) == ["2 asked"]
    for request in [copy eves, copy eves_stretch, copy anns] {
      expect choir.lines(request) == ["Altos: 3 of 4 left, 1 more asked"]
    }

    choir.answer(eves_stretch)
    expect choir.badges(9) == ["1 excused", "1 asked"]
    expect choir.listed(9) == "3 expected, Ann, Asked, Di, Eve, Excused, Flo, 1 expected, Bo"
    expect choir.lines(anns) == ["Altos: 2 of 4 left"]

    choir.answer(anns, :decline)
    expect choir.badges(9) == ["1 excused"]
  })
}

test "asking to miss a makeup counts on the schedule, but gets no line" with scenarios, test_tabs {
  play(() => {
    choir = Choir()
    choir.answer(choir.ask("Ann", 9), :excuse(Remedy { makeups: choir.sample.ids([20]) }))
    tab = choir.screen(choir.ask("Ann", 20))
    expect tab.is_visible("If you excuse it") and tab.count(css(lines)) == 0
    expect choir.badges(20) == ["1 asked"]
    expect choir.screen(choir.ask_away("Ann", 16, 23)).texts(css("#missed b, {lines}"))
      == ["16", "Altos: 3 of 4 left", "20", "23", "Altos: 3 of 4 left"]
  })
}

// ## A request's line for its section

test "a section gets thin as its requests are granted" with scenarios, test_tabs {
  play(() => {
    choir = Choir()
    choir.answer(choir.ask("Di", 9))
    (anns, eves, bos) = (choir.ask("Ann", 9), choir.ask("Eve", 9), choir.ask("Bo", 9))
    expect choir.badges(9) == ["1 excused", "3 asked"]
    expect choir.lines(anns) == ["Altos: 2 of 4 left, 1 more asked"]
    expect choir.lines(bos) == ["Basses: 0 of 1 left", "Thin"]

    choir.answer(eves)
    tab = choir.screen(anns)
    expect tab.texts(css(lines)) == ["Altos: 1 of 4 left", "Thin"]
    tab.click("Excuse")
    expect choir.sample.anns_record().singer.excused == choir.sample.ids([9])
  })
}

test "a section goes by the voices at that rehearsal" with scenarios, test_tabs {
  play(() => {
    choir = Choir()
    choir.sample.set_voice(choir.ids["Flo"], :soprano)
    february = choir.sample.season().rehearsals[0].pick()
    choir.sample.secretary.send(Server.absences.ask(choir.ids["Ann"], [february], [], "Flu"))
    expect choir.lines(choir.request("Ann", _ => true)) == ["Altos: 3 of 4 left"]
    expect choir.lines(choir.ask("Ann", 9)) == ["Altos: 2 of 3 left"]

    // So does the voice of the singer who asks, even within one request.
    choir.sample.secretary.send(
      Server.time_away.ask(choir.ids["Flo"], february.date, march(2), [], "Abroad")
    )
    expect choir.lines(choir.request("Flo", _ => true))
      == ["Altos: 3 of 4 left, 1 more asked", "Sopranos: 0 of 1 left", "Thin"]
  })
}

test "a section leaves out whoever has left or hasn't yet joined" with scenarios, test_tabs {
  play(() => {
    choir = Choir()
    _ = (choir.ask("Di", 9), choir.ask("Eve", 9), choir.ask("Eve", 16))
    choir.sample.secretary.send(Server.people.set_disabled(choir.ids["Di"], true))
    choir.sample.edit_person(choir.ids["Eve"], it => { it.since = march(10) })
    choir.answer(choir.ask("Flo", 16))
    expect choir.lines(choir.ask_away("Ann", 9, 16))
      == ["Altos: 1 of 2 left", "Altos: 1 of 3 left, 1 more asked", "Thin"]
    expect choir.badges(9) == ["1 asked"]
    expect choir.listed(9) == "2 expected, Ann, Asked, Flo, 1 expected, Bo"
  })
}

// ## Answering on a line that may have changed

type Change = another_asks | one_is_excused | one_is_declined | one_changes_voice | one_joins

test "an answer is refused once if its line for the section has changed" with scenarios, test_tabs {
  set_time_limit(2m)
  change = each(Change.all)
  play(() => {
    choir = Choir()
    (eves, anns) = (choir.ask("Eve", 9), choir.ask("Ann", 9))
    (tab, seen) = (choir.screen(anns), choir.seen(anns))
    match change {
      :another_asks => _ = choir.ask_away("Di", 8, 10)
      :one_is_excused => choir.answer(eves)
      :one_is_declined => choir.answer(eves, :decline)
      :one_changes_voice => choir.sample.set_voice(choir.ids["Flo"], :soprano)
      :one_joins => _ = invited("Gia")
    }

    expect becomes_true(15s, () => tab.texts(css(lines)) != ["Altos: 3 of 4 left, 1 more asked"])
    expect choir.sample.secretary.send(Server.desk.answer(seen, :decline, "")) fails e
      and e.code == "changed_elsewhere"
    tab.click("Excuse")
    expect tab.has_text(css("body"), "has changed since")
    tab.click("Excuse")
    expect choir.sample.anns_record().singer.excused == choir.sample.ids([9])
  })
}

test "an answer is accepted after changes that leave its line for the section as it was"
    with scenarios {
  play(() => {
    choir = Choir()
    (eves, anns) = (choir.ask("Eve", 9), choir.ask("Ann", 9))
    seen = choir.seen(anns)
    choir.answer(choir.ask("Bo", 9))
    choir.answer(choir.ask("Di", 16))
    choir.answer(eves, :decline)
    _ = choir.ask("Flo", 9)
    choir.sample.secretary.send(Server.desk.answer(seen, :excuse(Remedy {}), ""))
    expect choir.sample.anns_record().singer.excused == choir.sample.ids([9])
  })
}

// Each would leave exactly half, but together they'd leave the altos thin with no warning.
test "of two altos who are excused at once, just one is" with scenarios {
  set_time_limit(2m)
  play(() => {
    choir = Choir()
    choir.answer(choir.ask("Di", 9))
    requests = [choir.ask("Ann", 9), choir.ask("Eve", 9)]
    answers = requests.map(it => Server.desk.answer(choir.seen(it), :excuse(Remedy {}), ""))
    secretaries = [copy choir.sample.secretary, invited("Gia", :secretary).0]
    heard = simulate(only: [], () => {
      tasks.map_index(2, i => secretaries[i].post_call(answers[i]).status() == 200)
    })

    expect heard[0] != heard[1]
    expect choir.sample.requests().size == 1
  })
}

// ## Who is told

test "the conductor isn't told who has asked, or how many have" with scenarios, test_tabs {
  play(() => {
    (choir, (conductor, _)) = (Choir(), invited("Cy", :conductor))
    choir.answer(choir.ask("Di", 9))
    id = choir.sample.rehearsal(9).id
    screens = ["/rehearsals", "/rehearsals/{id}"]
    before = screens.map(it => conductor.open_tab(it).screen())
    expect before[0].contains("1 excused") and before[1].contains("3 expected")

    _ = (choir.ask("Ann", 9), choir.ask_away("Eve", 8, 10))
    expect screens.map(it => conductor.open_tab(it).screen()) == before
    for outsider in [copy conductor, copy choir.sample.bo] {
      expect outsider.send(Server.turnout.asked_counts()) fails e and e.kind is :forbidden
      expect outsider.send(Server.turnout.who_asked(id)) fails e and e.kind is :forbidden
    }
  })
}
