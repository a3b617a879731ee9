import calls { Seen }
import test_tabs { BrowserTab, css }
import server/scenarios { becomes_true }
import ../share/makeups { Remedy }
import ./absences { Absence }
import ./desk { Answer }
import ./main { play }
import ./people { invited }
import ./rehearsals
import ./roster
import ./sample_choir { SampleChoir, march }
import ./time_away

// The sample choir, with three more altos. The secretary records each request here.
data Choir { sample: SampleChoir, ids: Map<Text, Text> }

fn Choir.new() -> Choir {
  sample = SampleChoir()
  var ids = Map<Text, Text>()
  ids["Ann"] = sample.ann_id
  ids["Bo"] = sample.bo_id
  for name in ["Di", "Eve", "Flo"] { ids[name] = invited(name).1 }
  Choir { sample, ids }
}

fn Choir.request(self, name: Str, is_wanted: fn(Absence) -> Bool) -> Absence {
  @sample.secretary.send(Server.absences.record(@ids[name])).absences.first_where(is_wanted)
    else panic("there's no such request")
}

fn Choir.ask(self, name: Str, day: Int) -> Absence {
  pick = @sample.rehearsal(day).pick()
  @sample.secretary.send(Server.absences.ask(@ids[name], [pick], [], "Flu"))
  @request(name, it => it.id == pick.id)
}

fn Choir.ask_away(self, name: Str, first: Int, last: Int) -> Absence {
  @sample.secretary.send(Server.time_away.ask(@ids[name], march(first), march(last), [], "Abroad"))
  @request(name, it => it.stretch?.first == march(first))
}

fn Choir.seen(self, request: Absence) -> Seen<desk.Case> {
  Seen.of(@sample.secretary.send(Server.desk.case_for(request.singer_id, request.id)) else never)
}

fn Choir.answer(self, request: Absence, given: Answer = :excuse(Remedy {})) {
  @sample.secretary.send(Server.desk.answer(@seen(request), given, ""))
}

fn Choir.open(self, address: Str) -> BrowserTab { @sample.secretary.open_tab(address) }

// The badges beside that day's turnout on the secretary's schedule.
fn Choir.badges(self, day: Int) -> List<Text> {
  @open("/rehearsals").texts(css(".turnout[href$='{@sample.rehearsal(day).id}'] .badge"))
}

// Each section's number in the list of who's expected, and then its names and their marks.
fn Choir.listed(self, day: Int) -> Text {
  @open("/rehearsals/{@sample.rehearsal(day).id}")
    .texts(css("article:has(li) p, article li > *"))
    .join(", ")
}

// ## The ticket's cases

test "a singer who has asked is counted and marked, and is still expected"
    with scenarios, test_tabs {
  play(() => {
    choir = Choir()
    choir.sample.ann_asks([9])
    anns = choir.request("Ann", _ => true)
    tab = choir.open("/rehearsals")
    expect tab.texts(css("li:nth-child(2) .turnout b")) == ["0", "4", "0", "1"]
    expect choir.badges(9) == ["1 asked"] and choir.badges(16).is_empty()
    expect choir.listed(9) == "4 expected, Ann, Asked, Di, Eve, Flo, 1 expected, Bo"

    choir.sample.ann.send(Server.absences.take_back(Seen.of(anns)))
    expect becomes_true(15s, () => tab.count(css(".turnout .badge")) == 0)
  })
}

test "a section gets thin as its requests are granted" with scenarios, test_tabs {
  play(() => {
    choir = Choir()
    choir.answer(choir.ask("Di", 9))
    for name in ["Ann", "Eve", "Bo"] { _ = choir.ask(name, 9) }
    expect choir.badges(9) == ["1 excused", "3 asked"]
  })
}

test "time away counts at each rehearsal where the singer is expected" with scenarios, test_tabs {
  play(() => {
    choir = Choir()
    choir.answer(choir.ask_away("Di", 15, 24))
    _ = choir.ask_away("Eve", 8, 10)
    _ = choir.ask_away("Ann", 8, 17)
    expect choir.badges(9) == ["2 asked"] and choir.badges(13).is_empty()
    expect choir.badges(16) == ["1 excused", "1 asked"]
  })
}

test "a singer with two requests counts once, and not once she's excused"
    with scenarios, test_tabs {
  play(() => {
    choir = Choir()
    _ = choir.ask("Eve", 9)
    (eves_stretch, anns) = (choir.ask_away("Eve", 8, 10), choir.ask("Ann", 9))
    expect choir.badges(9) == ["2 asked"]

    choir.answer(eves_stretch)
    expect choir.badges(9) == ["1 excused", "1 asked"]
    expect choir.listed(9) == "3 expected, Ann, Asked, Di, Eve, Excused, Flo, 1 expected, Bo"

    choir.answer(anns, :decline)
    expect choir.badges(9) == ["1 excused"]
  })
}

test "asking to miss a makeup counts on the schedule" with scenarios, test_tabs {
  play(() => {
    choir = Choir()
    choir.answer(choir.ask("Ann", 9), :excuse(Remedy { makeups: choir.sample.ids([20]) }))
    _ = choir.ask("Ann", 20)
    expect choir.badges(20) == ["1 asked"]
  })
}

// ## Who is told

test "the conductor isn't told who has asked, or how many have" with scenarios, test_tabs {
  play(() => {
    (choir, (conductor, _)) = (Choir(), invited("Cy", :conductor))
    choir.answer(choir.ask("Di", 9))
    id = choir.sample.rehearsal(9).id
    screens = ["/rehearsals", "/rehearsals/{id}"]
    before = screens.map(it => conductor.open_tab(it).screen())
    expect before[0].contains("1 excused") and before[1].contains("3 expected")

    _ = (choir.ask("Ann", 9), choir.ask_away("Eve", 8, 10))
    expect screens.map(it => conductor.open_tab(it).screen()) == before
    for outsider in [copy conductor, copy choir.sample.bo] {
      expect outsider.send(Server.turnout.asked_counts()) fails e and e.kind is :forbidden
      expect outsider.send(Server.turnout.who_asked(id)) fails e and e.kind is :forbidden
    }
  })
}
