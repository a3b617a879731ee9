// The desk of a large choir, in which everyone has asked to miss everything.
import test_tabs { css }
import server/scenarios { TestClient, wait }
import ../share/readiness { Singer }
import ../share/season { Pick }
import ../share/values { Voice }
import ./absences
import ./account { signed_in }
import ./concerts { ConcertDetails }
import ./desk
import ./main { play }
import ./people { profile_for }
import ./pieces { PieceDetails }
import ./rehearsals
import ./roster
import ./sample_choir { date_of, evening, march }

// `regular` has the regular rehearsals, which are on Tuesdays from March 2.
data Crowd { secretary: TestClient, singers: List<Singer>, regular: List<Pick> }

// There are 30 pieces, and each week has a regular and an optional rehearsal of seven.
fn Crowd.new(size: Int, weeks: Int) -> Crowd {
  secretary = signed_in("secretary")
  concert = ConcertDetails { title: "Carols", date: date_of(12, 24) }
  concert_id = secretary.send(Server.concerts.add(concert))
  var carols = List<Text>()
  for number in 1..=30 {
    carol = PieceDetails { title: "Carol {number}", composer: "", needed: 10 }
    carols.push(secretary.send(Server.pieces.add(concert_id, carol)))
  }

  for week in 0..weeks {
    program = List.filled_by(7, i => copy carols[(7 * week + i) % 30])
    for (day, is_optional) in [(2, false), (6, true)] {
      date = march(day).plus_days(7 * week) else never
      secretary.send(Server.rehearsals.add(evening(date, program, is_optional), 1))
    }
  }

  for number in 0..size {
    profile = profile_for("Singer {number.zero_pad(3)}", voice: Voice.all[number % 4])
    secretary.send(Server.people.invite("singer{number}@example.com", profile))
  }

  season = secretary.send(Server.rehearsals.current())
  regular = season.rehearsals.filter(it => not it.is_optional).map(it => it.pick())
  singers = secretary.send(Server.roster.singers()).sorted_by(it => copy it.name)
  Crowd { secretary, singers, regular }
}

fn Crowd.asks_for_all(self, singer: Singer) {
  @secretary.send(Server.absences.ask(singer.id, @regular, [], "Abroad"))
}

test "the first and the last of 4,800 requests can be reached and answered"
    with scenarios, test_tabs {
  set_time_limit(5m)
  play(() => {
    crowd = Crowd(120, weeks: 40)
    for singer in crowd.singers { crowd.asks_for_all(singer) }
    tab = crowd.secretary.open_tab("/desk")
    expect tab.texts(css("h1")) == ["Absence desk"]
    tab.click(css(".request:first-child"))
    expect tab.texts(css("h1")) == ["Singer 000 asks to miss Tue, Mar 2"]
    tab.click("Excuse")
    expect tab.texts(css(".request strong"))[0] == "Singer 001"

    tab.click(css("section nav button", text: "96"))
    tab.click(css(".request:last-child"))
    expect tab.texts(css("h1")) == ["Singer 119 asks to miss Tue, Nov 30"]
    tab.click("Decline")
    expect tab.texts(css(".request strong")).last() == "Singer 118"
  })
}

// All that the server sends to open a screen, whichever queries it calls.
fn Crowd.bytes_for(self, address: Str) -> Int {
  tab = @secretary.open_tab(address, browser: "new {scenarios.now()}")
  size = tab.received_text().size
  tab.close()
  size
}

test "what a screen loads doesn't grow with other singers' requests" with scenarios, test_tabs {
  set_time_limit(5m)
  play(() => {
    crowd = Crowd(120, weeks: 40)
    first = copy crowd.singers[0]
    crowd.asks_for_all(first)
    screens = [
      "/desk/{first.id}/{crowd.regular[0].id}",
      "/singers/{first.id}",
      "/singers/{first.id}/ask",
    ]
    alone = screens.map(it => crowd.bytes_for(it))

    // The desk has to show some of them, so it may grow until it has a screenful.
    crowd.asks_for_all(crowd.singers[1])
    screenful = crowd.bytes_for("/desk")

    // The request's line counts the other sopranos who have asked. That's one more digit, in the
    // end.
    for (from, to, asked) in [(2, 3, 0), (3, 120, 29)] {
      for singer in crowd.singers[from..to] { crowd.asks_for_all(singer) }
      case = crowd.secretary.send(Server.desk.case_for(first.id, crowd.regular[0].id)) else never
      expect case.headcounts.map(it => Int(it.asked)) == [asked]
      more_digits = ["{asked}".size - 1, 0, 0]
      for i, it in screens { expect crowd.bytes_for(it) <= alone[i] + more_digits[i] }
      expect crowd.bytes_for("/desk") < screenful + screenful / 10
    }
  })
}

test "the pages have each request once, by its rehearsal and then by when it was made"
    with scenarios {
  set_time_limit(2m)
  play(() => {
    crowd = Crowd(17, weeks: 6)
    askers = crowd.singers.reversed()
    for singer in askers {
      crowd.asks_for_all(singer)
      wait(1s)
    }

    pages = [1, 2, 3].map(number => crowd.secretary.send(Server.desk.page(number)))
    expect pages.map(it => (it.number, it.page_count, it.requests.size))
      == [(1, 3, 50), (2, 3, 50), (3, 3, 2)]
    expect pages.flat_map(page => page.requests.map(it => (copy it.absence.id, copy it.name)))
      == crowd.regular.flat_map(missed => askers.map(it => (copy missed.id, copy it.name)))
    for (wanted, index) in [(Int.min_value(), 0), (0, 0), (4, 2), (Int.max_value(), 2)] {
      expect crowd.secretary.send(Server.desk.page(wanted)) == pages[index]
    }
  })
}

test "answering the only request on the last page leads to the page before"
    with scenarios, test_tabs {
  set_time_limit(2m)
  play(() => {
    crowd = Crowd(17, weeks: 3)
    for singer in crowd.singers { crowd.asks_for_all(singer) }
    tab = crowd.secretary.open_tab("/desk?page=2")
    for target in [css(".request"), css("button", text: "Excuse")] { tab.click(target) }
    expect tab.count(css(".request")) == 50 and tab.count(css("section nav")) == 0
  })
}
