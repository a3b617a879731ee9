import ./sample_choir { hour, march }

// It's March 1. Ann has sung for years, and her one piece needs two rehearsals by March 2.
fn long_season() -> State {
  var db = State {}
  db.people.put("ann", state.Person {
    name: "Ann",
    seat: state.Seat { voice: :alto, since: ago(999) },
  })

  db.concerts.put("spring", state.Concert { title: "Spring", date: march(2) })
  db.pieces.put("mass", state.Piece {
    concert_id: "spring",
    title: "Mass",
    composer: "",
    needed: 2,
    voices: [:alto],
  })

  // Each id is the rehearsal's age in days.
  for (age, covers_mass) in [(7, true), (365, false), (366, false), (800, true)] {
    db.rehearsals.put("{age}", state.Rehearsal {
      date: ago(age),
      starts: hour(19),
      ends: hour(21),
      place: "",
      is_optional: false,
      voices: [:alto],
      program: if covers_mass { ["mass"] } else { [] },
      is_canceled: false,
    })
  }

  db
}

fn ago(days: Int) -> time.Date { march(1).plus_days(-days) else panic("no such day") }
fn season_on(db: State, day: Int) -> Season { season(db, march(day).at(hour(23))) }

fn listed_on(day: Int) -> List<Text> {
  season_on(long_season(), day).rehearsals.map(it => copy it.id)
}

test "a rehearsal is listed for a year, or until the day after its piece's concert" {
  expect listed_on(1) == ["800", "365", "7"]
  expect listed_on(2) == ["800", "7"]
  expect listed_on(3) == ["7"]
}

test "a rehearsal that's over a year old still counts, and so does an absence from it" {
  var db = long_season()
  (status, count) = each((Status.waiting, 2), (Status.declined, 2), (Status.excused, 1))
  db.absences.put(("ann", "800"), state.Absence { status, asked_at: Moment.epoch(), offers: [] })
  (ann, current) = (singer(db, "ann") else never, season_on(db, 1))
  expect ann.count(current, current.pieces[0]) == count
}
