// These tests break each rule in rules.stet on purpose. The mutations never do, so nothing else
// would notice if a rule were weakened or removed.
import ./sample_choir { hour, march }

fn rehearsal_on(day: Int, is_optional: Bool = false) -> Rehearsal {
  Rehearsal {
    date: march(day),
    starts: hour(19),
    ends: hour(21),
    place: "",
    is_optional,
    voices: [:alto],
    program: [],
    is_canceled: false,
  }
}

fn ask(edit db: State, singer_id: Str, rehearsal_id: Str, status: Status = :waiting) {
  db.absences.put((singer_id, rehearsal_id), Absence {
    status,
    asked_at: Moment.epoch(),
    offers: [],
  })

  db.notes.put((singer_id, rehearsal_id), Private(singer_id, Note { reason: "Flu" }))
}

fn go_away(edit db: State, key: (Text, Text), first: Int, last: Int, status: Status = :waiting) {
  days = Days { first: march(first), last: march(last) }
  db.stretches.put(key, Stretch { days, status, asked_at: Moment.epoch(), offers: [] })
  db.stretch_notes.put(key, Private(key.0, Note { reason: "Abroad" }))
}

fn book(edit db: State, singer_id: Str, rehearsal_id: Str) {
  db.makeups.put((singer_id, rehearsal_id), Arrangement { for_absence: none })
}

fn seat(edit db: State, id: Str, voice: Voice) {
  db.people.put(id, Person { name: "Someone", seat: Seat { voice, since: march(1) } })
}

// Ann has asked to miss the 9th, and is sitting out the only piece. Bo has asked to miss the 2nd.
fn sample_state() -> State {
  var db = State {}
  seat(edit db, "ann", :alto)
  seat(edit db, "bo", :bass)
  db.concerts.put("spring", Concert { title: "Spring", date: march(31) })
  db.pieces.put("ave", Piece {
    concert_id: "spring",
    title: "Ave",
    composer: "",
    needed: 1,
    voices: [:alto],
  })

  for day in [2, 9, 16] { db.rehearsals.put("{day}", rehearsal_on(day)) }
  for day in [1, 13] {
    db.rehearsals.put("{day}", rehearsal_on(day, is_optional: true))
  }

  db.rehearsals.put("20", Rehearsal { ..rehearsal_on(20, is_optional: true), is_canceled: true })
  ask(edit db, "ann", "9")
  ask(edit db, "bo", "2")
  db.sit_outs.put(("ann", "ave"), Arrangement { for_absence: none })
  db
}

fn is_allowed(user_id: Str, make_edit: fn(edit State)) -> Bool {
  is_allowed_from(sample_state(), user_id, make_edit)
}

// Sue is the secretary, and Cy the conductor. The rehearsal on the 2nd is just beginning.
fn is_allowed_from(before: State, user_id: Str, make_edit: fn(edit State)) -> Bool {
  role: Role = match user_id {
    "sue" => :secretary
    "cy" => :conductor
    else => :singer
  }

  var after = copy before, tx = saved_state.fake_tx(user_id, march(2).at(hour(19)), role.rank())
  make_edit(edit after)
  saved_state.run_rules(before, after, edit tx)
  tx.broken_rule is none
}

fn is_only_for_sue(make_edit: fn(edit State)) -> Bool {
  is_allowed("sue", make_edit)
    and not is_allowed("ann", make_edit)
    and not is_allowed("cy", make_edit)
}

test "only the secretary gives out parts" {
  expect is_allowed("di", db => db.people.put("di", Person { name: "Di" }))
  expect is_only_for_sue(db => db.people.put("di", Person { name: "Di" }))
  expect is_only_for_sue(db => seat(edit db, "ann", :tenor))
  expect not is_allowed("di", db => seat(edit db, "di", :tenor))
  former = Person { name: "Di", lost_seat: Seat { voice: :tenor, since: march(1) } }
  expect not is_allowed("di", db => db.people.put("di", former))
}

test "only the secretary takes a part away" {
  expect is_only_for_sue(db => db.people.put("ann", Person { name: "Someone" }))
  expect is_only_for_sue(db => db.people.remove("ann"))
}

test "only the secretary changes the lists" {
  expect is_only_for_sue(db => { db.choir.zone = "Asia/Tokyo" })
  expect is_only_for_sue(db => {
    _ = db.concerts.update("spring", it => { it.date = march(30) })
  })

  expect is_only_for_sue(db => {
    _ = db.pieces.update("ave", it => { it.needed = 2 })
  })

  expect is_only_for_sue(db => db.rehearsals.remove("16"))
}

test "only the secretary answers a request, or arranges a remedy" {
  expect is_only_for_sue(db => ask(edit db, "ann", "9", :excused))
  expect is_only_for_sue(db => ask(edit db, "ann", "9", :declined))
  expect is_only_for_sue(db => book(edit db, "ann", "13"))
  expect is_only_for_sue(db => db.sit_outs.remove(("ann", "ave")))
}

test "a singer changes only their own requests, and only in time" {
  expect is_allowed("ann", db => ask(edit db, "ann", "16"))
  expect is_allowed("ann", db => db.remove_absence(("ann", "9")))
  expect not is_allowed("bo", db => db.remove_absence(("ann", "9")))
  expect is_only_for_sue(db => ask(edit db, "bo", "16"))
  expect is_only_for_sue(db => ask(edit db, "ann", "2"))
}

fn reword(edit db: State, singer_id: Str, rehearsal_id: Str) {
  db.notes.put((singer_id, rehearsal_id), Private(singer_id, Note { reason: "A cold" }))
}

test "a singer rewords only their own reason, and only in time" {
  expect is_allowed("ann", db => reword(edit db, "ann", "9"))
  expect not is_allowed("bo", db => reword(edit db, "ann", "9"))
  expect is_allowed("sue", db => reword(edit db, "bo", "2"))
  expect not is_allowed("bo", db => reword(edit db, "bo", "2"))
}

test "the conductor can't ask to miss a rehearsal" {
  expect not is_allowed("cy", db => ask(edit db, "cy", "16"))
}

test "a makeup is booked only where the singer can still go" {
  for id in ["1", "16", "20"] { expect not is_allowed("sue", db => book(edit db, "ann", id)) }
  expect not is_allowed("sue", db => book(edit db, "bo", "13"))
}

test "a rehearsal that's in someone's plans keeps its date" {
  expect is_allowed("sue", db => db.rehearsals.put("16", rehearsal_on(10)))
  expect not is_allowed("sue", db => db.rehearsals.put("9", rehearsal_on(10)))
}

test "an offer to come isn't carried to another day" {
  var offered = sample_state()
  _ = offered.absences.update(("ann", "9"), it => { it.offers = ["13"] })
  moved = rehearsal_on(14, is_optional: true)
  expect is_allowed("sue", db => db.rehearsals.put("13", moved))
  expect not is_allowed_from(offered, "sue", db => db.rehearsals.put("13", moved))
}

test "nothing refers to what's gone" {
  expect not is_allowed("sue", db => db.concerts.remove("spring"))
  expect not is_allowed("sue", db => db.pieces.remove("ave"))
  expect not is_allowed("sue", db => db.rehearsals.remove("9"))
  expect not is_allowed("sue", db => ask(edit db, "ann", "gone"))
  expect not is_allowed("sue", db => db.sit_outs.put(("ann", "gone"), Arrangement {
    for_absence: none,
  }))
}

test "a reason is its singer's, and goes with its request" {
  expect not is_allowed("sue", db => db.absences.remove(("ann", "9")))
  expect not is_allowed("sue", db => db.notes.put(("ann", "9"), Private("bo", Note {
    reason: "Flu",
  })))
}

test "no voice is called to two rehearsals at once" {
  expect not is_allowed("sue", db => db.rehearsals.put("twin", rehearsal_on(16)))
}

// The rule skips an edit that can't make a clash, so this tries each one that can.
test "a rehearsal can't be edited into a clash" {
  twin = rehearsal_on(16)
  for harmless in [
    rehearsal_on(17),
    Rehearsal { ..twin, starts: hour(21), ends: hour(22) },
    Rehearsal { ..twin, starts: hour(18), ends: hour(19) },
    Rehearsal { ..twin, voices: [:bass] },
    Rehearsal { ..twin, is_canceled: true },
  ] {
    expect is_allowed("sue", db => db.rehearsals.put("twin", harmless))
    var before = sample_state()
    before.rehearsals.put("twin", harmless)
    clashing = Rehearsal {
      ..twin,
      starts: min(harmless.starts, twin.starts),
      ends: max(harmless.ends, twin.ends),
    }

    expect not is_allowed_from(before, "sue", db => db.rehearsals.put("twin", clashing))
  }
}

// ## Time away

const trip: (Text, Text) = ("ann", "trip")

fn with_trip(first: Int, last: Int, status: Status = :excused) -> State {
  var db = sample_state()
  go_away(edit db, trip, first, last, status)
  db
}

test "a singer asks for time away only for themselves, and doesn't answer it" {
  expect is_allowed("ann", db => go_away(edit db, trip, 8, 17))
  expect is_only_for_sue(db => go_away(edit db, ("bo", "trip"), 8, 17))
  expect is_only_for_sue(db => go_away(edit db, trip, 8, 17, :excused))
  var conducting = sample_state()
  seat(edit conducting, "cy", :bass)
  expect not is_allowed_from(conducting, "cy", db => go_away(edit db, ("cy", "trip"), 8, 17))
}

test "a singer asks for, and takes back, only days that are still ahead" {
  (first, is_ahead) = each((1, false), (2, false), (3, true))
  expect is_allowed("ann", db => go_away(edit db, trip, first, 17)) == is_ahead
  expect is_allowed_from(with_trip(first, 17), "ann", db => db.remove_stretch(trip)) == is_ahead
  expect is_allowed_from(with_trip(first, 17), "sue", db => db.remove_stretch(trip))

  // The rehearsal that's beginning isn't for the basses.
  expect is_allowed("bo", db => go_away(edit db, ("bo", "trip"), first, 17)) == (first > 1)
}

test "a singer ends a stretch early only by days that are still ahead" {
  for (last, is_ahead) in [(1, false), (2, true), (16, true)] {
    expect is_allowed_from(with_trip(1, 17), "ann", db => {
      _ = db.stretches.update(trip, it => { it.days.last = march(last) })
    }) == is_ahead
  }
}

test "a singer doesn't lengthen, move or reword a stretch" {
  (first, last) = each((8, 18), (7, 17), (7, 16), (9, 17))
  expect not is_allowed_from(
    with_trip(8, 17),
    "ann",
    db => go_away(edit db, trip, first, last, :excused),
  )
  expect not is_allowed_from(with_trip(8, 17), "ann", db => {
    db.stretch_notes.put(trip, Private("ann", Note { reason: "Flu" }))
  })
}

test "waiting and granted stretches never share a day" {
  status = each(Status.all)
  for (first, last, is_apart) in [(3, 7, true), (3, 8, false), (17, 20, false), (18, 18, true)] {
    expect is_allowed_from(with_trip(8, 17, status), "sue", db => {
      go_away(edit db, ("ann", "other"), first, last)
    }) == (is_apart or status is :declined)
  }
}

test "a stretch can't be reopened or lengthened into another" {
  var before = with_trip(8, 17)
  (last, status) = each((8, Status.declined), (7, Status.waiting))
  go_away(edit before, ("ann", "other"), 3, last, status)
  expect not is_allowed_from(before, "sue", db => go_away(edit db, ("ann", "other"), 3, 8))
}

test "a stretch's reason is its singer's and goes with it, and its offers keep their days" {
  var before = with_trip(8, 9)
  _ = before.stretches.update(trip, it => { it.offers = ["13"] })
  expect not is_allowed_from(before, "sue", db => db.stretches.remove(trip))
  expect not is_allowed_from(before, "sue", db => db.stretch_notes.remove(trip))
  expect not is_allowed_from(before, "sue", db => {
    db.stretch_notes.put(trip, Private("bo", Note { reason: "Flu" }))
  })

  expect not is_allowed_from(
    before,
    "sue",
    db => db.rehearsals.put("13", rehearsal_on(14, is_optional: true)),
  )
}

test "no makeup is booked in granted time away" {
  status = each(Status.all)
  expect is_allowed_from(with_trip(8, 13, status), "sue", db => book(edit db, "ann", "13"))
    == (status is not :excused)
}
