pub fn day(number: Int) -> time.Date { time.Date.from_day_number(20_000 + number) }

// Its concert is on day 30.
pub fn piece_needing(id: Str, needed: Int) -> Piece {
  Piece { id, title: id, composer: "", needed, voices: [:alto], concert: "", concert_date: day(30) }
}

// Its id is the number of its day.
pub fn rehearsal_on(number: Int, program: List<Text>, is_optional: Bool = false) -> Rehearsal {
  midnight = time.time_of_day(Moment.epoch())
  Rehearsal {
    id: "{number}",
    date: day(number),
    starts: midnight,
    ends: midnight.plus(1h),
    place: "",
    is_optional,
    voices: [:alto],
    program,
    is_canceled: false,
    has_begun: false,
  }
}

pub fn alto() -> Singer {
  Singer { id: "ann", name: "Ann", voice: :alto, since: day(1) }
}

fn counts(singer: Singer, rehearsal: Rehearsal) -> Bool {
  singer.count(Season { today: day(0), pieces: [], rehearsals: [rehearsal] }, piece_needing("a", 1))
    == 1
}

test "a rehearsal counts only if it covers the piece and the singer is expected" {
  usual = rehearsal_on(5, ["a"])
  expect counts(alto(), usual)
  expect not counts(alto(), rehearsal_on(5, ["b"]))
  expect not counts(alto(), Rehearsal { ..usual, is_canceled: true })
  expect not counts(alto(), Rehearsal { ..usual, voices: [:bass] })
  expect not counts(alto().missing(["5"]), usual)
}

test "the day of joining and the day of the concert both count" {
  expect counts(alto(), rehearsal_on(each(1, 30), ["a"]))
  expect not counts(alto(), rehearsal_on(each(0, 31), ["a"]))
}

test "a piece that's on a program twice counts once" {
  expect counts(alto(), rehearsal_on(5, ["a", "a"]))
}

test "an optional rehearsal counts only as a makeup that isn't missed in turn" {
  (extra, booked) = (rehearsal_on(5, ["a"], is_optional: true), Singer { ..alto(), makeups: ["5"] })
  expect counts(booked, extra)
  expect not counts(alto(), extra) and not counts(booked.missing(["5"]), extra)
}

test "an absence that's harmless alone costs a piece once another has been granted" {
  piece = piece_needing("a", 2)
  season = Season {
    today: day(0),
    pieces: [piece],
    rehearsals: [1, 2, 3].map(number => rehearsal_on(number, ["a"])),
  }

  expect alto().cost_of_missing(season, ["2"]).is_empty()
  expect alto().missing(["1"]).cost_of_missing(season, ["2"]) == [piece]
  expect Singer { ..alto(), sit_outs: ["a"] }.cost_of_missing(season, ["1", "2"]).is_empty()
}

test "a piece for other voices costs nothing, even at a rehearsal that's for everyone" {
  piece = Piece { ..piece_needing("a", 1), voices: [:bass] }
  season = Season { today: day(0), pieces: [piece], rehearsals: [rehearsal_on(1, ["a"])] }
  expect alto().cost_of_missing(season, ["1"]).is_empty()
}
