import ./readiness { alto, day, piece_needing, rehearsal_on }

// Each piece needs one rehearsal, and each word lists the pieces at an optional one.
fn season_of(programs: Str) -> Season {
  var rehearsals = List<Rehearsal>()
  for word in programs.words() {
    program = List.filled_by(word.size, i => "{Char(word[i])}")
    rehearsals.push(rehearsal_on(rehearsals.size + 1, program, is_optional: true))
  }

  Season { today: day(0), pieces: ["a", "b", "c", "d"].map(id => piece_needing(id, 1)), rehearsals }
}

fn fit(programs: Str) -> List<Text> {
  season = season_of(programs)
  best_fit(season, alto(), suggestions(season, alto(), [], season.pieces), season.pieces)
}

test "one rehearsal that repairs two pieces is better than two" { expect fit("a b ab") == ["3"] }
test "of two that are as good, the earlier is chosen" { expect fit("a a") == ["1"] }
test "a choice that later ones make unnecessary is dropped" { expect fit("ab ac bd") == ["2", "3"] }
test "nothing is chosen if nothing helps" { expect fit(each("", "z")).is_empty() }

test "nothing is suggested on a day when the singer is away" {
  var season = season_of("a a")
  season.rehearsals.push(Rehearsal { ..rehearsal_on(1, ["a"]), id: "morning" })
  expect suggestions(season, alto().missing(["morning"]), [], season.pieces).map(it => copy it.id)
    == ["2"]
}

type Few = Int where 1 <= it <= 4

data Drawn {
  covered: [Bool; 3],
  is_optional: Bool,
  has_begun: Bool,
  is_missed: Bool,
  is_asked: Bool,
}

test "the best fit repairs all that can be repaired, with nothing to spare" (
  needs: [Few; 3],
  drawn: [Drawn; 12],
) {
  var season = Season { today: day(0), pieces: [], rehearsals: [] }, singer = alto()
  var asked = List<Date>()
  for i, needed in needs { season.pieces.push(piece_needing("{i}", needed)) }
  for i, it in drawn {
    program = [0, 1, 2].filter(piece => it.covered[piece]).map(piece => "{piece}")
    season.rehearsals.push(Rehearsal {
      ..rehearsal_on(i + 1, program, it.is_optional),
      has_begun: it.has_begun,
    })

    if it.is_missed and not it.is_optional { singer.excused.push("{i + 1}") }
    if it.is_asked { asked.push(day(i + 1)) }
  }

  // This is what's left if they go to every optional rehearsal that's still to come, on a free day.
  attended = drawn.filter(it => if it.is_optional {
    not (it.has_begun or it.is_asked)
  } else {
    not it.is_missed
  })

  beyond_repair =
    [0, 1, 2].sum(piece => max(0, needs[piece] - attended.count(it => it.covered[piece])))

  short = singer.short_pieces(season)
  chosen = best_fit(season, singer, suggestions(season, singer, asked, short), short)
  expect gap_left(season, singer, short, chosen) == beyond_repair
  for id in chosen {
    expect gap_left(season, singer, short, chosen.filter(other => other != id)) > beyond_repair
  }
}
