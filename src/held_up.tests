// An email can be held up for days. This changes the choir under a batch of them, and compares what
// arrives with sentences that are worked out here, from what the screens are then sent.
import calls { Edit, Seen }
import server/scenarios { checkpoint, set_peer, wait }
import ../share/makeups { Remedy }
import ../share/season { Rehearsal }
import ./absences
import ./concerts { ConcertDetails }
import ./main { play }
import ./news { held_up }
import ./people { invited }
import ./pieces { PieceDetails }
import ./rehearsals
import ./roster
import ./sample_choir { SampleChoir, date_of, hour, march, morning }
import ./time_away

// What the batch says of each.
table Day  | number: Int {
  excused  | 9
  released | 13
  declined | 16
  booked   | 20
}

type Twist =
  | cancel(Day)
  | for_basses(Day)
  | earlier(Day)
  | second_rehearsal(Day)
  | flip_optional(Day)
  | away(Day)
  | delete_released
  | move_released
  | rename_pieces
  | encore
  | tenor
  | conductor

fn send_batch(sample: SampleChoir) {
  (shenandoah, lift) = (sample.piece_id("Shenandoah"), sample.piece_id("Lift"))
  sample.ann_asks([9, 16])
  sample.answer(9, :excuse(Remedy { makeups: sample.ids([13, 20]), sit_outs: [shenandoah, lift] }))
  sample.answer(16, :decline)
  sample.release_anns(:makeup(sample.rehearsal(13).id))
  sample.release_anns(:sit_out(lift))
}

// `ids` has each Day's rehearsal. This is none once it has been deleted.
fn Day.rehearsal(self, sample: SampleChoir, ids: [Text]) -> Rehearsal? {
  sample.season().rehearsal(ids[Int(self)])
}

// A twist that an earlier one has ruled out is refused or skipped.
fn twist(sample: SampleChoir, ids: [Text], what: Twist) {
  secretary = sample.secretary
  match what {
    :cancel(day) => if day.rehearsal(sample, ids) is some(it) {
      secretary.send(Server.rehearsals.set_canceled(Seen.of(it), true))
    }
    :for_basses(day) => if day.rehearsal(sample, ids) is some(found) {
      sample.change_rehearsal(found, it => { it.voices = [:bass] })
    }
    :earlier(day) => if day.rehearsal(sample, ids) is some(found) {
      sample.change_rehearsal(found, it => { it.starts = hour(18) })
    }
    :flip_optional(day) => if day.rehearsal(sample, ids) is some(found) {
      sample.change_rehearsal(found, it => { it.is_optional = not it.is_optional })
    }
    :move_released => if Day.released.rehearsal(sample, ids) is some(found) {
      sample.change_rehearsal(found, it => { it.date = march(14) })
    }
    :delete_released => if Day.released.rehearsal(sample, ids) is some(it) {
      secretary.send(Server.rehearsals.delete(Seen.of(it)))
    }
    :second_rehearsal(day) => _ = secretary.post_call(Server.rehearsals.add(morning(day.number), 1))
    :away(day) => {
      asking =
        Server.time_away.ask(sample.ann_id, march(day.number), march(day.number), [], "Abroad")
      if secretary.post_call(asking).status() == 200 {
        sample.answer(day.number, :excuse(Remedy {}))
      }
    }
    :rename_pieces => for it in secretary.send(Server.concerts.list())[0].pieces {
      renamed = PieceDetails { ..copy it.details, title: "{it.details.title}!" }
      _ = secretary.send(Server.pieces.update(it.id, Edit.of(it.details, renamed)))
    }
    :encore => {
      encore = secretary.send(Server.concerts.add(ConcertDetails {
        title: "Encore",
        date: date_of(4, 17),
      }))

      for it in secretary.send(Server.concerts.list())[0].pieces {
        _ = secretary.send(Server.pieces.add(encore, it.details))
      }
    }
    :tenor => sample.set_voice(sample.ann_id, :tenor)
    :conductor => sample.edit_person(sample.ann_id, it => { it.role = :conductor })
  }
}

// The batch's lines as they'd be written now, without those that no longer hold. Then what the
// twists themselves may truly have said.
fn true_lines(sample: SampleChoir, ids: [Text], twists: [Twist]) -> (List<Text>, List<Text>) {
  season = sample.season()
  ann = sample.secretary.send(Server.roster.roll()).first_where(it => it.name == "Ann") else never
  var standing = List<Text>(), others = List<Text>()
  for day in Day.all {
    (id, date) = (ids[Int(day)], march(day.number))
    there = season.rehearsals.first_where(it => it.id == id and it.date == date)
    is_shared = season.rehearsals.any(it => it.id != id and it.date == date)
    starts = there?.starts.hour else 19
    name: Text = if is_shared { "March {day.number} at {starts}:00" } else { "March {day.number}" }
    match (day, there is some(it) and ann.is_expected(it)) {
      (:excused, _) => standing.push("You're excused on {name}.")
      (:released, false) => standing.push("You no longer have a makeup on {name}.")
      (:released, true) =>
        standing.push("You no longer have a makeup on {name}, but you're still expected there.")
      (:declined, false) => {}
      (:declined, true) => standing.push("You're still expected on {name}.")
      (:booked, false) => others.push("Your makeup on {name} is off.")
      (:booked, true) => {
        standing.push("You have a makeup on {name}.")
        others.push("Your makeup on March 20 is from {starts}:00 to 21:00, at Parish hall.")
      }
    }

    if twists.has(:away(day)) {
      others.push("Your time away from March {day.number} is granted.")
      others.push("You're excused through March {day.number}.")
    }
  }

  standing.push("You'll sit out “{season.pieces[2].title}”.")
  if ann.has_part and ann.voice is :alto {
    standing.push("You're singing “{season.pieces[3].title}” again.")
  }

  (standing, others)
}

fn expect_the_truth(twists: [Twist]) {
  sample = SampleChoir()
  ids = sample.ids(Day.all.map(it => it.number))
  told = held_up("ann", () => {
    send_batch(sample)
    for it in twists { twist(sample, ids, it) }
  })

  (standing, others) = true_lines(sample, ids, twists)
  lines = told.flat_map(it => it.lines().map(line => Text(line)))
  expect lines.filter(it => not others.has(it)).sorted() == standing.sorted()
}

type Twists = List<Twist> where it.size <= 6

test "a held-up email has each line that's still true, as it would be written now" (twists: Twists)
    with scenarios {
  set_time_limit(5m)
  play(() => expect_the_truth(twists))
}

test "that holds for each twist, on every day at once" with scenarios {
  set_time_limit(2m)
  twists: List<Twist> = each(
    Day.all.map(it => Twist.cancel(it)),
    Day.all.map(it => Twist.for_basses(it)),
    Day.all.map(it => Twist.flip_optional(it)),
    Day.all.map(it => Twist.away(it)),
    Day.all.flat_map(it => [Twist.earlier(it), Twist.second_rehearsal(it)]),
    [:second_rehearsal(:released), :delete_released, :rename_pieces],
    [:flip_optional(:released), :move_released, :encore],
    [:tenor],
    [:conductor],
  )

  play(() => expect_the_truth(twists))
}

test "a secretary hears only of the requests that are still waiting" with scenarios {
  play(() => {
    sample = SampleChoir()
    told = held_up("secretary", () => {
      sample.ann_asks([2, 9, 16])
      sample.ann_asks([23])
      for (first, last) in [(24, 25), (26, 27)] { sample.ann_asks_away(first, last) }
      sample.ann.send(Server.absences.take_back(Seen.of(sample.anns_stretch())))
      for day in [9, 23] { sample.answer(day, :decline) }
    })

    expect told.sorted() == ["A singer asks for time away.", "A singer asks to miss 2 rehearsals."]
  })
}

test "someone who is no longer a secretary isn't told that a request is waiting" with scenarios {
  play(() => {
    (sample, (_, id)) = (SampleChoir(), invited("Di", :secretary))
    told = held_up("di", () => {
      sample.ann_asks([9])
      sample.edit_person(id, it => { it.role = :conductor })
    })

    expect told.is_empty()
  })
}

test "a held-up email doesn't keep her from a rehearsal that has replaced the one it's about"
    with scenarios {
  play(() => {
    sample = SampleChoir()
    sample.ann_asks([9])
    told = held_up("ann", () => {
      sample.answer(9, :excuse(Remedy { makeups: sample.ids([20]) }))
      first = sample.rehearsal(20).id
      for day in [9, 20] {
        sample.cancel(day)
        sample.secretary.send(Server.rehearsals.add(sample.rehearsal(day).details(), 1))
      }

      sample.release_anns(:makeup(first))
      second = sample.season().rehearsals.first_where(it => it.date == march(20) and it.id != first)
        else never
      sample.arrange_for_ann(Remedy { makeups: [second.id] })
    })

    expect told == ["You have a makeup on March 20 at 19:00."]
  })
}

test "new hours for a makeup aren't sent once it's released, even if she's still expected"
    with scenarios {
  play(() => {
    sample = SampleChoir()
    sample.arrange_for_ann(Remedy { makeups: sample.ids([20]) })
    told = held_up("ann", () => {
      sample.change(20, it => { (it.starts, it.is_optional) = (hour(18), false) })
      sample.release_anns(:makeup(sample.rehearsal(20).id))
    })

    expect told == ["You no longer have a makeup on March 20, but you're still expected there."]
  })
}

test "the subject goes by the lines that are left" with scenarios {
  play(() => {
    (sample, since, is_taken_back) = (SampleChoir(), checkpoint(), each(false, true))
    sample.ann_asks([9])
    _ = held_up("ann", () => {
      sample.answer(9, :excuse(Remedy { makeups: sample.ids([20]) }))
      if is_taken_back {
        sample.ann.send(Server.absences.take_back(Seen.of(sample.anns_record().absences[0])))
      }
    })

    expect since.outgoing_calls("MAIL ann@example.com").map(it => it.header("Subject"))
      == [if is_taken_back { "Your season has changed" } else { "Your request has an answer" }]
  })
}

test "nothing is said about singing a piece once its concert is over" with scenarios {
  play(() => {
    sample = SampleChoir()
    told = held_up("ann", () => {
      send_batch(sample)
      spring = copy sample.secretary.send(Server.concerts.list())[0].concert
      over = ConcertDetails { ..copy spring.details, date: date_of(2, 28) }
      _ = sample.secretary.send(Server.concerts.update(spring.id, Edit.of(spring.details, over)))
    })

    expect told.size == 3 and not told.join("").contains("“")
  })
}
