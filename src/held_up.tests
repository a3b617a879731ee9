// An email can be held up for days, and each of its lines still has to be true when it's sent.
import calls { Edit, Seen }
import server/scenarios { checkpoint, last_as_reply, set_peer, wait }
import ../share/makeups { Remedy }
import ../share/season { Rehearsal }
import ./absences
import ./concerts { ConcertDetails }
import ./desk
import ./mailbox { held_up, mail_since, subjects_since }
import ./main { play }
import ./news { Flip, flip, the_truth, with_makeup }
import ./people { invited }
import ./pieces { PieceDetails }
import ./rehearsals
import ./remedies
import ./roster
import ./sample_choir { SampleChoir, date_of, hour, march, morning }
import ./time_away

// ## A batch of every kind of line
// This changes the choir under a batch of emails, and compares what arrives with sentences that are
// worked out here, from what the screens are then sent.

// What the batch says of each.
table Day  | number: Int {
  excused  | 9
  released | 13
  declined | 16
  booked   | 20
}

type Twist =
  | cancel(Day)
  | for_basses(Day)
  | earlier(Day)
  | second_rehearsal(Day)
  | flip_optional(Day)
  | away(Day)
  | delete_released
  | move_released
  | rename_pieces
  | encore
  | tenor
  | conductor

fn send_batch(sample: SampleChoir) {
  (shenandoah, lift) = (sample.piece_id("Shenandoah"), sample.piece_id("Lift"))
  sample.ann_asks([9, 16])
  sample.answer(9, :excuse(Remedy { makeups: sample.ids([13, 20]), sit_outs: [shenandoah, lift] }))
  sample.answer(16, :decline)
  sample.release_anns(:makeup(sample.rehearsal(13).id))
  sample.release_anns(:sit_out(lift))
}

// `ids` has each Day's rehearsal. This is none once it has been deleted.
fn Day.rehearsal(self, sample: SampleChoir, ids: [Text]) -> Rehearsal? {
  sample.season().rehearsal(ids[Int(self)])
}

// A twist that an earlier one has ruled out is refused or skipped.
fn twist(sample: SampleChoir, ids: [Text], what: Twist) {
  secretary = sample.secretary
  match what {
    :cancel(day) => if day.rehearsal(sample, ids) is some(it) {
      secretary.send(Server.rehearsals.set_canceled(Seen.of(it), true))
    }
    :for_basses(day) => if day.rehearsal(sample, ids) is some(found) {
      sample.change_rehearsal(found, it => { it.voices = [:bass] })
    }
    :earlier(day) => if day.rehearsal(sample, ids) is some(found) {
      sample.change_rehearsal(found, it => { it.starts = hour(18) })
    }
    :flip_optional(day) => if day.rehearsal(sample, ids) is some(found) {
      sample.change_rehearsal(found, it => { it.is_optional = not it.is_optional })
    }
    :move_released => if Day.released.rehearsal(sample, ids) is some(found) {
      sample.change_rehearsal(found, it => { it.date = march(14) })
    }
    :delete_released => if Day.released.rehearsal(sample, ids) is some(it) {
      secretary.send(Server.rehearsals.delete(Seen.of(it)))
    }
    :second_rehearsal(day) => _ = secretary.post_call(Server.rehearsals.add(morning(day.number), 1))
    :away(day) => {
      asking =
        Server.time_away.ask(sample.ann_id, march(day.number), march(day.number), [], "Abroad")
      if secretary.post_call(asking).status() == 200 {
        sample.answer(day.number, :excuse(Remedy {}))
      }
    }
    :rename_pieces => for it in secretary.send(Server.concerts.list())[0].pieces {
      renamed = PieceDetails { ..copy it.details, title: "{it.details.title}!" }
      _ = secretary.send(Server.pieces.update(it.id, Edit.of(it.details, renamed)))
    }
    :encore => {
      encore = secretary.send(Server.concerts.add(ConcertDetails {
        title: "Encore",
        date: date_of(4, 17),
      }))

      for it in secretary.send(Server.concerts.list())[0].pieces {
        _ = secretary.send(Server.pieces.add(encore, it.details))
      }
    }
    :tenor => sample.set_voice(sample.ann_id, :tenor)
    :conductor => sample.edit_person(sample.ann_id, it => { it.role = :conductor })
  }
}

// The batch's lines as they'd be written now, without those that no longer hold. Then what the
// twists themselves may truly have said.
fn true_lines(sample: SampleChoir, ids: [Text], twists: [Twist]) -> (List<Text>, List<Text>) {
  season = sample.season()
  ann = sample.secretary.send(Server.roster.roll()).first_where(it => it.name == "Ann") else never
  var still_true = List<Text>(), others = List<Text>()
  for day in Day.all {
    (id, date) = (ids[Int(day)], march(day.number))
    there = season.rehearsals.first_where(it => it.id == id and it.date == date)
    is_shared = season.rehearsals.any(it => it.id != id and it.date == date)
    starts = there?.starts.hour else 19
    name: Text = if is_shared { "March {day.number} at {starts}:00" } else { "March {day.number}" }
    match (day, there is some(it) and ann.is_expected(it)) {
      (:excused, _) => still_true.push("You're excused on {name}.")
      (:released, false) => still_true.push("You no longer have a makeup on {name}.")
      (:released, true) =>
        still_true.push("You no longer have a makeup on {name}, but you're still expected there.")
      (:declined, false) => {}
      (:declined, true) => still_true.push("You're still expected on {name}.")
      (:booked, false) => others.push("Your makeup on {name} is off.")
      (:booked, true) => {
        still_true.push("You have a makeup on {name}.")
        others.push("Your makeup on March 20 is from {starts}:00 to 21:00, at Parish hall.")
      }
    }

    if twists.has(:away(day)) {
      others.push("Your time away from March {day.number} is granted.")
      others.push("You're excused through March {day.number}.")
    }
  }

  still_true.push("You'll sit out “{season.pieces[2].title}”.")
  if ann.has_part and ann.voice is :alto {
    still_true.push("You're singing “{season.pieces[3].title}” again.")
  }

  (still_true, others)
}

fn expect_the_truth(twists: [Twist]) {
  sample = SampleChoir()
  ids = sample.ids(Day.all.map(it => it.number))
  told = held_up("ann", () => {
    send_batch(sample)
    for it in twists { twist(sample, ids, it) }
  })

  (still_true, others) = true_lines(sample, ids, twists)
  lines = told.flat_map(it => it.lines().map(line => Text(line)))
  expect lines.filter(it => not others.has(it)).sorted() == still_true.sorted()
}

type Twists = List<Twist> where it.size <= 6

test "a held-up email has each line that's still true, as it would be written now" (twists: Twists)
    with scenarios {
  set_time_limit(5m)
  play(() => expect_the_truth(twists))
}

test "a held-up email has just its true lines after each kind of change, on every day at once"
    with scenarios {
  set_time_limit(2m)
  twists: List<Twist> = each(
    Day.all.map(it => Twist.cancel(it)),
    Day.all.map(it => Twist.for_basses(it)),
    Day.all.map(it => Twist.flip_optional(it)),
    Day.all.map(it => Twist.away(it)),
    Day.all.flat_map(it => [Twist.earlier(it), Twist.second_rehearsal(it)]),
    [:second_rehearsal(:released), :delete_released, :rename_pieces],
    [:flip_optional(:released), :move_released, :encore],
    [:tenor],
    [:conductor],
  )

  play(() => expect_the_truth(twists))
}

test "a held-up email says nothing about a piece once its concert is over" with scenarios {
  play(() => {
    sample = SampleChoir()
    told = held_up("ann", () => {
      send_batch(sample)
      spring = copy sample.secretary.send(Server.concerts.list())[0].concert
      over = ConcertDetails { ..copy spring.details, date: date_of(2, 28) }
      _ = sample.secretary.send(Server.concerts.update(spring.id, Edit.of(spring.details, over)))
    })

    expect told.size == 3 and not told.join("").contains("“")
  })
}

// ## An answer

test "an email that was held up doesn't excuse a singer who has since been declined"
    with scenarios {
  play(() => {
    sample = SampleChoir()
    sample.ann_asks([9])
    set_peer("smtp", :down)
    sample.answer(9, :excuse(Remedy {}))
    wait(25m)

    since = checkpoint()
    set_peer("smtp", :ok)
    sample.secretary.send(Server.desk.reopen(Seen.of(sample.anns_record().absences[0])))
    sample.answer(9, :decline)
    wait(20m)
    last = last_as_reply(since.outgoing_calls("MAIL ann@example.com"))
    expect last.body.lines()[0] == "You're still expected on March 9."
  })
}

test "a held-up answer doesn't expect a singer at a canceled rehearsal, but outlasts a new hour"
    with scenarios {
  play(() => {
    (sample, is_canceled) = (SampleChoir(), each(true, false))
    sample.ann_asks([9])
    told = held_up("ann", () => {
      sample.answer(9, :decline)
      if is_canceled {
        sample.cancel(9)
      } else {
        sample.change(9, it => { it.starts = hour(18) })
      }
    })

    expect told == if is_canceled { [] } else { ["You're still expected on March 9."] }
  })
}

test "a held-up email doesn't keep a singer from a rehearsal that replaced the one it's about"
    with scenarios {
  play(() => {
    sample = SampleChoir()
    sample.ann_asks([9])
    told = held_up("ann", () => {
      sample.answer(9, :excuse(Remedy { makeups: sample.ids([20]) }))
      first = sample.rehearsal(20).id
      for day in [9, 20] {
        sample.cancel(day)
        sample.secretary.send(Server.rehearsals.add(sample.rehearsal(day).details(), 1))
      }

      sample.release_anns(:makeup(first))
      second = sample.season().rehearsals.first_where(it => it.date == march(20) and it.id != first)
        else never
      sample.arrange_for_ann(Remedy { makeups: [second.id] })
    })

    expect told == ["You have a makeup on March 20 at 19:00."]
  })
}

test "a held-up email's subject goes by the lines that are left" with scenarios {
  play(() => {
    (sample, since, is_taken_back) = (SampleChoir(), checkpoint(), each(false, true))
    sample.ann_asks([9])
    _ = held_up("ann", () => {
      sample.answer(9, :excuse(Remedy { makeups: sample.ids([20]) }))
      if is_taken_back {
        sample.ann.send(Server.absences.take_back(Seen.of(sample.anns_record().absences[0])))
      }
    })

    expect subjects_since(since, "ann")
      == [if is_taken_back { "Your season has changed" } else { "Your request has an answer" }]
  })
}

// Each change undoes the last one of its kind, so each contradicts an earlier email.
type Change = request | makeup | sit_out
data Round { change: Change, is_relay_down: Bool, is_followed_by_a_pause: Bool }
type Rounds = List<Round> where 3 <= it.size <= 8

fn make(sample: SampleChoir, change: Change) {
  record = sample.anns_record()
  absence = record.absences[0]
  arranged =
    record.arrangements.first_where(it => (it.subject is :makeup(_)) == (change is :makeup))
  match (change, arranged) {
    (:request, _) if absence.status is :waiting => sample.answer(9, :excuse(Remedy {}))
    (:request, _) => sample.secretary.send(Server.desk.reopen(Seen.of(absence)))
    (_, some(it)) => sample.secretary.send(Server.remedies.release(Seen.of(it)))
    (:makeup, none) => sample.arrange_for_ann(Remedy { makeups: sample.ids([13]) })
    (:sit_out, none) => sample.arrange_for_ann(Remedy { sit_outs: [sample.piece_id("Lift")] })
  }
}

// Whether the last line that mentions `topic` begins with `yes`.
fn was_last_told(lines: [Text], topic: Str, yes: Str) -> Bool {
  lines.last_where(it => it.contains(topic))?.starts_with(yes) == true
}

test "a singer who reads her emails as they come ends up knowing where she stands" (rounds: Rounds)
    with scenarios {
  set_time_limit(5m)
  play(() => {
    sample = SampleChoir()
    sample.ann_asks([9])
    since = checkpoint()
    for round in rounds {
      set_peer("smtp", if round.is_relay_down { :down } else { :ok }, optional: true)
      make(sample, round.change)
      wait(if round.is_followed_by_a_pause { 5m } else { 1s })
    }

    set_peer("smtp", :ok, optional: true)
    wait(20m)
    lines = since.outgoing_calls("MAIL ann@example.com")
      .flat_map(it => it.body.lines().map(line => Text(line)))
    ann = sample.anns_record().singer
    expect was_last_told(lines, "March 9", "You're excused") == (ann.excused.size == 1)
    expect was_last_told(lines, "March 13", "You have a makeup") == (ann.makeups.size == 1)
    expect was_last_told(lines, "Lift", "You'll sit out") == (ann.sit_outs.size == 1)
  })
}

// ## A makeup whose rehearsal changes

test "after an outage, a singer hears only her makeup's present hours" with scenarios {
  play(() => {
    sample = with_makeup()
    since = checkpoint()
    set_peer("smtp", :down)
    sample.cancel(20)
    sample.restore(20)
    for starts in [17, 18] {
      sample.change(20, it => { it.starts = hour(starts) })
    }

    wait(5m)
    set_peer("smtp", :ok)
    wait(20m)
    expect mail_since(since, "ann")
      == ["Your makeup on March 20 is from 18:00 to 21:00, at Parish hall."]
  })
}

test "new hours for a makeup aren't sent once it's released, even if she's still expected"
    with scenarios {
  play(() => {
    sample = SampleChoir()
    sample.arrange_for_ann(Remedy { makeups: sample.ids([20]) })
    told = held_up("ann", () => {
      sample.change(20, it => { (it.starts, it.is_optional) = (hour(18), false) })
      sample.release_anns(:makeup(sample.rehearsal(20).id))
    })

    expect told == ["You no longer have a makeup on March 20, but you're still expected there."]
  })
}

data FlipRound { what: Flip, is_relay_down: Bool, is_followed_by_a_pause: Bool }
type FlipRounds = List<FlipRound> where 3 <= it.size <= 8

// The email that books the makeup is held up too.
test "however late an email about a makeup is, it's true, and she ends up knowing the truth" (
  rounds: FlipRounds,
) with scenarios {
  set_time_limit(5m)
  play(() => {
    sample = SampleChoir()
    set_peer("smtp", :down)
    sample.arrange_for_ann(Remedy { makeups: sample.ids([20]) })
    var known = the_truth(sample)
    at_last = FlipRound { what: :program, is_relay_down: false, is_followed_by_a_pause: true }
    for round in rounds + [at_last] {
      since = checkpoint()
      flip(sample, round.what)
      truth = the_truth(sample)
      set_peer("smtp", if round.is_relay_down { :down } else { :ok }, optional: true)
      wait(if round.is_followed_by_a_pause { 20m } else { 1s })
      for text in mail_since(since, "ann") {
        if text == "You have a makeup on March 20." {
          expect not truth.ends_with("is off.")
        } else {
          expect text == truth
          known = text
        }
      }
    }

    expect known == the_truth(sample)
  })
}

// ## Time away

test "a held-up answer leaves out a makeup that's now in her time away" with scenarios {
  play(() => {
    (sample, since) = (SampleChoir(), checkpoint())
    sample.ann_asks([9])
    set_peer("smtp", :down)
    sample.answer(9, :excuse(Remedy { makeups: sample.ids([20]) }))
    wait(25m)
    set_peer("smtp", :ok)
    sample.ann_asks_away(19, 21)
    sample.answer(19, :excuse(Remedy {}))
    wait(20m)
    expect mail_since(since, "ann").sorted() == [
      "You're excused on March 9.",
      "Your time away from March 19 is granted.\nYou're excused through March 21.",
    ]
  })
}

test "held-up emails don't expect a singer who is now away, or give a last day that has moved"
    with scenarios {
  play(() => {
    sample = with_makeup()
    since = checkpoint()
    set_peer("smtp", :down)
    sample.change(20, it => { it.place = "Crypt" })
    sample.ann_asks([16])
    sample.answer(16, :decline)
    sample.ann_asks_away(15, 24)
    sample.answer(15, :excuse(Remedy {}))
    sample.end_anns_stretch(sample.secretary, 21)
    wait(5m)
    set_peer("smtp", :ok)
    wait(20m)
    expect mail_since(since, "ann") == ["Your time away from March 15 is granted."]
  })
}

// ## A secretary's email

test "a secretary hears only of the requests that are still waiting" with scenarios {
  play(() => {
    sample = SampleChoir()
    told = held_up("secretary", () => {
      sample.ann_asks([2, 9, 16])
      sample.ann_asks([23])
      for (first, last) in [(24, 25), (26, 27)] { sample.ann_asks_away(first, last) }
      sample.ann.send(Server.absences.take_back(Seen.of(sample.anns_stretch())))
      for day in [9, 23] { sample.answer(day, :decline) }
    })

    expect told.sorted() == ["A singer asks for time away.", "A singer asks to miss 2 rehearsals."]
  })
}

test "someone who is no longer a secretary isn't told that a request is waiting" with scenarios {
  play(() => {
    (sample, (_, id)) = (SampleChoir(), invited("Di", :secretary))
    told = held_up("di", () => {
      sample.ann_asks([9])
      sample.edit_person(id, it => { it.role = :conductor })
    })

    expect told.is_empty()
  })
}
