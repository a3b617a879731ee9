// Who is emailed, and what they're told. held_up.tests has the emails that go late.
import calls { Seen }
import server/scenarios { checkpoint, wait }
import ../share/makeups { Remedy }
import ./desk
import ./mailbox { mail_since, mail_to, subjects_since }
import ./main { play }
import ./remedies
import ./sample_choir { SampleChoir, hour, skip_to }

test "a singer and the secretary are emailed of each other, but never a reason or a reply"
    with scenarios {
  play(() => {
    sample = SampleChoir()
    expect mail_to("secretary", () => sample.ann_asks([9, 16]))
      == "A singer asks to miss 2 rehearsals."

    remedy = Remedy { makeups: sample.ids([13]), sit_outs: [sample.piece_id("Shenandoah")] }
    excusing = Server.desk.answer(Seen.of(sample.case(9)), :excuse(remedy), "Get well")
    expect mail_to("ann", () => sample.secretary.send(excusing))
      == "You're excused on March 9.\nYou have a makeup on March 13.\nYou'll sit out “Shenandoah”."
    expect mail_to("ann", () => sample.answer(16, :decline)) == "You're still expected on March 16."

    reopening = Server.desk.reopen(Seen.of(sample.anns_record().absences[0]))
    expect mail_to("ann", () => sample.secretary.send(reopening)).contains("March 9")
    releasing = Server.remedies.release(Seen.of(sample.anns_record().arrangements[0]))
    expect mail_to("ann", () => sample.secretary.send(releasing))
      == "You no longer have a makeup on March 13."
  })
}

test "each email's subject says what kind of news it has" with scenarios {
  play(() => {
    (sample, since) = (SampleChoir(), checkpoint())
    sample.ann_asks([9, 16])
    wait(1m)
    sample.answer(9, :excuse(Remedy { makeups: sample.ids([20]) }))
    wait(1m)
    sample.change(20, it => { it.place = "Crypt" })
    wait(1m)
    sample.secretary.send(Server.desk.reopen(Seen.of(sample.anns_record().absences[0])))
    wait(1m)
    expect subjects_since(since, "secretary") == ["A request is waiting"]
    expect subjects_since(since, "ann")
      == ["Your request has an answer", "Your makeup has changed", "Your request was reopened"]
  })
}

// ## When a makeup's rehearsal changes

// Ann is excused from the 9th, and has been told of her makeup on the 20th.
pub fn with_makeup() -> SampleChoir {
  sample = SampleChoir()
  sample.ann_asks([9])
  _ = mail_to("ann", () => sample.answer(9, :excuse(Remedy { makeups: sample.ids([20]) })))
  sample
}

test "a singer hears that her makeup has moved, is off, and is on again" with scenarios {
  play(() => {
    sample = with_makeup()
    since = checkpoint()
    moved = mail_to("ann", () => sample.change(20, it => {
      (it.starts, it.ends, it.place) = (hour(10), hour(12), "Crypt")
    }))

    expect moved == "Your makeup on March 20 is from 10:00 to 12:00, at Crypt."
    expect mail_to("ann", () => sample.cancel(20)) == "Your makeup on March 20 is off."
    expect sample.anns_gaps() == ["Cantique 3", "Shenandoah 1"]
    expect mail_to("ann", () => sample.restore(20)) == moved

    sample.set_program(20, ["Cantique"])
    sample.cancel(16)
    wait(20s)
    expect mail_since(since, "ann").size == 3 and mail_since(since, "bo").is_empty()
  })
}

// Each flips one thing about the 20th, and so undoes the last of its kind.
pub type Flip = canceled | voices | starts | ends | place | program | optional

pub fn flip(sample: SampleChoir, what: Flip) {
  if what is :canceled {
    return if sample.rehearsal(20).is_canceled { sample.restore(20) } else { sample.cancel(20) }
  }

  lift = sample.piece_id("Lift")
  sample.change(20, it => match what {
    :canceled => {}
    :voices => it.voices = if it.voices.has(:alto) { [:bass] } else { [:alto, :bass] }
    :starts => it.starts = hour(if it.starts == hour(19) { 18 } else { 19 })
    :ends => it.ends = hour(if it.ends == hour(21) { 22 } else { 21 })
    :place => it.place = if it.place == "Crypt" { "Parish hall" } else { "Crypt" }
    :program => it.program = if it.program.has(lift) { [] } else { [copy lift] }
    :optional => it.is_optional = not it.is_optional
  })
}

// All that Ann needs to know about the 20th.
pub fn the_truth(sample: SampleChoir) -> Text {
  it = sample.rehearsal(20)
  if it.is_canceled or not it.voices.has(:alto) { return "Your makeup on March 20 is off." }
  "Your makeup on March 20 is from {it.starts.hour}:00 to {it.ends.hour}:00, at {it.place}."
}

fn expect_one_email_for_each_difference(flips: [Flip]) {
  sample = with_makeup()
  for what in flips {
    (since, before) = (checkpoint(), the_truth(sample))
    flip(sample, what)
    wait(20s)
    now = the_truth(sample)
    expect mail_since(since, "ann") == if now == before { [] } else { [now] }
    expect mail_since(since, "bo").is_empty()
  }
}

type Flips = List<Flip> where 3 <= it.size <= 8

test "a change sends one email if it matters to a singer's makeup, and otherwise none" (
  flips: Flips,
) with scenarios {
  set_time_limit(5m)
  play(() => expect_one_email_for_each_difference(flips))
}

test "each kind of change to a makeup, on or off, sends one email just if it matters"
    with scenarios {
  set_time_limit(2m)
  others: List<Flip> = [:starts, :ends, :place, :program, :optional]
  play(() => {
    expect_one_email_for_each_difference(
      others + [:voices] + others + [:canceled, :voices] + others + [:canceled]
    )
  })
}

test "nobody hears of a makeup that they're excused from, or that has begun" with scenarios {
  play(() => {
    sample = with_makeup()
    if each(true, false) {
      sample.ann_asks([20])
      _ = mail_to("ann", () => sample.answer(20, :excuse(Remedy {})))
    } else {
      skip_to(20, 19h + 30m)
    }

    since = checkpoint()
    for what in [Flip.place, Flip.canceled, Flip.canceled] {
      flip(sample, what)
      wait(20s)
    }

    expect mail_since(since, "ann").is_empty()
  })
}

test "a singer hears of hours that take her makeup into the past, and back out of it"
    with scenarios {
  play(() => {
    sample = with_makeup()
    skip_to(20, 12h)
    expect mail_to("ann", () => sample.change(20, it => { it.starts = hour(9) })).contains("09:00")
    expect mail_to("ann", () => sample.change(20, it => { (it.starts, it.place) = (hour(19), "") }))
      == "Your makeup on March 20 is from 19:00 to 21:00, with no place given."
  })
}

test "each singer who has a makeup hears just what a change to it means for them" with scenarios {
  play(() => {
    sample = with_makeup()
    bo = Seen.of(sample.secretary.send(Server.remedies.outlook(sample.bo_id)))
    booking = Server.remedies.arrange(bo, Remedy { makeups: sample.ids([20]) })
    _ = mail_to("bo", () => sample.secretary.send(booking))
    since = checkpoint()
    sample.change(20, it => { (it.voices, it.place) = ([:bass], "Crypt") })
    wait(20s)
    expect mail_since(since, "ann") == ["Your makeup on March 20 is off."]
    expect mail_since(since, "bo") == ["Your makeup on March 20 is from 19:00 to 21:00, at Crypt."]
  })
}

// ## Time away

test "the secretary gets one email about time away, and the singer one for each answer"
    with scenarios {
  play(() => {
    sample = SampleChoir()
    expect mail_to("secretary", () => sample.ann_asks_away(8, 17)) == "A singer asks for time away."
    expect mail_to("ann", () => sample.answer(8, :decline))
      == "Your time away from March 8 is declined."
    reopening = Server.desk.reopen(Seen.of(sample.anns_stretch()))
    expect mail_to("ann", () => sample.secretary.send(reopening))
      == "The secretary is looking again at your time away from March 8."
    granted = mail_to("ann", () => sample.answer(8, :excuse(Remedy { makeups: sample.ids([20]) })))
    expect granted.lines() == [
      "Your time away from March 8 is granted.",
      "You're excused through March 17.",
      "You have a makeup on March 20.",
    ]
  })
}

test "nothing is mailed about a makeup that's in granted time away" with scenarios {
  play(() => {
    sample = with_makeup()
    sample.ann_asks_away(19, 21)
    _ = mail_to("ann", () => sample.answer(19, :excuse(Remedy {})))
    since = checkpoint()
    for what in Flip.all {
      for _ in 0..2 {
        flip(sample, what)
        wait(20s)
      }
    }

    expect mail_since(since, "ann").is_empty()
  })
}

// ## Letters that are already queued

test "a letter that an earlier release saved can still be read" {
  saved = `{"member_id":"ann","subject":"Hi","text":"","lines":[{"words":"Old","fact":{"called_off":"id"}}]}`
  expect json.decode<Letter>(saved).lines == [Line { fact: :called_off("id") }]
}

test "a queued line keeps its rehearsal under the name that it has always been saved with" {
  meeting = `{"date":"2027-03-20","starts":"19:00:00","ends":"21:00:00","place":"Crypt"}`
  saved = `{"fact":{"called_off":"id"},"was":` + meeting + "}"
  expect json.decode<Line>(saved).as_queued == json.decode<Meeting>(meeting)
}
