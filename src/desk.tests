import tasks
import server/scenarios
import ./main { play }
import ./people { invited }
import ./sample_choir { SampleChoir }

fn warnings(case: Case) -> List<Text> {
  case.outlook.shortfalls.map(it => "{it.piece.title} {it.count}")
}

test "a case counts the absences that were granted, and no others" with scenarios {
  play(() => {
    sample = SampleChoir()
    sample.ann_asks([9, 16, 23])
    expect warnings(sample.case(9)) == ["Cantique 3", "Shenandoah 1"]
    expect sample.case(9).outlook.suggestions.map(it => it.date.day) == [13, 20]
    expect warnings(sample.case(16)) == ["Cantique 3"]

    sample.answer(9, :excuse(Remedy {}))
    sample.answer(23, :decline)
    expect warnings(sample.case(16)) == ["Ave verum 2", "Cantique 2"]

    sample.secretary.send(Server.desk.reopen(Seen.of(sample.anns_record().absences[0])))
    expect warnings(sample.case(16)) == ["Cantique 3"]
  })
}

test "an answer is refused if what it rested on has changed" with scenarios {
  play(() => {
    sample = SampleChoir()
    sample.ann_asks([9, 16])
    answering =
      Server.desk.answer(Seen.of(sample.case(9)), :excuse(Remedy { makeups: sample.ids([20]) }), "")
    match each(1, 2, 3) {
      1 => sample.answer(16, :excuse(Remedy {}))
      2 => sample.set_program(20, ["Cantique"])
      else => sample.set_program(2, ["Shenandoah", "Lift"])
    }

    expect sample.secretary.send(answering) fails e and e.code == "changed_elsewhere"
  })
}

test "a request that was taken back, or whose rehearsal is off, can't be answered" with scenarios {
  play(() => {
    sample = SampleChoir()
    sample.ann_asks([9, 16])
    (ninth, sixteenth) = (Seen.of(sample.case(9)), Seen.of(sample.case(16)))
    sample.ann.send(Server.absences.take_back(Seen.of(ninth.value.absence)))
    sample.cancel(16)
    expect sample.secretary.send(Server.desk.answer(ninth, :decline, "")) fails e
      and e.message == "That request has been taken back."
    expect sample.secretary.send(Server.desk.answer(sixteenth, :decline, "")) fails e
      and e.message == "Ann is no longer expected at that rehearsal."
    expect sample.secretary.send(Server.desk.cases()).is_empty()
  })
}

test "neither the singer nor the conductor can answer or reopen a request" with scenarios {
  play(() => {
    sample = SampleChoir()
    sample.ann_asks([9])
    case = sample.case(9)
    for caller in [copy sample.ann, invited("Cy", :conductor).0] {
      expect caller.send(Server.desk.answer(Seen.of(case), :excuse(Remedy {}), "")) fails e
        and e.message == "Only the secretary can do that."
      expect caller.send(Server.desk.reopen(Seen.of(case.absence))) fails e and e.kind is :forbidden
    }
  })
}

test "a singer may ask again after being declined" with scenarios {
  play(() => {
    sample = SampleChoir()
    sample.ann_asks([9])
    sample.answer(9, :decline)
    sample.ann_asks([9])
    expect sample.case(9).absence.status is :waiting
  })
}

test "of two secretaries who answer at once, just one is heard" with scenarios {
  set_time_limit(2m)
  play(() => {
    sample = SampleChoir()
    sample.ann_asks([9])
    (seen, secretaries) =
      (Seen.of(sample.case(9)), [copy sample.secretary, invited("Di", :secretary).0])
    answers: List<Answer> = [:excuse(Remedy { makeups: sample.ids([20]) }), :decline]
    heard = simulate(only: [], () => {
      tasks.map_index(
        2,
        i => secretaries[i].post_call(Server.desk.answer(seen, answers[i], "")).status() == 200,
      )
    })

    ann = sample.anns_record().singer
    expect heard[0] != heard[1]
    expect (ann.excused.size, ann.makeups.size) == if heard[0] { (1, 1) } else { (0, 0) }
  })
}

test "an absence and its makeup are saved together, even if the server crashes" with scenarios {
  set_time_limit(5m)
  play(() => {
    sample = SampleChoir()
    sample.ann_asks([9])
    answering =
      Server.desk.answer(Seen.of(sample.case(9)), :excuse(Remedy { makeups: sample.ids([20]) }), "")
    same_call = sample.secretary.with_header("idempotency-key", "an-answer")
    _ = simulate(() => same_call.post_call(answering))
    ann = sample.anns_record().singer
    expect ann.excused.size == ann.makeups.size

    same_call.send(answering)
    expect sample.anns_record().singer.makeups == sample.ids([20])
  })
}
