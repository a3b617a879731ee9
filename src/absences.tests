import calls { Edit }
import server/scenarios { kill, start, wait }
import ../share/season { RehearsalDetails }
import ./main { play }
import ./rehearsals
import ./sample_choir { SampleChoir, march }

test "each date becomes a request that costs nothing yet, and outlasts a restart" with scenarios {
  play(() => {
    sample = SampleChoir()
    sample.ann_asks([16, 9])
    kill()
    start([])
    record = sample.anns_record()
    expect record.absences.map(it => copy it.rehearsal_id) == sample.ids([9, 16])
    expect record.absences.all(it => it.status is :waiting and it.reason == "Hospital visit")
    expect record.singer.excused.is_empty()
  })
}

test "if one date can't be asked for, none is saved" with scenarios {
  play(() => {
    sample = SampleChoir()
    sample.ann_asks([9])
    sample.cancel(23)
    expect sample.ann_asks([16, 9]) fails e
      and e.message == "Ann has already asked to miss 2027-03-09."
    for day in [13, 23, 27] {
      expect sample.ann_asks([16, day]) fails e and e.message.starts_with("Ann isn't expected")
    }

    expect sample.anns_record().absences.size == 1
  })
}

test "a singer can't read, make or take back another's request" with scenarios {
  play(() => {
    sample = SampleChoir()
    sample.ann_asks([9])
    asking = Server.absences.ask(sample.ann_id, sample.ids([16]), [], "A joke")
    taking_back = Server.absences.take_back(Seen.of(sample.anns_record().absences[0]))
    expect sample.bo.send(Server.absences.record(sample.ann_id)) fails e and e.kind is :forbidden
    expect sample.bo.send(asking) fails e and e.kind is :forbidden
    expect sample.bo.send(taking_back) fails e and e.kind is :forbidden
    sample.ann.send(taking_back)
    expect sample.anns_record().absences.is_empty()
  })
}

test "once a rehearsal has begun, only the secretary adds or removes an absence" with scenarios {
  set_time_limit(2m)
  play(() => {
    sample = SampleChoir()
    wait(33h + 58m)
    sample.ann_asks([2])
    wait(2m)

    taking_back = Server.absences.take_back(Seen.of(sample.anns_record().absences[0]))
    asking = Server.absences.ask(sample.bo_id, sample.ids([2]), [], "Flat tire")
    expect sample.ann.send(taking_back) fails e and e.message.contains("has already begun")
    expect sample.bo.send(asking) fails e and e.message.contains("has already begun")
    sample.secretary.send(taking_back)
    sample.secretary.send(asking)
  })
}

test "a rehearsal that someone has asked to miss isn't moved or deleted" with scenarios {
  play(() => {
    sample = SampleChoir()
    sample.ann_asks([9])
    ninth = sample.rehearsal(9)
    move = Edit.of(ninth.details(), RehearsalDetails { ..ninth.details(), date: march(10) })
    expect sample.secretary.send(Server.rehearsals.update(ninth.id, move)) fails e
      and e.message.contains("Cancel it")
    expect sample.secretary.send(Server.rehearsals.delete(Seen.of(ninth))) fails e
      and e.message.contains("Cancel it")
  })
}
