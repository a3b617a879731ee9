import calls { Edit, Seen }
import server/access_test { Customer }
import server/scenarios { TestClient, anonymous, checkpoint, wait }
import server/two_worlds
import ../share/days { Days }
import ../share/makeups { Remedy }
import ../share/season { Pick, RehearsalDetails }
import ../share/values { Times }
import ./absences
import ./account { joined, signed_in }
import ./concerts { ConcertDetails }
import ./desk { Answer }
import ./main { play }
import ./people { invited, profile_for }
import ./pieces { PieceDetails }
import ./rehearsals
import ./remedies
import ./sample_choir { SampleChoir, add_season, evening, march }
import ./time_away

// This fails if a singer can see or change what's another's, or anyone can use a route that isn't
// for their role. It finds each export by itself.
test "each route keeps users apart" with scenarios {
  set_time_limit(5m)
  access_test.run(play_with_season, set_up_users, [
    :shared("/_calls/account/join"),
    :shared("/_calls/reset/*"),
    :shared("/_calls/concerts/list"),
    :shared("/_calls/rehearsals/current"),
  ])
}

// The test above lets a `:shared` route send anything. This one plays a scene twice, changing only
// a secret, and fails if any route then sends an outsider something different.
test "only the secretary can tell what a member's email address is" with scenarios {
  set_time_limit(5m)
  two_worlds.run(play, worlds => {
    (secretary, (bo, _)) = (signed_in("secretary"), invited("bo"))
    _ = worlds.secretly_either(
      owner: secretary,
      outsiders: [bo, anonymous()],
      () => secretary.post_call(Server.people.invite("ann@example.com", profile_for("Ann"))),
      () => secretary.post_call(Server.people.invite("amy@example.com", profile_for("Ann"))),
    )
  })
}

test "nobody else can tell what a reason or a reply says" with scenarios {
  set_time_limit(5m)
  two_worlds.run(play, worlds => {
    (sample, (conductor, _)) = (choir_with_one_piece(), invited("Cy", :conductor))
    _ = worlds.secretly_either(
      owner: sample.ann,
      outsiders: [conductor, sample.bo, anonymous()],
      () => ask_and_answer(sample, "A hospital visit", "Get well soon"),
      () => ask_and_answer(sample, "Another choir's audition", "Traitor"),
    )
  })
}

test "nobody else can tell which day a singer is waiting to be excused from" with scenarios {
  set_time_limit(5m)
  two_worlds.run(play, worlds => {
    (sample, (conductor, _)) = (choir_with_one_piece(), invited("Cy", :conductor))
    sample.add_morning(27)
    ask_for = sample.picks([9, 27]).map(it => Server.absences.ask(sample.ann_id, [it], [], "Flu"))
    _ = worlds.secretly_either(
      owner: sample.ann,
      outsiders: [conductor, sample.bo, anonymous()],
      () => sample.ann.post_call(ask_for[0]),
      () => sample.ann.post_call(ask_for[1]),
    )
  })
}

test "nobody else can tell that time away is waiting" with scenarios {
  set_time_limit(5m)
  two_worlds.run(play, worlds => {
    (sample, (conductor, _)) = (choir_with_one_piece(), invited("Cy", :conductor))
    _ = worlds.secretly(
      owner: sample.ann,
      outsiders: [conductor, sample.bo, anonymous()],
      () => sample.ann.post_call(
        Server.time_away.ask(sample.ann_id, march(8), march(17), [], "Flu")
      ),
    )
  })
}

// Only the longer one has the optional 8th, the basses' 17th and the canceled 18th in it.
fn grant_either(edit worlds: two_worlds.Worlds, sample: SampleChoir) {
  (conductor, _) = invited("Cy", :conductor)
  for details in [
    evening(march(8), [], is_optional: true),
    evening(march(17), [], voices: [:bass]),
    evening(march(18), []),
  ] {
    sample.secretary.send(Server.rehearsals.add(details, 1))
  }

  sample.cancel(18)
  _ = worlds.secretly_either(
    owner: sample.ann,
    outsiders: [conductor, sample.bo, anonymous()],
    () => grant_time_away(sample, 8, 18, "A hospital stay", "Get well soon"),
    () => grant_time_away(sample, 9, 16, "Another choir's tour", "Traitor"),
  )
}

// Nothing falls short and the 27th is off, or these Cases would be too big to replay.
test "nobody else can tell a granted stretch's days, reason or reply" with scenarios {
  set_time_limit(5m)
  two_worlds.run(play, worlds => {
    sample = choir_with_one_piece(needed: 1)
    sample.cancel(27)
    grant_either(edit worlds, sample)
  })
}

// These Cases are too big to replay, so the outsiders try every route but the answer. The test
// above covers that one.
test "nobody else can tell a granted stretch's days when it has a shortfall and a suggestion"
    with scenarios {
  set_time_limit(5m)
  two_worlds.run(play, except: ["POST /_calls/desk/answer"], scene: worlds => {
    sample = choir_with_one_piece()
    grant_either(edit worlds, sample)
    expect sample.anns_gaps() == ["Lift 2"]
    expect sample.anns_outlook().suggestions.map(it => it.date) == [march(27)]
  })
}

fn grant_time_away(
  sample: SampleChoir,
  first: Int,
  last: Int,
  reason: Str,
  reply: Str,
) -> scenarios.Reply {
  sample.ann.send(Server.time_away.ask(sample.ann_id, march(first), march(last), [], reason))
  sample.secretary.post_call(
    Server.desk.answer(Seen.of(sample.case(first)), :excuse(Remedy {}), reply)
  )
}

test "no reason or reply for time away reaches an email or the log" with scenarios {
  play(() => {
    (sample, since) = (choir_with_one_piece(), checkpoint())
    (reason, reply) = ("A hospital stay", "Get well soon")
    _ = grant_time_away(sample, 8, 17, reason, reply)
    wait(1m)
    sample.end_anns_stretch(sample.ann, 16)
    sample.secretary.send(Server.desk.reopen(Seen.of(sample.anns_stretch())))
    wait(1m)
    expect since.outgoing_calls("MAIL ").size == 3
    since.check_places_reached([("a reason", reason), ("a reply", reply)], """
      a reason: nowhere
      a reply: nowhere
      """)
  })
}

test "no reason or reply reaches an email or the log" with scenarios {
  play(() => {
    (sample, since) = (choir_with_one_piece(), checkpoint())
    (reason, reply) = ("A hospital visit", "Get well soon")
    _ = ask_and_answer(sample, reason, reply)
    wait(1m)
    expect since.outgoing_calls("MAIL ann@example.com").size == 4
    since.check_places_reached([("a reason", reason), ("a reply", reply)], """
      a reason: nowhere
      a reply: nowhere
      """)
  })
}

// The outsiders replay each answer with every part of its Case changed in turn. With the usual
// season, that outgrows the test runner's limit on a message.
fn choir_with_one_piece(needed: Times = 5) -> SampleChoir {
  secretary = signed_in("secretary")
  concert = secretary.send(Server.concerts.add(ConcertDetails { title: "Easter", date: march(28) }))
  piece = secretary.send(Server.pieces.add(concert, PieceDetails {
    title: "Lift",
    composer: "",
    needed,
    voices: [:alto],
  }))

  secretary.send(Server.rehearsals.add(evening(march(2), [piece], voices: [:alto]), 4))
  secretary.send(
    Server.rehearsals.add(evening(march(27), [piece], is_optional: true, voices: [:alto]), 1)
  )
  SampleChoir.with_singers(secretary)
}

// One request is left waiting. The others are excused, declined, reopened and taken back.
fn ask_and_answer(sample: SampleChoir, reason: Str, reply: Str) -> scenarios.Reply {
  SampleChoir { secretary, ann, ann_id, .. } = sample
  ann.send(Server.absences.ask(ann_id, sample.picks([2]), [], reason))
  answers: List<(Int, Answer)> = [
    (9, :excuse(Remedy { makeups: sample.ids([27]) })),
    (16, :decline),
    (23, :decline),
  ]
  for (day, given) in answers {
    ann.send(Server.absences.ask(ann_id, sample.picks([day]), [], reason))
    secretary.send(Server.desk.answer(Seen.of(sample.case(day)), given, reply))
  }

  secretary.send(Server.desk.reopen(Seen.of(sample.anns_record().absences[3])))
  secretary.send(Server.absences.ask(ann_id, sample.picks([27]), [], reason))
  taken_back = ann.post_call(Server.absences.take_back(Seen.of(sample.anns_record().absences[4])))
  expect sample.anns_record().absences.map(it => it.status)
    == [:waiting, :excused, :declined, :waiting]
  taken_back
}

// These calls compare what's sent with a saved reason, so a different refusal would confirm a
// guess.
test "a right guess at a reason is refused just as a wrong one is" with scenarios {
  play(() => {
    sample = SampleChoir()
    sample.ann_asks([9])
    for outsider in [copy sample.bo, invited("Cy", :conductor).0] {
      for guess in ["Hospital visit", "A holiday"] {
        var case = sample.case(9)
        case.absence.reason = guess
        for call in [
          Server.absences.take_back(Seen.of(case.absence)),
          Server.desk.reopen(Seen.of(case.absence)),
          Server.desk.answer(Seen.of(case), :decline, ""),
        ] {
          expect outsider.send(call) fails e and e.kind is :forbidden
        }
      }
    }
  })
}

test "a right guess at a stretch's days is refused just as a wrong one is" with scenarios {
  play(() => {
    sample = SampleChoir()
    sample.ann_asks_away(8, 17)
    for outsider in [copy sample.bo, invited("Cy", :conductor).0] {
      for last in [17, 18] {
        var case = sample.case(8)
        case.absence.stretch = Days.between(march(8), march(last))
        for call in [
          Server.absences.take_back(Seen.of(case.absence)),
          Server.time_away.end_early(Seen.of(case.absence), march(9)),
          Server.time_away.ask(sample.ann_id, march(last), march(20), [], "A guess"),
          Server.desk.reopen(Seen.of(case.absence)),
          Server.desk.answer(Seen.of(case), :decline, ""),
        ] {
          expect outsider.send(call) fails e and e.kind is :forbidden
        }
      }
    }
  })
}

test "a secretary who becomes the conductor loses the reasons at once" with scenarios {
  play(() => {
    (sample, (di, di_id)) = (SampleChoir(), invited("Di", :secretary))
    sample.ann_asks([9])
    opening = Server.desk.case_for(sample.ann_id, sample.rehearsal(9).id)
    expect di.send(Server.desk.page(1)).requests[0].absence.reason == "Hospital visit"
    expect di.send(opening)?.absence.reason == "Hospital visit"

    listed =
      sample.secretary.send(Server.people.list()).first_where(it => it.id == di_id) else never
    _ = sample.secretary.send(
      Server.people.update(di_id, Edit.of(listed.profile, profile_for("Di", :conductor)))
    )
    expect di.send(Server.desk.page(1)) fails e and e.kind is :forbidden
    expect di.send(opening) fails e and e.kind is :forbidden
    expect di.send(Server.absences.record(sample.ann_id)) fails e and e.kind is :forbidden
  })
}

// The tests that find each export by themselves can't always make up these calls.
test "a singer and the conductor are refused the secretary's buttons" with scenarios {
  play(() => {
    sample = SampleChoir()
    ninth = sample.rehearsal(9)
    piece = copy sample.ann.send(Server.concerts.list())[0].pieces[0]
    makeup = Remedy { makeups: sample.ids([13]) }
    for caller in [copy sample.ann, invited("Cy", :conductor).0] {
      replies = [
        caller.post_call(Server.pieces.update(piece.id, Edit.of(piece.details, piece.details))),
        caller.post_call(Server.rehearsals.add(evening(march(30), []), 1)),
        caller.post_call(
          Server.rehearsals.update(ninth.id, Edit.of(ninth.details(), ninth.details()))
        ),
        caller.post_call(Server.rehearsals.set_canceled(Seen.of(ninth), true)),
        caller.post_call(Server.rehearsals.delete(Seen.of(ninth))),
        caller.post_call(Server.remedies.arrange(Seen.of(sample.anns_outlook()), makeup)),
      ]
      expect replies.all(reply => reply.contains("Only the secretary can do that."))
    }
  })
}

// What a role may use comes after `except`, so that a route that's added later is refused too.
const not_for_newcomers = """
  /_calls/* except /_calls/account/* /_calls/reset/* /_calls/session /_calls/sign_out
  """

const not_for_the_conductor = "{not_for_newcomers} /_calls/concerts/list /_calls/rehearsals/current /_calls/roster/singers /_calls/roster/roll"

fn play_with_season(scene: fn()) {
  play(() => {
    add_season(signed_in("secretary"))
    scene()
  })
}

// This is called for each of two singers, on one server.
fn set_up_users(name: Str) -> Customer {
  ((singer, singer_id), secretary) = (invited(name), signed_in("secretary"))
  (newcomer, signed_out) = (joined("new-{name}"), joined("old-{name}"))
  expect signed_out.post("/_calls/sign_out", "").status() == 204
  (conductor, _) = invited("conductor-{name}", :conductor)
  (leaver, leaver_id) = invited("left-{name}", :secretary)
  add_absence(name, secretary, singer, singer_id)
  Customer {
    people: [singer],
    staff: [copy secretary, copy conductor],
    staff_only: [
      "/_calls/choir/*",
      "/_calls/people/*",
      "/_calls/pieces/*",
      "/_calls/roster/*",
      "/_calls/desk/*",
      "/_calls/turnout/*",
      "/_calls/remedies/* except /_calls/remedies/outlook",
      "/_calls/rehearsals/* except /_calls/rehearsals/current",
      "/_calls/concerts/* except /_calls/concerts/list",
    ],
    refused: [
      (signed_out, "/_calls/account/me"),
      (newcomer, not_for_newcomers),
      (conductor, not_for_the_conductor),
    ],
    leavers: [(leaver, secretary.new_call(Server.people.set_disabled(leaver_id, true)))],
  }
}

// The test can't make up these requests, so it copies them. Each singer gets a day of their own.
fn add_absence(name: Str, secretary: TestClient, singer: TestClient, singer_id: Str) {
  details = evening(march(if name == access_test.names[0] { 3 } else { 4 }), [])
  secretary.send(Server.rehearsals.add(details, 1))
  season = secretary.send(Server.rehearsals.current())
  id = (season.rehearsals.first_where(it => it.date == details.date) else never).id
  _ = secretary.send(Server.rehearsals.update(id, Edit.of(details, RehearsalDetails {
    ..details,
    place: "Crypt",
  })))

  singer.send(
    Server.absences.ask(singer_id, [Pick { id, date: details.date }], [], "{name} is unwell")
  )
  singer.send(Server.time_away.ask(singer_id, march(8), march(17), [], "{name} is abroad"))
  stretch = copy singer.send(Server.absences.record(singer_id)).absences[0]
  singer.send(Server.time_away.end_early(Seen.of(stretch), march(16)))
  outlook = secretary.send(Server.remedies.outlook(singer_id))
  secretary.send(Server.remedies.arrange(Seen.of(outlook), Remedy {
    sit_outs: [season.pieces[0].id],
  }))
}
