// Things that would read alike are told apart, wherever they're named.
import calls { CallError, Seen }
import test_tabs { css }
import time { Date }
import server/scenarios { checkpoint, move_clock, wait }
import ../share/makeups { Remedy }
import ./absences
import ./mailbox { mail_since, mail_to }
import ./main { play }
import ./account { signed_in }
import ./concerts { ConcertDetails }
import ./desk
import ./people { invited }
import ./pieces { PieceDetails }
import ./rehearsals { Slot }
import ./sample_choir { SampleChoir, date_of, evening, hour, march, skip_to }

// Ann has a request with each answer, a makeup and a sit-out, and is still short of a piece.
fn keep_ann_busy(sample: SampleChoir) {
  sample.ann_asks([2, 9, 16, 23])
  sample.answer(9, :excuse(Remedy {
    makeups: sample.ids([13]),
    sit_outs: [sample.season().pieces[2].id],
  }))

  sample.answer(16, :decline)
  sample.answer(23, :excuse(Remedy {}))
  sample.ann_asks_away(24, 26)
}

// All that's shown, with the names of the controls, on each screen that's about the season. The two
// with tables need Chromium, which is too slow for hundreds of runs.
fn every_screen(sample: SampleChoir, with_tables: Bool = true) -> Text {
  season = "/singers/{sample.ann_id}"
  requests = sample.requests().map(it => "/desk/{sample.ann_id}/{it.absence.id}")
  var others: List<Text> = ["/desk", "/rehearsals", "/rehearsals/{sample.rehearsal(9).id}", season]
  if with_tables { others += ["/readiness", "/rehearsals/programs"] }
  (office, own) = (sample.secretary.open_tab("/"), sample.ann.open_tab(season))
  var shown = own.screen()
  for target in ["Ask to miss a date", css("[name=missed] .choice:last-of-type input")] {
    own.click(target)
  }

  shown.add(own.screen())
  for address in requests + others {
    office.visit(address)
    shown.add(office.screen())
  }

  shown
}

// What follows each mention of `name`, apart from one that's only the start of a larger number.
fn after_each(shown: Str, name: Str) -> List<Text> {
  rests = shown.split_text(name).list()[1..].map(it => Text(it.first_bytes(20)))
  rests.filter(it => it.bytes.first()?.is_digit() != true)
}

// ## Two rehearsals in a day

test "a day's morning and evening rehearsals are each named with their starting time"
    with scenarios, test_tabs {
  play(() => {
    sample = SampleChoir()
    later = sample.picks([9])
    sample.add_morning(9)
    sample.ann.send(Server.absences.ask(sample.ann_id, later + sample.picks([9, 16]), [], "Flu"))
    days = ["Tue, Mar 9 at 10:00 AM", "Tue, Mar 9 at 7:00 PM", "Tue, Mar 16"]
    tab = sample.secretary.open_tab("/desk")
    expect tab.texts(css(".request .muted")) == days.map(it => "· Alto · {it}")

    expect mail_to("ann", () => sample.answer(9, :excuse(Remedy {})))
      == "You're excused on March 9 at 10:00."
    expect mail_to("ann", () => sample.answer(9, :decline))
      == "You're still expected on March 9 at 19:00."
    expect mail_to("ann", () => sample.answer(16, :excuse(Remedy {})))
      == "You're excused on March 16."

    own = sample.ann.open_tab("/")
    expect own.texts(css("#absences strong")) == days.map(it => Text(it))
    expect days.all(it => own.is_visible("Take back {it}"))
    expect own.texts(css(".standings li:first-child .beat"))
      == ["Feb 23", "Mar 2", "9 at 7:00 PM", "16"]
    tab.visit("/rehearsals/programs")
    expect tab.texts(css("tbody td:first-child"))[1..5]
      == [days[0], days[1], "Sat, Mar 13", days[2]]
    expect days.map(it => tab.is_checked("Cantique on {it}")) == [false, true, true]
  })
}

test "a makeup that's off or released isn't taken for the other one that day" with scenarios {
  play(() => {
    sample = SampleChoir()
    later = sample.ids([20])
    sample.add_morning(20, is_optional: true)
    morning = sample.rehearsal(20).id
    sample.ann_asks([9])
    booking = mail_to("ann", () => sample.answer(9, :excuse(Remedy { makeups: [morning] + later })))
    expect booking.lines()[1..]
      == ["You have a makeup on March 20 at 10:00.", "You have a makeup on March 20 at 19:00."]
    expect mail_to("ann", () => sample.cancel(20)) == "Your makeup on March 20 at 10:00 is off."
    expect mail_to("ann", () => sample.release_anns(:makeup(morning)))
      == "You no longer have a makeup on March 20 at 10:00."
    expect sample.anns_record().singer.is_expected(sample.season().rehearsal(later[0]) else never)
    expect sample.anns_gaps().is_empty()
  })
}

table Day    | number: Int | on_screen: Str {
  second     | 2           | "Tue, Mar 2"
  ninth      | 9           | "Tue, Mar 9"
  thirteenth | 13          | "Sat, Mar 13"
  sixteenth  | 16          | "Tue, Mar 16"
  twentieth  | 20          | "Sat, Mar 20"
}

type Kind = regular | optional | canceled | for_basses

// A second rehearsal, at 22:00.
data Late { day: Day, kind: Kind }

fn add_late(sample: SampleChoir, late: Late) {
  var details = evening(march(late.day.number), [], is_optional: late.kind is :optional)
  (details.starts, details.ends) = (hour(22), hour(23))
  if late.kind is :for_basses { details.voices = [:bass] }
  sample.secretary.send(Server.rehearsals.add(details, 1))
  added = sample.season().rehearsals.last_where(it => it.date == details.date) else never
  if late.kind is :canceled {
    sample.secretary.send(Server.rehearsals.set_canceled(Seen.of(added), true))
  }
}

fn refusal(call: fn() fails CallError) -> Text {
  _ = call() catch e { return e.message }
  panic("it wasn't refused")
}

fn expect_times_just_where_needed(lates: [Late], with_tables: Bool = true) {
  (sample, since) = (SampleChoir(), checkpoint())
  shared = Day.all.filter(day => lates.any(it => it.day == day))
  for day in shared {
    add_late(sample, lates.first_where(it => it.day == day) else never)
  }

  keep_ann_busy(sample)
  shown = every_screen(sample, with_tables)

  var told = [
    refusal(() => sample.ann_asks([2])),
    refusal(() => sample.ann_asks([20])),
    refusal(() => sample.arrange_for_ann(Remedy { makeups: sample.ids([16]) })),
  ].join("\n")
  sample.secretary.send(Server.desk.reopen(Seen.of(sample.anns_record().absences[3])))
  sample.cancel(13)
  sample.release_anns(:makeup(sample.rehearsal(13).id))
  wait(20s)
  skip_to(2, 20h)
  told.add(refusal(() => sample.ann_asks([2])))
  told.add(refusal(() => sample.ann_asks_away(2, 3)))
  told.add(mail_since(since, "ann").join("\n"))

  for day in Day.all {
    (on_screen, in_words) =
      (after_each(shown, day.on_screen), after_each(told, "March {day.number}"))
    expect not on_screen.is_empty() and not in_words.is_empty()
    for rest in on_screen {
      // "Next expected" has the hours on a line of their own.
      if rest.starts_with("\n7:00 PM") { continue }
      expect (rest.starts_with(" at 7:00 PM") or rest.starts_with(" at 10:00 PM"))
        == shared.has(day)
    }

    for rest in in_words { expect rest.starts_with(" at 19:00") == shared.has(day) }
  }
}

test "a rehearsal's date comes with its starting time just when the day has another" (
  lates: List<Late>,
) with scenarios, test_tabs {
  set_time_limit(5m)
  play(() => expect_times_just_where_needed(lates, with_tables: false))
}

test "the tables too give a starting time just where a day has another rehearsal, of any kind"
    with scenarios, test_tabs {
  set_time_limit(2m)
  kind = each(Kind.all)
  shared: List<Day> = if kind is :regular | :canceled { Day.all } else { [:ninth, :twentieth] }
  play(() => expect_times_just_where_needed(shared.map(day => Late { day, kind })))
}

// ## A piece in two concerts

// Adds a concert with one piece, which needs two rehearsals and has March 2 and 9. Returns its id.
fn add_encore(sample: SampleChoir, title: Str, date: Date, name: Str = "Encore") -> Text {
  concert = sample.secretary.send(Server.concerts.add(ConcertDetails { title: name, date }))
  piece_id = sample.secretary.send(Server.pieces.add(concert, PieceDetails {
    title,
    composer: "",
    needed: 2,
  }))

  for rehearsal_id in sample.ids([2, 9]) {
    sample.secretary.send(Server.rehearsals.set_covered(Slot { rehearsal_id, piece_id }, true))
  }

  piece_id
}

test "a piece that's in two concerts is named with each, until the first is over"
    with scenarios, test_tabs {
  set_time_limit(2m)
  play(() => {
    (sample, (conductor, _)) = (SampleChoir(), invited("Cy", :conductor))
    _ = add_encore(sample, "Shenandoah", date_of(4, 17))
    (spring, encore) = ("Shenandoah (Spring Concert)", "Shenandoah (Encore)")
    all = ["Ave verum", "Cantique", spring, "Lift", encore].map(it => Text(it))
    sample.ann_asks([9])
    tab = sample.secretary.open_tab("/desk/{sample.ann_id}/{sample.rehearsal(9).id}")
    expect tab.is_visible("“Cantique”, “{spring}”, and “{encore}” would fall short.")
    expect tab.texts(css("fieldset .row > .choice")) == ["Cantique", spring, encore]
    told = mail_to("ann", () => for target in ["Sit out {encore}", "Excuse"] { tab.click(target) })
    expect told == "You're excused on March 9.\nYou'll sit out “{encore}”."
    expect sample.anns_gaps() == ["Cantique 3", "{spring} 1"]

    own = sample.ann.open_tab("/")
    expect own.texts(css(".piece-title")) == all
    expect own.texts(css("#arrangements strong")) == ["Sitting out {encore}"]
    expect conductor.open_tab("/rehearsals/{sample.rehearsal(2).id}")
      .is_visible("Sits out “{encore}”")
    for (address, skipped) in [("/readiness", 3), ("/rehearsals/programs", 2)] {
      tab.visit(address)
      expect tab.texts(css("thead th"))[skipped..] == all
    }

    tab.visit("/rehearsals")
    tab.click("Add a rehearsal")
    expect tab.texts(css("[name=program] label")) == all
    own.visit("/repertoire")
    expect own.texts(css(".piece-title"))
      == ["Ave verum", "Cantique", "Shenandoah", "Lift", "Shenandoah"]

    move_clock(40 * 24h)
    later = SampleChoir { ..copy sample, secretary: signed_in("secretary") }
    expect later.season().pieces.map(it => copy it.title) == all
    move_clock(24h)  // to April 11
    expect later.season().pieces.map(it => copy it.title) == ["Shenandoah"]
  })
}

test "no screen or email has a bare title that two counted pieces share" with scenarios, test_tabs {
  set_time_limit(2m)
  (title, date) =
    each(("Shenandoah", date_of(4, 17)), ("Cantique ", march(28)), ("LIFT", date_of(4, 10)))
  play(() => {
    (sample, since) = (SampleChoir(), checkpoint())
    id = add_encore(sample, title, date)
    keep_ann_busy(sample)
    sample.arrange_for_ann(Remedy { sit_outs: [id] })
    wait(20s)
    sample.release_anns(:sit_out(id))
    wait(20s)
    shown = (every_screen(sample) + mail_since(since, "ann").join("\n")).lower_ascii()
    for it in ["ave verum", "cantique", "shenandoah", "lift"] {
      concerts_named = Set.of(after_each(shown, it).map(rest => {
        ["(spring concert)", "(encore)"].find_where(concert => rest.trim().starts_with(concert))
      }))

      is_shared = title.trim().equals_no_case_ascii(it)
      expect concerts_named.has(none) != is_shared
        and concerts_named.size == if is_shared { 2 } else { 1 }
    }
  })
}

test "a title with its concert fits on a phone" with scenarios, test_tabs {
  set_time_limit(2m)
  play(() => {
    sample = SampleChoir()
    title = "How Lovely Is Thy Dwelling Place, Op. 45"
    _ = add_encore(sample, title, date_of(4, 17))
    id = add_encore(sample, title, date_of(4, 24), name: "Summer Festival")
    sample.add_morning(9)
    later = sample.season().rehearsals.last_where(it => it.program.has(id)) else never
    sample.ann.send(Server.absences.ask(sample.ann_id, [later.pick()], [], "Flu"))
    tab = sample.secretary.open_tab("/desk")
    tab.resize(390, 800)
    for address in [
      "/desk",
      "/desk/{sample.ann_id}/{later.id}",
      "/rehearsals/programs",
      "/singers/{sample.ann_id}",
    ] {
      tab.visit(address)
      expect tab.screen().contains("{title} (Encore)")
        and not tab.overflows_horizontally(css("html"))
    }
  })
}
