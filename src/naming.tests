// Things that would read alike are told apart, wherever they're named.
import test_tabs { css }
import server/scenarios
import ../share/makeups { Remedy }
import ./absences
import ./main { play }
import ./news { mail_to }
import ./sample_choir { SampleChoir }

// ## Two rehearsals in a day

test "the morning and the evening each have their starting time" with scenarios, test_tabs {
  play(() => {
    sample = SampleChoir()
    evening = sample.picks([9])
    sample.add_morning(9)
    sample.ann.send(Server.absences.ask(sample.ann_id, evening + sample.picks([9, 16]), [], "Flu"))
    days = ["Tue, Mar 9 at 10:00 AM", "Tue, Mar 9 at 7:00 PM", "Tue, Mar 16"]
    tab = sample.secretary.open_tab("/desk")
    expect tab.texts(css(".request .muted")) == days.map(it => "· Alto · {it}")

    expect mail_to("ann", () => sample.answer(9, :excuse(Remedy {})))
      == "You're excused on March 9 at 10:00."
    expect mail_to("ann", () => sample.answer(9, :decline))
      == "You're still expected on March 9 at 19:00."
    expect mail_to("ann", () => sample.answer(16, :excuse(Remedy {})))
      == "You're excused on March 16."

    own = sample.ann.open_tab("/")
    expect own.texts(css("#absences strong")) == days.map(it => Text(it))
    expect days.all(it => own.is_visible("Take back {it}"))
    tab.visit("/rehearsals/programs")
    expect tab.texts(css("tbody td:first-child"))[1..5]
      == [days[0], days[1], "Sat, Mar 13", days[2]]
    expect days.map(it => tab.is_checked("Cantique on {it}")) == [false, true, true]
  })
}

test "a makeup that's off or released isn't taken for the other one that day" with scenarios {
  play(() => {
    sample = SampleChoir()
    evening = sample.ids([20])
    sample.add_morning(20, is_optional: true)
    morning = sample.rehearsal(20).id
    sample.ann_asks([9])
    booking =
      mail_to("ann", () => sample.answer(9, :excuse(Remedy { makeups: [morning] + evening })))
    expect booking.lines()[1..]
      == ["You have a makeup on March 20 at 10:00.", "You have a makeup on March 20 at 19:00."]
    expect mail_to("ann", () => sample.cancel(20)) == "Your makeup on March 20 at 10:00 is off."
    expect mail_to("ann", () => sample.release_anns(:makeup(morning)))
      == "You no longer have a makeup on March 20 at 10:00."
    expect sample.anns_record().singer.is_expected(sample.season().rehearsal(evening[0]) else never)
    expect sample.anns_gaps().is_empty()
  })
}
