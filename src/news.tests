import calls { Seen }
import server/scenarios { checkpoint, last_as_reply, set_peer, wait }
import ../share/makeups { Remedy }
import ./desk
import ./main { play }
import ./remedies
import ./sample_choir { SampleChoir }

// Returns the text of the one email that `act` sends to this person, without its closing link.
fn mail_to(name: Str, act: fn()) -> Text {
  since = checkpoint()
  act()
  wait(20s)
  sent = since.outgoing_calls("MAIL {name}@example.com")
  expect sent.size == 1
  Text(last_as_reply(sent).body.cut_text("https://app.example").0.trim())
}

test "each side hears from the other, but never a reason or a reply" with scenarios {
  play(() => {
    sample = SampleChoir()
    expect mail_to("secretary", () => sample.ann_asks([9, 16]))
      == "A singer asks to miss 2 rehearsals."

    remedy = Remedy { makeups: sample.ids([13]), sit_outs: [sample.piece_id("Shenandoah")] }
    excusing = Server.desk.answer(Seen.of(sample.case(9)), :excuse(remedy), "Get well")
    expect mail_to("ann", () => sample.secretary.send(excusing))
      == "You're excused on March 9.\nYou have a makeup on March 13.\nYou'll sit out “Shenandoah”."
    expect mail_to("ann", () => sample.answer(16, :decline)) == "You're still expected on March 16."

    reopening = Server.desk.reopen(Seen.of(sample.anns_record().absences[0]))
    expect mail_to("ann", () => sample.secretary.send(reopening)).contains("March 9")
    releasing = Server.remedies.release(Seen.of(sample.anns_record().arrangements[0]))
    expect mail_to("ann", () => sample.secretary.send(releasing))
      == "You no longer have a makeup on March 13."
  })
}

test "an email that was held up doesn't excuse a singer who has since been declined"
    with scenarios {
  play(() => {
    sample = SampleChoir()
    sample.ann_asks([9])
    set_peer("smtp", :down)
    sample.answer(9, :excuse(Remedy {}))
    wait(25m)

    since = checkpoint()
    set_peer("smtp", :ok)
    sample.secretary.send(Server.desk.reopen(Seen.of(sample.anns_record().absences[0])))
    sample.answer(9, :decline)
    wait(20m)
    last = last_as_reply(since.outgoing_calls("MAIL ann@example.com"))
    expect last.body.lines()[0] == "You're still expected on March 9."
  })
}
