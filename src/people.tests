import calls { Seen }
import test_tabs { BrowserTab, css, open_tab }
import server/scenarios { TestClient, anonymous, becomes_true, checkpoint, kill, move_clock, start }
import ../share/makeups { Remedy }
import ../share/season { RehearsalDetails }
import ./absences
import ./account { join_by_form, mailed_code, signed_in }
import ./choir { Settings }
import ./main { play }
import ./people
import ./rehearsals
import ./reset
import ./roles { Role }
import ./sample_choir { SampleChoir, evening, hour, march, skip_to }
import ./remedies

pub fn profile_for(name: Str, role: Role = :singer, voice: Voice = :alto) -> Profile {
  Profile {
    name,
    role,
    voice: if role is :singer { voice } else { none },
    since: time.Date.of(2026, 9, 1),
  }
}

// Returns someone whom the secretary has invited, and their account's id.
pub fn invited(name: Str, role: Role = :singer, voice: Voice = :alto) -> (TestClient, Text) {
  (secretary, since) = (signed_in("secretary"), checkpoint())
  secretary.send(
    Server.people.invite("{name.lower_ascii()}@example.com", profile_for(name, role, voice))
  )
  anonymous().send(Server.reset.set_password(mailed_code(name, since), "a-password"))
  (signed_in(name), id_of(secretary, name))
}

fn id_of(staff: TestClient, name: Str) -> Text {
  everyone = staff.send(Server.people.list())
  copy (everyone.first_where(it => it.email.equals_no_case_ascii("{name}@example.com"))
    else panic("not listed")).id
}

test "a secretary invites someone as a secretary, demotes them, and disables them"
    with scenarios, test_tabs {
  play(() => {
    (office, since) = (signed_in("secretary").open_tab("/people"), checkpoint())
    office.click(css("header button", text: "Invite someone"))
    office.type("Email", "ann@example.com")
    office.type("Name", "ann")
    office.type("Role", "Secretary")
    expect office.has_text(css(".alert"), "A secretary reads every reason")
    office.click("Invite")
    anonymous().send(Server.reset.set_password(mailed_code("ann", since), "a-password"))

    ann = signed_in("ann")
    expect ann.send(Server.people.list()).size == 2
    office.click("Options for ann@example.com")
    office.click("Edit")
    office.type("Role", "Conductor")
    office.click("Save")
    expect ann.send(Server.people.list()) fails e and e.kind is :forbidden
    office.click("Options for ann@example.com")
    office.click("Mark as having left")
    expect ann.send(Server.people.list()) fails e and e.kind is :signed_out
  })
}

test "the conductor can't invite or disable anyone" with scenarios {
  play(() => {
    ((ann, _), _) = (invited("ann", :conductor), invited("bo", :conductor))
    inviting = Server.people.invite("cy@example.com", profile_for("cy"))
    expect ann.send(inviting) fails e and e.kind is :forbidden
    expect ann.send(Server.people.list()) fails e and e.kind is :forbidden
    for person in signed_in("secretary").send(Server.people.list()) {
      expect ann.send(Server.people.set_disabled(person.id, true)) fails e and e.kind is :forbidden
    }
  })
}

test "a secretary can disable another, even the first, but not themselves" with scenarios {
  play(() => {
    ((ann, ann_id), first) = (invited("ann", :secretary), signed_in("secretary"))
    ann.send(Server.people.set_disabled(id_of(ann, "secretary"), true))
    expect first.send(Server.people.list()) fails e and e.kind is :signed_out
    expect ann.send(Server.people.set_disabled(ann_id, true)) fails e and e.kind is :forbidden
  })
}

test "a newcomer waits until the secretary gives them a part" with scenarios, test_tabs {
  play(() => {
    (newcomer, secretary) = (open_tab("/"), signed_in("secretary"))
    join_by_form(newcomer, "zoe")
    expect newcomer.is_visible("Welcome, zoe")

    office = secretary.open_tab("/people")
    office.click("Let zoe@example.com in")
    office.click("Save")
    expect office.is_visible("Choose the part that they sing.")
    office.type("Voice", "Tenor")
    office.click("Save")
    expect office.texts(css("tbody tr:last-child td"))[..4]
      == ["zoe", "zoe@example.com", "Singer", "Tenor"]
    expect secretary.send(Server.people.list())[1].profile.since == time.Date.of(2027, 3, 1)
    expect becomes_true(15s, () => newcomer.is_visible("Your season"))
  })
}

test "a secretary can take a part, but can't change their own role" with scenarios {
  play(() => {
    secretary = signed_in("secretary")
    me = copy secretary.send(Server.people.list())[0]
    stepping_down = Edit.of(me.profile, profile_for("Sue"))
    expect secretary.send(Server.people.update(me.id, stepping_down)) fails e
      and e.message == "Only another secretary can change your role."

    singing = Edit.of(me.profile, Profile { ..profile_for("Sue"), role: :secretary })
    expect secretary.send(Server.people.update(me.id, singing)).voice == :alto
  })
}

test "withdrawing an invitation deletes the absences recorded for it" with scenarios, test_tabs {
  play(() => {
    sample = SampleChoir()
    secretary = sample.secretary
    secretary.send(Server.people.invite("di@example.com", profile_for("Di")))
    secretary.send(Server.absences.ask(id_of(secretary, "di"), sample.picks([9]), [], "She phoned"))
    deleting = Server.rehearsals.delete(Seen.of(sample.rehearsal(9)))
    expect secretary.send(deleting) fails e and e.message.contains("planned around")

    office = secretary.open_tab("/people")
    for target in ["Options for di@example.com", "Withdraw the invitation", "Withdraw it"] {
      office.click(target)
    }

    secretary.send(deleting)
  })
}

test "a singer who is brought back has missed the rehearsals in between" with scenarios {
  play(() => {
    sample = SampleChoir()
    sample.secretary.send(Server.people.set_disabled(sample.ann_id, true))
    move_clock(9 * 24h)  // to the 10th
    sample.secretary.send(Server.people.set_disabled(sample.ann_id, false))
    expect sample.anns_gaps() == ["Ave verum 2", "Cantique 3", "Shenandoah 0", "Lift 1"]
  })
}

test "an absence from while a singer had left keeps their reason, and can be taken back"
    with scenarios {
  play(() => {
    sample = SampleChoir()
    sample.ann_asks([9])
    sample.secretary.send(Server.people.set_disabled(sample.ann_id, true))
    move_clock(9 * 24h)
    sample.secretary.send(Server.people.set_disabled(sample.ann_id, false))
    missed = sample.secretary.send(Server.absences.record(sample.ann_id)).absences
    expect missed.map(it => copy it.reason) == ["Had left the choir", "Hospital visit"]
    for it in missed {
      sample.secretary.send(Server.absences.take_back(Seen.of(it)))
    }

    expect sample.anns_gaps().is_empty()
  })
}

test "inviting someone again doesn't change when they started singing" with scenarios, test_tabs {
  play(() => {
    secretary = SampleChoir().secretary
    secretary.send(Server.people.invite("di@example.com", profile_for("Di")))
    office = secretary.open_tab("/people")
    office.click(css("header button", text: "Invite someone"))
    office.type("Email", "di@example.com")
    office.type("Name", "Di")
    office.type("Voice", "Alto")
    office.click("Invite")
    expect office.has_text(css("body"), "The invitation is on its way.")
    expect secretary.send(Server.remedies.outlook(id_of(secretary, "di"))).shortfalls.is_empty()
  })
}

// ## A change of voice

// What the conductor's list for that day shows, as in "Altos Ann Basses Bo".
fn sections_on(sample: SampleChoir, conductor: TestClient, day: Int) -> Text {
  tab = conductor.open_tab("/rehearsals/{sample.rehearsal(day).id}")
  listed = tab.texts(css("article:has(li) h2, article li")).join(" ")
  tab.close()
  listed
}

// "Lift" is the fourth piece, and this is blank for someone who doesn't sing it.
fn lift_tally(sample: SampleChoir, id: Str) -> Text {
  tab = sample.secretary.open_tab("/singers/{id}")
  tally = tab.texts(css(".standings li:nth-child(4) .tally")).join("")
  tab.close()
  tally
}

test "a bass who is made an alto during their rehearsal wasn't at it" with scenarios, test_tabs {
  play(() => {
    (sample, (conductor, _)) = (SampleChoir(), invited("Cy", :conductor))
    skip_to(25, 19h + 30m)
    sample.set_voice(sample.bo_id, :alto)
    expect lift_tally(sample, sample.bo_id) == "1 of 2"
    expect sections_on(sample, conductor, 2) == "Altos Ann Basses Bo"
    expect sections_on(sample, conductor, 25) == "Altos Ann"

    recording = Server.absences.ask(sample.bo_id, sample.picks([25]), [], "Didn't come")
    expect sample.secretary.send(recording) fails e
      and e.message == "Bo isn't expected at the rehearsal on March 25."
  })
}

test "a bass who is made an alto before their rehearsal is expected at it"
    with scenarios, test_tabs {
  play(() => {
    sample = SampleChoir()
    skip_to(25, 18h)
    sample.set_voice(sample.bo_id, :alto)
    expect lift_tally(sample, sample.bo_id) == "2 of 2"
    move_clock(24h)
    expect lift_tally(sample, sample.bo_id) == "2 of 2"
  })
}

test "an alto who is made a soprano keeps the altos' rehearsal" with scenarios, test_tabs {
  play(() => {
    (sample, (conductor, _)) = (SampleChoir(), invited("Cy", :conductor))
    sample.change(25, it => { it.voices = [:alto] })
    skip_to(26, 9h)
    sample.set_voice(sample.ann_id, :soprano)
    expect lift_tally(sample, sample.ann_id) == "2 of 2"
    expect sections_on(sample, conductor, 25) == "Altos Ann"

    // The latest rehearsal comes first, and has the sopranos, altos, tenors and basses in turn.
    schedule = conductor.open_tab("/rehearsals?period=past")
    expect schedule.texts(css(".turnout b"))[..8].join("") == "01000101"
    sample.secretary.send(Server.absences.ask(sample.ann_id, sample.picks([25]), [], "Didn't come"))
  })
}

fn save_bo_as(office: BrowserTab, voice: Str, from: Str) {
  for target in ["Options for bo@example.com", "Edit"] { office.click(target) }
  expect office.value("Voice applies from") == ""
  office.type("Voice", voice)
  office.type("Voice applies from", from)
  office.click("Save")
}

test "a date corrects a voice from that day on, and each result outlasts a restart"
    with scenarios, test_tabs {
  set_time_limit(2m)
  play(() => {
    (sample, (conductor, _)) = (SampleChoir(), invited("Cy", :conductor))
    skip_to(26, 9h)
    for (voice, from, is_refused, lift, second, twenty_fifth) in [
      ("Alto", "", false, "1 of 2", "Altos Ann Basses Bo", "Altos Ann"),
      ("Alto", "2027-03-27", true, "1 of 2", "Altos Ann Basses Bo", "Altos Ann"),
      ("Alto", "2027-03-26", false, "1 of 2", "Altos Ann Basses Bo", "Altos Ann"),
      ("Alto", "2027-03-25", false, "2 of 2", "Altos Ann Basses Bo", "Altos Ann Bo"),
      ("Tenor", "2026-09-01", false, "", "Altos Ann Tenors Bo", "Altos Ann"),
    ] {
      office = sample.secretary.open_tab("/people")
      save_bo_as(office, voice, from)
      expect office.is_visible("That date can't be after today.") == is_refused
      if is_refused { office.click("Cancel") }
      office.close()
      for is_restarted in [false, true] {
        if is_restarted {
          kill()
          start([])
        }

        expect lift_tally(sample, sample.bo_id) == lift
        expect sections_on(sample, conductor, 2) == second
        expect sections_on(sample, conductor, 25) == twenty_fifth
      }
    }
  })
}

fn voices_of(sample: SampleChoir, id: Str, days: [Int]) -> List<Voice> {
  singer = sample.secretary.send(Server.absences.record(id)).singer
  days.map(day => singer.voice_at(sample.rehearsal(day)) else panic("they had no part"))
}

test "a dated voice replaces the changes since its day began, and keeps the earlier ones"
    with scenarios {
  play(() => {
    sample = SampleChoir()
    vigil = RehearsalDetails { ..evening(march(10), []), starts: hour(0), ends: hour(1) }
    sample.secretary.send(Server.rehearsals.add(vigil, 1))
    for voice in [Voice.tenor, Voice.alto, Voice.soprano] {
      move_clock(7 * 24h)  // to the 8th, the 15th and the 22nd
      sample.set_voice(sample.bo_id, voice)
    }

    days = [2, 9, 10, 16, 23]
    expect voices_of(sample, sample.bo_id, days) == [:bass, :tenor, :tenor, :alto, :soprano]
    sample.edit_person(sample.bo_id, it => { it.voice_from = march(10) })
    expect voices_of(sample, sample.bo_id, days) == [:bass, :tenor, :soprano, :soprano, :soprano]
  })
}

test "someone who gives up their part, and takes another, keeps their old voice's rehearsals"
    with scenarios {
  play(() => {
    sample = SampleChoir()
    skip_to(3, 9h)
    sample.edit_person(sample.bo_id, it => { it.role = :conductor })
    sample.edit_person(sample.bo_id, it => { it = profile_for("Bo", voice: :alto) })
    expect voices_of(sample, sample.bo_id, [2, 9]) == [:bass, :alto]
  })
}

test "a new voice is for a rehearsal that turns out not to have begun, once the zone is chosen"
    with scenarios {
  play(() => {
    sample = SampleChoir()
    skip_to(9, 22h)
    sample.set_voice(sample.bo_id, :alto)
    expect voices_of(sample, sample.bo_id, [2, 9]) == [:bass, :bass]

    // It's 17:00 there.
    settings = sample.secretary.send(Server.choir.settings())
    moved = Settings { ..settings, zone: "America/New_York" }
    _ = sample.secretary.send(Server.choir.update(Edit.of(settings, moved)))
    expect voices_of(sample, sample.bo_id, [2, 9]) == [:bass, :alto]
  })
}

test "a past makeup is listed by the voice that the singer had then" with scenarios, test_tabs {
  play(() => {
    sample = SampleChoir()
    for day in [13, 20] {
      sample.change(day, it => { it.voices = [:alto] })
    }

    sample.arrange_for_ann(Remedy { makeups: sample.ids([13, 20]) })
    sample.ann_asks([20])
    sample.answer(20, :excuse(Remedy {}))
    skip_to(21, 9h)
    sample.set_voice(sample.ann_id, :soprano)
    tab = sample.secretary.open_tab("/singers/{sample.ann_id}")
    expect tab.texts(css("#arrangements strong"))
      == ["Makeup on Sat, Mar 13", "Excused from makeup on Sat, Mar 20"]
  })
}

// ## Taking a part away, and giving it back

fn edit_ann(office: BrowserTab) {
  for target in ["Options for ann@example.com", "Edit"] { office.click(target) }
}

fn save_ann(sample: SampleChoir, fields: [(Str, Str)]) {
  office = sample.secretary.open_tab("/people")
  edit_ann(office)
  for (label, text) in fields { office.type(label, text) }
  office.click("Save")
  expect not office.is_visible("Save")
  office.close()
}

fn anns_since(sample: SampleChoir) -> Text { "{sample.anns_outlook().singer.since}" }

test "a part that's taken away and given back leaves her past as it was" with scenarios, test_tabs {
  set_time_limit(2m)
  is_secretary = each(false, true)
  play(() => {
    sample = SampleChoir()
    skip_to(10, 9h)
    if is_secretary {
      save_ann(sample, [("Role", "Secretary")])
      save_ann(sample, [("Voice", "None")])
      save_ann(sample, [("Voice", "Alto")])
    } else {
      save_ann(sample, [("Role", "Conductor")])
      save_ann(sample, [("Role", "Singer"), ("Voice", "Alto")])
    }

    expect sample.anns_gaps().is_empty() and anns_since(sample) == "2026-09-01"
    expect sections_on(sample, sample.secretary, 9) == "Altos Ann Basses Bo"
  })
}

test "a time with no part doesn't count, until a voice is dated back over it"
    with scenarios, test_tabs {
  set_time_limit(2m)
  since = each("", "2026-09-01")
  play(() => {
    sample = SampleChoir()
    skip_to(3, 9h)
    save_ann(sample, [("Role", "Conductor")])
    move_clock(14 * 24h)
    save_ann(sample, [("Role", "Singer"), ("Voice", "Alto"), ("Singing since", since)])
    expect sample.secretary.open_tab("/singers/{sample.ann_id}").texts(css(".tally"))
      == ["2 of 3", "2 of 4", "1 of 2", "2 of 2"]
    expect [2, 9, 16].map(day => sections_on(sample, sample.secretary, day)).join(", ")
      == "Altos Ann Basses Bo, Basses Bo, Basses Bo"

    save_ann(sample, [("Voice applies from", "2027-03-03")])
    expect sample.anns_gaps().is_empty()
  })
}

test "someone who has lost her part is still listed where she was expected"
    with scenarios, test_tabs {
  play(() => {
    sample = SampleChoir()
    skip_to(3, 9h)
    save_ann(sample, [("Role", "Conductor")])
    move_clock(7 * 24h)
    expect [2, 9, 16].map(day => sections_on(sample, sample.secretary, day)).join(", ")
      == "Altos Ann Basses Bo, Basses Bo, Basses Bo"

    // These are March 9 and 2, and February 23.
    tab = sample.secretary.open_tab("/rehearsals?period=past")
    expect tab.texts(css(".turnout b")).join("") == "000101010101"
    tab.visit("/readiness")
    expect tab.texts(css(".row-link")) == ["Bo"]

    sample.secretary.send(Server.absences.ask(sample.bo_id, sample.picks([2]), [], "Didn't come"))
    sample.edit_person(sample.bo_id, it => { (it.voice, it.voice_from) = (:alto, march(1)) })
    expect sample.case(2).headcounts.map(it => (it.voice, it.left, it.called)) == [(:alto, 1, 2)]
  })
}

test "the form says what a blank date means, and can date a part that's given back"
    with scenarios, test_tabs {
  play(() => {
    sample = SampleChoir()
    skip_to(3, 9h)
    save_ann(sample, [("Role", "Conductor")])
    move_clock(14 * 24h)
    office = sample.secretary.open_tab("/people")
    edit_ann(office)
    expect not office.is_visible("Voice applies from")
    for (label, text) in [("Role", "Singer"), ("Voice", "Alto")] { office.type(label, text) }
    expect office.value("Singing since") == ""
    expect office.has_text(css("dialog"), "Leave it blank to keep their earlier date, Sep 1, 2026.")
    office.type("Voice applies from", "2027-03-10")
    office.click("Save")
    expect sample.anns_gaps() == ["Cantique 3", "Shenandoah 1"]

    // With the same role and voice, clearing the date is itself the change.
    edit_ann(office)
    expect office.has_text(css("dialog"), "Leave it blank for today.")
    office.type("Singing since", "")
    office.click("Save")
    expect anns_since(sample) == "2027-03-17"
  })
}

test "a first part counts from the date that's given, however long she had none" with scenarios {
  play(() => {
    (sample, (_, id)) = (SampleChoir(), invited("Cy", :conductor))
    skip_to(10, 9h)
    sample.edit_person(id, it => { (it.role, it.voice, it.since) = (:singer, :alto, march(3)) })
    cy = sample.secretary.send(Server.absences.record(id)).singer
    expect [2, 9].map(day => cy.is_expected(sample.rehearsal(day))) == [false, true]
  })
}

test "a makeup from when a singer had no part stays listed, and doesn't count"
    with scenarios, test_tabs {
  play(() => {
    sample = SampleChoir()
    sample.arrange_for_ann(Remedy { makeups: sample.ids([13]) })
    skip_to(12, 9h)
    save_ann(sample, [("Role", "Conductor")])
    move_clock(2 * 24h)
    save_ann(sample, [("Role", "Singer"), ("Voice", "Alto")])
    tab = sample.secretary.open_tab("/singers/{sample.ann_id}")
    expect tab.texts(css("#arrangements strong")) == ["Uncounted makeup on Sat, Mar 13"]
    expect tab.texts(css(".tally"))[1] == "4 of 4"
  })
}
