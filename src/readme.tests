// The example in README.md, step by step. Change the two together.
import test_tabs { BrowserTab, css, open_tab }
import server/scenarios { checkpoint }
import ./account { mailed_code, sign_in_by_form }
import ./mailbox { mail_to }
import ./main { play }

fn click_each(tab: BrowserTab, targets: [Str]) {
  for target in targets { tab.click(target) }
}

fn fill_in(tab: BrowserTab, fields: [(Str, Str)]) {
  for (label, text) in fields { tab.type(label, text) }
}

fn list_the_season(office: BrowserTab) {
  click_each(office, ["Pieces", "Add a concert"])
  fill_in(office, [("Title", "Spring Concert"), ("Date", "2030-04-06")])
  click_each(office, ["Save", "Add a piece to Spring Concert"])
  fill_in(office, [("Title", "Cantique")])
  expect office.value("Rehearsals that each singer needs") == "3"
  office.click("Save")

  click_each(office, ["Rehearsals", "Add a rehearsal"])
  fill_in(office, [("Date", "2030-03-05"), ("Starts", "19:00"), ("Ends", "21:00")])
  fill_in(office, [("For how many weeks running?", "3")])
  click_each(office, ["Cantique", "Save", "Add a rehearsal"])
  fill_in(office, [("Date", "2030-03-23")])
  click_each(office, ["Optional, for making up absences", "Cantique", "Save"])
}

// Returns Ann's tab, once she has signed in.
fn invite_ann(office: BrowserTab) -> BrowserTab {
  since = checkpoint()
  click_each(office, ["Account menu", "People and roles", "Invite someone"])
  fill_in(office, [("Email", "ann@example.com"), ("Name", "Ann"), ("Voice", "Alto")])
  office.click("Invite")

  ann = open_tab("/reset#{mailed_code("ann", since)}", browser: "private")
  ann.type("Password", "another-password")
  click_each(ann, ["Set password", "Sign in with it"])
  sign_in_by_form(ann, "ann", "another-password")
  ann
}

test "the README's example excuses a singer with a makeup, and shows the counts that it gives"
    with scenarios, test_tabs {
  set_time_limit(2m)
  play(() => {
    office = open_tab("/")
    sign_in_by_form(office, "secretary", "a-password")
    list_the_season(office)
    ann = invite_ann(office)
    expect ann.texts(css(".tally")) == ["3 of 3"]

    click_each(ann, ["Ask to miss a date", "Miss Tue, Mar 12"])
    expect ann.texts(css(".alert, .tally")) == ["“Cantique” would fall short.", "2 of 3"]
    ann.type("Reason", "A wedding")
    ann.click("Send the request")

    office.click("Desk")
    expect office.texts(css(".request .badge")) == ["Cantique: 2 of 3"]
    office.click(css(".request"))
    expect office.texts(css(".headcount > *")) == ["Altos: 0 of 1 left", "Thin"]
    expect office.texts(css(".choice b, .choice .badge")) == ["23", "Best fit"]
    office.click("Makeup on Sat, Mar 23")
    expect office.texts(css(".tally")) == ["3 of 3"]

    expect mail_to("ann", () => office.click("Excuse"))
      == "You're excused on March 12.\nYou have a makeup on March 23."
    expect office.is_visible("No requests are waiting.")
    expect ann.texts(css(".tally, #absences .badge, #arrangements strong"))
      == ["3 of 3", "Excused", "Makeup on Sat, Mar 23"]
  })
}
