import test_tabs { css }
import server/scenarios
import ./account { joined, signed_in }
import ./main { play }

test "concerts are listed by date" with scenarios, test_tabs {
  play(() => {
    tab = signed_in("secretary").open_tab("/repertoire")
    for (title, date) in [("Summer", "2027-06-12"), ("Spring", "2027-04-10")] {
      tab.type("Title", title)
      tab.type("Date", date)
      tab.click("Add a concert")
    }

    expect tab.texts(css("main h2")) == ["Spring", "Summer"]
  })
}
