import test_tabs { css }
import server/scenarios
import ./account { signed_in }
import ./main { play }

test "the secretary names the choir and picks its time zone" with scenarios, test_tabs {
  play(() => {
    secretary = signed_in("secretary")
    tab = secretary.open_tab("/choir")
    tab.type("Name", "Millbrook Singers")
    tab.type("Time zone", "auckl")
    tab.click("Pacific/Auckland")
    tab.click("Save")
    expect tab.texts(css(".brand")) == ["Millbrook Singers"]
    expect secretary.send(Server.choir.settings()).zone == "Pacific/Auckland"

    tab.type("Time zone", "Atlantis")
    tab.click("Save")
    expect tab.is_visible("Choose a time zone from the list.")
  })
}
