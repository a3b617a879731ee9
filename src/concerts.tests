import test_tabs { BrowserTab, css }
import server/scenarios
import ./account { signed_in }
import ./main { play }
import ./pieces { PieceDetails }
import ./sample_choir { SampleChoir, date_of, march }

fn add_concert(tab: BrowserTab, title: Str, date: Str) {
  tab.click("Add a concert")
  tab.type("Title", title)
  tab.type("Date", date)
  tab.click("Save")
}

test "concerts are listed by date, and a past one isn't added" with scenarios, test_tabs {
  play(() => {
    tab = signed_in("secretary").open_tab("/repertoire")
    expect tab.is_visible("No concert is planned yet.")
    add_concert(tab, "Summer", "2027-06-12")
    add_concert(tab, "Tonight", "2027-03-01")
    add_concert(tab, "Winter", "2027-02-28")
    expect tab.is_visible("That date has already passed.")
    tab.click("Cancel")
    expect tab.texts(css("main h2")) == ["Tonight", "Summer"]
    expect not tab.is_visible("Past concerts")
  })
}

test "a piece is added, edited and deleted, and only then can its concert go"
    with scenarios, test_tabs {
  play(() => {
    tab = signed_in("secretary").open_tab("/repertoire")
    add_concert(tab, "Spring", "2027-04-10")
    tab.click("Add a piece to Spring")
    tab.type("Title", "Lift Thine Eyes")
    tab.type("Rehearsals that each singer needs", "0")
    tab.click("Save")
    expect tab.is_visible("Choose a number from 1 to 40.")
    tab.type("Rehearsals that each singer needs", "2")
    tab.click("Save")
    expect tab.texts(css("li span")) == ["Lift Thine Eyes", "Full choir", "2 rehearsals"]

    for target in ["Options for Lift Thine Eyes", "Edit", "Tenors", "Basses", "Save"] {
      tab.click(target)
    }

    expect tab.is_visible("Sopranos and Altos")

    for target in ["Options for Spring", "Delete"] { tab.click(target) }
    expect tab.has_text(css("body"), "This concert still has pieces.")
    for target in ["Options for Lift Thine Eyes", "Delete", "Delete it"] { tab.click(target) }
    for target in ["Options for Spring", "Delete"] { tab.click(target) }
    expect tab.is_visible("No concert is planned yet.")
  })
}

test "moving a concert changes which rehearsals count, and a past one has no gaps" with scenarios {
  play(() => {
    sample = SampleChoir()
    move_concert(sample, march(23))
    expect sample.anns_gaps() == ["Lift 1"]
    move_concert(sample, march(1))
    expect sample.anns_gaps() == ["Ave verum 1", "Cantique 1", "Shenandoah 0", "Lift 0"]
    move_concert(sample, date_of(2, 28))
    expect sample.anns_gaps().is_empty()
  })
}

fn move_concert(sample: SampleChoir, date: time.Date) {
  concert = copy sample.secretary.send(Server.concerts.list())[0].concert
  change = Edit.of(concert.details, ConcertDetails { ..concert.details, date })
  _ = sample.secretary.send(Server.concerts.update(concert.id, change))
}

test "a concert or a piece isn't deleted if it has changed since it was seen" with scenarios {
  play(() => {
    secretary = SampleChoir().secretary
    listed = copy secretary.send(Server.concerts.list())[0]
    (concert, piece) = (listed.concert, listed.pieces[0])
    moved = ConcertDetails { ..concert.details, date: date_of(4, 11) }
    renamed = PieceDetails { ..piece.details, title: "Ave Maria" }
    _ = secretary.send(Server.concerts.update(concert.id, Edit.of(concert.details, moved)))
    _ = secretary.send(Server.pieces.update(piece.id, Edit.of(piece.details, renamed)))
    for call in [Server.concerts.delete(Seen.of(concert)), Server.pieces.delete(Seen.of(piece))] {
      expect secretary.send(call) fails e and e.code == "changed_elsewhere"
    }
  })
}
