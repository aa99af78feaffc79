import test_tabs { css }
import server/scenarios
import ../share/press { meadow }
import ./account { joined }
import ./clubs
import ./main { play }
import ./page_helpers { drawn }
import ./server_helpers { member_id, move, night_owls, second_club, start_meadow, start_print }
import ./turns

test "the studio and the club list each print where it belongs" with scenarios, test_tabs {
  play(() => {
    owls = night_owls()
    tab = owls.cy.open_tab("/")
    expect tab.is_visible("Nothing is waiting for you.")

    _ = start_print(owls, meadow(), "Blank", "ann")
    half = start_print(owls, meadow(), "Half", "bo")
    owls.bo.send(Server.turns.play(half, move(1, :lemon, [0, 1, 2, 3])))
    done = start_print(owls, meadow(), "Done", "ann")
    owls.ann.send(Server.turns.play(done, move(1, :lemon, [0, 1, 2, 3])))
    owls.bo.send(Server.turns.play(done, move(2, :sky, [4, 5, 6, 7])))

    tab.reload()
    expect tab.is_visible("It's your turn at 1 print.")
    expect tab.texts(css(".wall li")) == [
      "Half Night Owls 1 of 2 layers · 53% likeness Your turn",
      "Blank Night Owls 0 of 2 layers · 25% likeness ann's turn",
    ]
    expect drawn(tab, ".wall li:first-child .sheet:first-child") == "PPPP YYYY YYYY YYYY"
    expect drawn(tab, ".wall li:first-child .sheet:last-child") == "PPPP YYYY GGGG GGGG"

    tab.click("Night Owls")
    expect tab.texts(css("#on-press h3")) == ["Blank", "Half"]
    expect tab.texts(css("#gallery li")) == ["Done 100% likeness By ann, bo"]
    expect tab.texts(css(".member")) == ["ann 1 print", "bo 2 prints", "cy (you) 0 prints"]

    // Cy has printed least, so is suggested to go first.
    host = owls.ann.open_tab("/clubs/{owls.id}/new", browser: "ann")
    expect host.value("Who goes first") == member_id(owls.ann, owls.id, "cy")
  })
}

test "the studio shows fifty prints at most, and those that are waiting for you come first"
    with scenarios, test_tabs {
  play(() => {
    owls = night_owls()
    larks = second_club(owls)
    for _ in 0..50 { _ = start_print(owls, meadow(), "Ann's", "ann") }
    for _ in 0..2 { _ = start_print(larks, meadow(), "Bo's", "bo") }
    _ = start_print(larks, meadow(), "Ann's", "ann")

    rest = "Your clubs have 3 more prints on the press."
    bo = owls.bo.open_tab("/")
    expect bo.texts(css(".wall h3"))
      == List.filled(2, Text("Bo's")) + List.filled(48, Text("Ann's"))
    expect bo.is_visible("It's your turn at 2 prints.") and bo.is_visible(rest)

    ann = owls.ann.open_tab("/", browser: "ann")
    expect ann.texts(css(".wall .badge")) == List.filled(50, Text("Your turn"))
    expect ann.is_visible("It's your turn at 51 prints.") and ann.is_visible(rest)

    // Cy is only in the first club.
    cy = owls.cy.open_tab("/", browser: "cy")
    expect cy.count(css(".wall li")) == 50 and not cy.screen().contains("Your clubs have")
  })
}

test "the gallery goes by when prints were finished, a page at a time" with scenarios, test_tabs {
  play(() => {
    owls = night_owls()
    ids = List.filled_by(13, i => start_print(owls, meadow(), "{i + 1}", "bo"))
    for id in reverse ids {
      owls.bo.send(Server.turns.play(id, move(1, :lemon, [])))
      owls.ann.send(Server.turns.end_early(id, 2))
    }

    tab = owls.cy.open_tab("/clubs/{owls.id}")
    expect tab.texts(css("#gallery h3")).join(" ") == "1 2 3 4 5 6 7 8 9 10 11 12"
    tab.click("Older prints")
    expect tab.texts(css("#gallery h3")) == ["13"] and not tab.is_visible("Older prints")
  })
}

test "another club's prints aren't listed" with scenarios {
  play(() => {
    (owls, di) = (night_owls(), joined("di"))
    _ = start_meadow(owls)
    larks = di.send(Server.clubs.found("Larks"))
    expect di.send(Server.gallery.on_my_presses()).prints.is_empty()
    expect di.send(Server.gallery.on_press(larks)).is_empty()
    expect di.send(Server.gallery.on_press(owls.id)) fails e and e.kind is :not_found
    expect di.send(Server.gallery.finished(owls.id, none)) fails e and e.kind is :not_found
  })
}
