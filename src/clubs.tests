import test_tabs { BrowserTab, css, open_tab }
import server/scenarios { stored_rows }
import ../share/press { meadow }
import ../share/trial { step_of }
import ./account { join_by_form, joined }
import ./main { play }
import ./prints
import ./relay
import ./server_helpers { Owls, code_of, member_id, move, night_owls, pin, relay_of, second_club, start_meadow }
import ./turns { Move }

test "a newcomer founds a club, which nobody else has" with scenarios, test_tabs {
  play(() => {
    tab = open_tab("/")
    join_by_form(tab, "ann")
    tab.type("Club name", " ")
    tab.click("Found a club")
    expect tab.is_visible("Enter a name of up to 60 characters.")
    tab.type("Club name", "Night Owls")
    tab.click("Found a club")
    expect tab.texts(css("h1")) == ["Night Owls"]
    tab.click("Studio")
    expect tab.texts(css(".clubs li")) == ["Night Owls ann You host"]
    expect joined("bo").send(Server.clubs.mine()).is_empty()
  })
}

test "a sign-out clears every tab" with scenarios, test_tabs {
  play(() => {
    tab = open_tab("/")
    join_by_form(tab, "ann")
    open_tab("/").click("Sign out")
    expect tab.is_visible("Sign in") and not tab.is_visible("Found a club")
  })
}

test "the host renames the club, and a member renames themselves" with scenarios, test_tabs {
  play(() => {
    Owls { id, ann, bo, .. } = night_owls()
    expect bo.send(Server.clubs.rename(id, Edit.of("Night Owls", "Mine"))) fails e
      and e.kind is :forbidden
    host = ann.open_tab("/clubs/{id}")
    host.click("Settings")
    host.type("Club name", "Larks")
    host.click("Save")
    expect host.texts(css("h1")) == ["Larks"]

    tab = bo.open_tab("/account", browser: "bo")
    tab.type("Your name, as your clubs see it", "Bo Ng")
    tab.click("Save name")
    expect relay_of(ann, id) == ["ann", "Bo Ng", "cy"]
  })
}

test "a club only closes once its host is alone, and takes just its own prints"
    with scenarios, test_tabs {
  play(() => {
    owls = night_owls()
    (done, begun) = (start_meadow(owls), start_meadow(owls))
    owls.bo.send(Server.turns.play(done, move(1, :lemon, [])))
    owls.cy.send(Server.turns.play(done, move(2, :sky, [])))
    larks = second_club(owls)
    kept = start_meadow(larks)

    expect owls.bo.send(Server.clubs.close(owls.id)) fails e and e.kind is :forbidden
    expect owls.ann.send(Server.clubs.close(owls.id)) fails e
      and e.message.contains("others are in it")
    owls.bo.send(Server.relay.leave(owls.id))
    owls.cy.send(Server.relay.leave(owls.id))
    tab = owls.ann.open_tab("/clubs/{owls.id}")
    tab.click("Settings")
    tab.click("Close the club")
    tab.click("Close it")
    expect tab.texts(css(".clubs h3")) == ["Larks"]
    expect stored_rows("prints").map(row => row.key.contains(kept)) == [true]
    expect owls.ann.send(Server.prints.one(begun)) fails e and e.kind is :not_found
  })
}

test "a long name doesn't run off a phone's screen" with scenarios, test_tabs {
  play(() => {
    Owls { id, ann, .. } = night_owls()
    _ = ann.send(
      Server.clubs.rename(id, Edit.of("Night Owls", "Holzschnittfreundeskreisvereinigung"))
    )
    tab = ann.open_tab("/clubs/{id}")
    tab.resize(360, 800)
    expect not tab.overflows_horizontally(css("html"))
  })
}

test "every screen and question fits a phone, with the longest words that are accepted"
    with scenarios, test_tabs {
  set_time_limit(2m)
  play(() => {
    Owls { id, ann, bo, .. } = night_owls()
    (word, name, ann_id) = ("W".repeat(60), "W".repeat(100), member_id(ann, id, "ann"))
    _ = ann.send(Server.clubs.rename(id, Edit.of("Night Owls", word)))
    _ = ann.send(Server.account.rename(Edit.of("ann", "M".repeat(100))))
    _ = bo.send(Server.account.rename(Edit.of("bo", name)))
    prints = List.filled_by(3, _ => ann.send(Server.prints.start(id, meadow(), word, ann_id)))
    for printed in prints[1..] {
      ann.send(Server.turns.play(printed, Move { ..move(1, :lemon, []), note: "W".repeat(200) }))
    }

    ann.send(Server.turns.end_early(prints[2], 2))
    pin(bo, prints[0], [step_of(:lemon, []), step_of(:sky, [])], "W".repeat(200))
    (path, presses): (Text, List<Text>) = each(
      ("/", []),
      ("/account", []),
      ("/join/{id}/{code_of(ann, id)}", []),
      ("/clubs/{id}/new", []),
      ("/clubs/{id}", ["More for {name}", "Remove from the club"]),
      ("/prints/{prints[0]}", ["Pass"]),
      ("/prints/{prints[0]}", ["Step through {name}'s pin"]),
      ("/prints/{prints[0]}", ["Copy into your trial: {name}'s pin", "Take down {name}'s pin"]),
      ("/prints/{prints[1]}", ["Skip"]),
      ("/prints/{prints[2]}", []),
    )
    tab = ann.open_tab(path)
    tab.resize(360, 800)
    expect not tab.overflows_horizontally(css("html"))
    for press in presses { tab.click(press) }
    expect not tab.overflows_horizontally(css("html"))
    if not presses.is_empty() { expect question_fits(tab) }
  })
}

// What sticks out of a dialog's left side can't be scrolled to, so this measures each part.
fn question_fits(tab: BrowserTab) -> Bool {
  parts = tab.bounding_boxes(css("dialog[open] *"))
  not tab.overflows_horizontally(css("dialog[open]"))
    and parts.all(part => part.x >= 0.0 and part.x + part.width <= 360.0)
}
