// Founding, renaming and closing a club.
import test_tabs { css, open_tab }
import server/scenarios { stored_rows }
import ./account { join_by_form, joined }
import ./main { play }
import ./prints
import ./relay
import ./server_helpers { Owls, move, night_owls, relay_of, second_club, start_meadow }
import ./turns

test "a newcomer founds a club, which nobody else has" with scenarios, test_tabs {
  play(() => {
    tab = open_tab("/")
    join_by_form(tab, "ann")
    tab.type("Club name", " ")
    tab.click("Found a club")
    expect tab.is_visible("Enter a name of up to 60 characters.")
    tab.type("Club name", "Night Owls")
    tab.click("Found a club")
    expect tab.texts(css("h1")) == ["Night Owls"]
    tab.click("Studio")
    expect tab.texts(css(".clubs li")) == ["Night Owls ann You host"]
    expect joined("bo").send(Server.clubs.mine()).is_empty()
  })
}

test "a sign-out clears every tab" with scenarios, test_tabs {
  play(() => {
    tab = open_tab("/")
    join_by_form(tab, "ann")
    open_tab("/").click("Sign out")
    expect tab.is_visible("Sign in") and not tab.is_visible("Found a club")
  })
}

test "the host renames the club, and a member renames themselves" with scenarios, test_tabs {
  play(() => {
    Owls { id, ann, bo, .. } = night_owls()
    expect bo.send(Server.clubs.rename(id, Edit.of("Night Owls", "Mine"))) fails e
      and e.kind is :forbidden
    host = ann.open_tab("/clubs/{id}")
    host.click("Settings")
    host.type("Club name", "Larks")
    host.click("Save")
    expect host.texts(css("h1")) == ["Larks"]

    tab = bo.open_tab("/account", browser: "bo")
    tab.type("Your name, as your clubs see it", "Bo Ng")
    tab.click("Save name")
    expect relay_of(ann, id) == ["ann", "Bo Ng", "cy"]
  })
}

test "a club only closes once its host is alone, and takes just its own prints"
    with scenarios, test_tabs {
  play(() => {
    owls = night_owls()
    (done, begun) = (start_meadow(owls), start_meadow(owls))
    owls.bo.send(Server.turns.play(done, move(1, :lemon, [])))
    owls.cy.send(Server.turns.play(done, move(2, :sky, [])))
    larks = second_club(owls)
    kept = start_meadow(larks)

    expect owls.bo.send(Server.clubs.close(owls.id)) fails e and e.kind is :forbidden
    expect owls.ann.send(Server.clubs.close(owls.id)) fails e
      and e.message.contains("others are in it")
    owls.bo.send(Server.relay.leave(owls.id))
    owls.cy.send(Server.relay.leave(owls.id))
    tab = owls.ann.open_tab("/clubs/{owls.id}")
    tab.click("Settings")
    tab.click("Close the club")
    tab.click("Close it")
    expect tab.texts(css(".clubs h3")) == ["Larks"]
    expect stored_rows("prints").map(row => row.key.contains(kept)) == [true]
    expect owls.ann.send(Server.prints.one(begun)) fails e and e.kind is :not_found
  })
}
