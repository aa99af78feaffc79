import test_tabs { css, open_tab }
import server/scenarios
import ./account { join_by_form, joined }
import ./main { play }

test "a newcomer founds a club, which nobody else has" with scenarios, test_tabs {
  play(() => {
    tab = open_tab("/")
    join_by_form(tab, "ann")
    tab.type("Club name", " ")
    tab.click("Found a club")
    expect tab.is_visible("Enter a name of up to 60 characters.")
    tab.type("Club name", "Night Owls")
    tab.click("Found a club")
    tab.visit("/")
    expect tab.texts(css(".clubs li")) == ["Night Owls 1 member Host"]
    expect joined("bo").send(Server.clubs.mine()).is_empty()
  })
}

test "a sign-out clears every tab" with scenarios, test_tabs {
  play(() => {
    tab = open_tab("/")
    join_by_form(tab, "ann")
    open_tab("/").click("Sign out")
    expect tab.is_visible("Sign in") and not tab.is_visible("Found a club")
  })
}
