import test_tabs { css, open_tab }
import server/scenarios { TestClient }
import ./account { join_by_form, joined }
import ./invitations
import ./main { play }

// Ann is the host, and the relay goes Ann, Bo, Cy.
pub data Owls { id: Text, ann: TestClient, bo: TestClient, cy: TestClient }

pub fn night_owls() -> Owls {
  (ann, bo, cy) = (joined("ann"), joined("bo"), joined("cy"))
  id = ann.send(Server.clubs.found("Night Owls"))
  for newcomer in [copy bo, copy cy] {
    newcomer.send(Server.invitations.accept(id, code_of(ann, id)))
  }

  Owls { id, ann, bo, cy }
}

pub fn code_of(host: TestClient, club_id: Str) -> Text {
  host.send(Server.clubs.one(club_id)).invitation_code else panic("a host has the code")
}

pub fn member_id(member: TestClient, club_id: Str, name: Str) -> Text {
  members = member.send(Server.clubs.one(club_id)).members
  copy (members.first_where(it => it.name == name) else panic("they aren't in the club")).id
}

pub fn relay_of(member: TestClient, club_id: Str) -> List<Text> {
  member.send(Server.clubs.one(club_id)).members.map(it => it.name)
}

test "a newcomer founds a club, which nobody else has" with scenarios, test_tabs {
  play(() => {
    tab = open_tab("/")
    join_by_form(tab, "ann")
    tab.type("Club name", " ")
    tab.click("Found a club")
    expect tab.is_visible("Enter a name of up to 60 characters.")
    tab.type("Club name", "Night Owls")
    tab.click("Found a club")
    expect tab.texts(css("h1")) == ["Night Owls"]
    tab.click("Studio")
    expect tab.texts(css(".clubs li")) == ["Night Owls ann You host"]
    expect joined("bo").send(Server.clubs.mine()).is_empty()
  })
}

test "a sign-out clears every tab" with scenarios, test_tabs {
  play(() => {
    tab = open_tab("/")
    join_by_form(tab, "ann")
    open_tab("/").click("Sign out")
    expect tab.is_visible("Sign in") and not tab.is_visible("Found a club")
  })
}
