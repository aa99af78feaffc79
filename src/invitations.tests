import test_tabs { css, open_tab }
import server/scenarios { becomes_true }
import ./account { join_by_form, joined }
import ./clubs { Owls, code_of, night_owls, relay_of }
import ./main { play }
import ./prints { start_meadow }

test "a visitor follows the host's link, makes an account and joins" with scenarios, test_tabs {
  play(() => {
    ann = joined("ann")
    id = ann.send(Server.clubs.found("Night Owls"))
    host = ann.open_tab("/clubs/{id}")
    host.click("Copy link")
    path = "/join/{id}/{code_of(ann, id)}"
    expect host.copied() is some(link) and link.starts_with("http") and link.ends_with(path)

    guest = open_tab(path, browser: "phone")
    expect guest.is_visible(
      "You've been invited to a club. Sign in or create an account to join it."
    )
    join_by_form(guest, "bo")
    expect guest.is_visible("Hosted by ann · 1 member")
    guest.click("Join the club")
    expect guest.address() == "/clubs/{id}" and not guest.is_visible("Copy link")
    expect not guest.screen().contains("/join/")
    expect becomes_true(10s, () => host.texts(css(".member-name")) == ["ann (you)", "bo"])
  })
}

test "the link is never sent to a member's browser" with scenarios, test_tabs {
  play(() => {
    owls = night_owls()
    tab = owls.bo.open_tab("/")
    for path in ["/clubs/{owls.id}", "/clubs/{owls.id}/new", "/prints/{start_meadow(owls)}"] {
      tab.visit(path)
    }

    expect tab.received_text().contains("Night Owls")
    expect not tab.received_text().contains(code_of(owls.ann, owls.id))
  })
}

test "accepting twice changes nothing" with scenarios {
  play(() => {
    Owls { id, ann, bo, .. } = night_owls()
    bo.send(Server.invitations.accept(id, code_of(ann, id)))
    expect relay_of(ann, id) == ["ann", "bo", "cy"]
  })
}

test "only the host has the link, and one that's been replaced is refused"
    with scenarios, test_tabs {
  play(() => {
    (Owls { id, ann, bo, .. }, di) = (night_owls(), joined("di"))
    expect bo.send(Server.clubs.one(id)).invitation_code is none
    expect bo.send(Server.invitations.replace_link(id)) fails e and e.kind is :forbidden

    old_code = code_of(ann, id)
    host = ann.open_tab("/clubs/{id}")
    host.click("Replace link")
    host.click("Replace it")
    for code in [old_code, ""] {
      expect di.send(Server.invitations.accept(id, code)) fails e
        and e.message.contains("doesn't work any more")
      expect di.send(Server.invitations.preview(id, code)) fails e and e.kind is :not_found
    }

    expect di.send(Server.clubs.one(id)) fails e and e.kind is :not_found
  })
}
