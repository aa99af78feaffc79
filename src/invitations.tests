import tasks
import test_tabs { css, open_tab }
import server/scenarios { TestClient, becomes_true, kill, start }
import ../share/press { three_inks }
import ./account { join_by_form, joined, signed_in }
import ./clubs
import ./main { play }
import ./people
import ./relay
import ./server_helpers {
  Owls, code_of, member_id, move, night_owls, relay_of, start_meadow, start_print, whose_turn,
}
import ./turns

test "a visitor follows the host's link, makes an account and joins" with scenarios, test_tabs {
  play(() => {
    ann = joined("ann")
    id = ann.send(Server.clubs.found("Night Owls"))
    host = ann.open_tab("/clubs/{id}")
    host.click("Copy link")
    path = "/join/{id}/{code_of(ann, id)}"
    expect host.copied() is some(link) and link.starts_with("http") and link.ends_with(path)

    guest = open_tab(path, browser: "phone")
    expect guest.is_visible(
      "You've been invited to a club. Sign in or create an account to join it."
    )
    join_by_form(guest, "bo")
    expect guest.is_visible("Hosted by ann · 1 member")
    guest.click("Join the club")
    expect guest.address() == "/clubs/{id}" and not guest.is_visible("Copy link")
    expect not guest.screen().contains("/join/")
    expect becomes_true(10s, () => host.texts(css(".member-name")) == ["ann (you)", "bo"])
  })
}

test "the link is never sent to a member's browser" with scenarios, test_tabs {
  play(() => {
    owls = night_owls()
    tab = owls.bo.open_tab("/")
    for path in ["/clubs/{owls.id}", "/clubs/{owls.id}/new", "/prints/{start_meadow(owls)}"] {
      tab.visit(path)
    }

    expect tab.received_text().contains("Night Owls")
    expect not tab.received_text().contains(code_of(owls.ann, owls.id))
  })
}

test "accepting twice changes nothing" with scenarios {
  play(() => {
    Owls { id, ann, bo, .. } = night_owls()
    bo.send(Server.invitations.accept(id, code_of(ann, id)))
    expect relay_of(ann, id) == ["ann", "bo", "cy"]
  })
}

test "only the host has the link, and one that's been replaced is refused"
    with scenarios, test_tabs {
  play(() => {
    (Owls { id, ann, bo, .. }, di) = (night_owls(), joined("di"))
    expect bo.send(Server.clubs.one(id)).invitation_code is none
    expect bo.send(Server.invitations.replace_link(id)) fails e and e.kind is :forbidden

    old_code = code_of(ann, id)
    host = ann.open_tab("/clubs/{id}")
    host.click("Replace link")
    host.click("Replace it")
    for code in [old_code, ""] {
      expect di.send(Server.invitations.accept(id, code)) fails e
        and e.message.contains("doesn't work any more")
      expect di.send(Server.invitations.preview(id, code)) fails e and e.kind is :not_found
    }

    expect di.send(Server.clubs.one(id)) fails e and e.kind is :not_found
  })
}

// They can't see the invitation or accept it, and are told just what a replaced link would say.
fn expect_refused(person: TestClient, club_id: Str, code: Str) {
  why = "That invitation doesn't work any more. Ask the club's host for a new link."
  expect person.send(Server.invitations.preview(club_id, code)) fails e
    and (e.kind, e.message) == (:not_found, why)
  expect person.send(Server.invitations.accept(club_id, code)) fails e
    and (e.kind, e.message) == (:not_found, why)
}

test "Bo can't take Ann's turn by leaving and rejoining, and the link works for others"
    with scenarios {
  play(() => {
    (owls, di) = (night_owls(), joined("di"))
    Owls { id, ann, bo, cy } = owls
    (code, print_id) = (code_of(ann, id), start_print(owls, three_inks(), "Meadow"))
    bo.send(Server.turns.play(print_id, move(1, :lemon, [])))
    bo.send(Server.relay.leave(id))
    expect_refused(bo, id, code)
    cy.send(Server.turns.play(print_id, move(2, :rose, [])))
    expect whose_turn(ann, print_id) == "ann"

    di.send(Server.invitations.accept(id, code))
    expect relay_of(ann, id) == ["ann", "cy", "di"]
    kill()
    start([])
    expect_refused(bo, id, code)
  })
}

test "a newer link lets a leaver back in at the end, until they leave again" with scenarios {
  play(() => {
    Owls { id, ann, bo, .. } = night_owls()
    first = code_of(ann, id)
    bo.send(Server.relay.leave(id))
    ann.send(Server.invitations.replace_link(id))
    second = code_of(ann, id)
    for _ in 0..2 {
      bo.send(Server.invitations.accept(id, second))
      expect relay_of(ann, id) == ["ann", "cy", "bo"]
    }

    bo.send(Server.relay.leave(id))
    expect_refused(bo, id, first)
    expect_refused(bo, id, second)
  })
}

test "a former host who leaves is refused, whoever hosts the club next" with scenarios {
  play(() => {
    (Owls { id, ann, bo, .. }, di) = (night_owls(), joined("di"))
    code = code_of(ann, id)
    ann.send(Server.relay.make_host(id, member_id(ann, id, "bo")))
    ann.send(Server.relay.leave(id))
    expect_refused(ann, id, code)
    bo.send(Server.relay.make_host(id, member_id(bo, id, "cy")))
    expect_refused(ann, id, code)
    di.send(Server.invitations.accept(id, code))
    expect relay_of(bo, id) == ["bo", "cy", "di"]
  })
}

test "if Bo leaves and tries to rejoin just as the host removes him, he stays out" with scenarios {
  play(() => {
    Owls { id, ann, bo, .. } = night_owls()
    (code, bo_id) = (code_of(ann, id), member_id(ann, id, "bo"))
    simulate(only: [], () => {
      _ = tasks.map_index(3, i => match i {
        0 => bo.post_call(Server.relay.leave(id))
        1 => ann.post_call(Server.relay.remove(id, bo_id))
        else => bo.post_call(Server.invitations.accept(id, code))
      })

      expect_refused(bo, id, code)
      expect relay_of(ann, id) == ["ann", "cy"]
    })
  })
}

test "the host's panel and the question before leaving both say what coming back takes"
    with scenarios, test_tabs {
  play(() => {
    Owls { id, ann, bo, .. } = night_owls()
    expect ann.open_tab("/clubs/{id}").is_visible(
      "Anyone who has this link can join, but it stops working for someone who leaves. To come back they need a newer link, and they join the end of the relay."
    )

    tab = bo.open_tab("/clubs/{id}", browser: "bo")
    tab.click("Leave the club")
    expect tab.screen().contains(
      "The current invitation link will stop working for you. To come back you'll need a newer one from the host, and you'll join the end of the relay."
    )
    tab.click("Leave it")
    tab.visit("/join/{id}/{code_of(ann, id)}")
    expect tab.texts(css("h1"))
      == ["That invitation doesn't work any more. Ask the club's host for a new link."]
  })
}

test "a disabled host's link lets nobody in, until they're enabled" with scenarios {
  play(() => {
    (owls, di, admin) = (night_owls(), joined("di"), signed_in("admin"))
    Owls { id, ann, bo, cy } = owls
    (code, ann_id, print_id) = (code_of(ann, id), member_id(ann, id, "ann"), start_meadow(owls))
    cy.send(Server.relay.leave(id))
    admin.send(Server.people.set_disabled(ann_id, true))
    expect_refused(di, id, code)
    expect_refused(bo, id, code)
    bo.send(Server.turns.play(print_id, move(1, :lemon, [])))

    admin.send(Server.people.set_disabled(ann_id, false))
    di.send(Server.invitations.accept(id, code))
    expect_refused(cy, id, code)
    expect relay_of(bo, id) == ["ann", "bo", "di"]
  })
}

test "an open invitation follows the account of whoever hosts the club now"
    with scenarios, test_tabs {
  play(() => {
    (Owls { id, ann, .. }, di, admin) = (night_owls(), joined("di"), signed_in("admin"))
    (code, ann_id, bo_id) = (code_of(ann, id), member_id(ann, id, "ann"), member_id(ann, id, "bo"))
    ann.send(Server.relay.make_host(id, bo_id))
    admin.send(Server.people.set_disabled(ann_id, true))
    tab = di.open_tab("/join/{id}/{code}")
    expect tab.is_visible("Join the club")
    admin.send(Server.people.set_disabled(bo_id, true))
    expect becomes_true(10s, () => tab.screen().contains("doesn't work any more"))
    kill()
    start([])
    expect_refused(di, id, code)
  })
}
