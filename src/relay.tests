import tasks
import test_tabs { css }
import server/scenarios { becomes_true }
import ./account { joined, signed_in }
import ./clubs
import ./invitations
import ./main { play }
import ./people
import ./prints
import ./server_helpers { Owls, code_of, member_id, night_owls, relay_of, start_meadow, whose_turn }
import ./turns

with scenarios

test "someone who leaves hands on their turns, and their layers stay" with test_tabs {
  play(() => {
    owls = night_owls()
    (printed, waiting) = (start_meadow(owls), start_meadow(owls))
    owls.bo.send(Server.turns.play(printed, server_helpers.move(1, :lemon, [])))
    owls.cy.send(Server.turns.skip(printed, 2))

    tab = owls.bo.open_tab("/clubs/{owls.id}")
    expect not tab.is_visible("New print") and not tab.is_visible("More for cy")
    tab.click("Leave the club")
    tab.click("Leave it")
    expect tab.address() == "/" and tab.count(css(".clubs li")) == 0
    expect whose_turn(owls.ann, waiting) == "cy" and whose_turn(owls.ann, printed) == "ann"
    expect owls.ann.send(Server.prints.one(printed)).layers[0].printer == "bo"
  })
}

test "someone who is removed can't print, look or come back by the old link" with test_tabs {
  play(() => {
    owls = night_owls()
    (id, old_code) = (start_meadow(owls), code_of(owls.ann, owls.id))
    host = owls.ann.open_tab("/clubs/{owls.id}")
    host.click("More for bo")
    host.click("Remove from the club")
    host.click("Remove them")
    expect host.texts(css(".member-name")) == ["ann (you)", "cy"]
      and whose_turn(owls.ann, id) == "cy"

    expect owls.bo.send(Server.turns.play(id, server_helpers.move(1, :lemon, []))) fails e
      and e.kind is :not_found
    expect owls.bo.send(Server.prints.one(id)) fails e and e.kind is :not_found
    expect owls.bo.send(Server.invitations.accept(owls.id, old_code)) fails e
      and e.kind is :not_found
  })
}

test "the host removes whom they were asked about, though the relay has changed" with test_tabs {
  play(() => {
    Owls { id, ann, .. } = night_owls()
    host = ann.open_tab("/clubs/{id}")
    host.click("More for bo")
    host.click("Remove from the club")
    ann.send(Server.relay.move(id, member_id(ann, id, "bo"), none))
    expect becomes_true(10s, () => host.texts(css(".member-name")) == ["ann (you)", "cy", "bo"])
    host.click("Remove them")
    expect relay_of(ann, id) == ["ann", "cy"]
  })
}

test "the host can only leave after handing the club over" with test_tabs {
  play(() => {
    Owls { id, ann, bo, .. } = night_owls()
    for leaving in [Server.relay.leave(id), Server.relay.remove(id, member_id(ann, id, "ann"))] {
      expect ann.send(leaving) fails e
        and e.message == "Make someone else the host before you leave."
    }

    tab = ann.open_tab("/clubs/{id}")
    tab.click("More for bo")
    tab.click("Make host")
    tab.click("Hand it over")
    expect not tab.is_visible("Copy link") and bo.send(Server.clubs.one(id)).is_host
    ann.send(Server.relay.leave(id))
    expect relay_of(bo, id) == ["bo", "cy"]
  })
}

test "a club isn't handed to a disabled account, and only its host is told why" with test_tabs {
  play(() => {
    (owls, di, admin) = (night_owls(), joined("di"), signed_in("admin"))
    Owls { id, ann, cy, .. } = owls
    (bo_id, code) = (member_id(ann, id, "bo"), code_of(ann, id))
    tab = ann.open_tab("/clubs/{id}")
    tab.click("More for bo")
    tab.click("Make host")
    admin.send(Server.people.set_disabled(bo_id, true))
    tab.click("Hand it over")
    reason = "Their account is disabled, so they can't be the host."
    expect ann.send(Server.clubs.one(id)).is_host and tab.screen().contains(reason)

    handing_over = Server.relay.make_host(id, bo_id)
    expect ann.send(handing_over) fails e and e.message == reason
    expect cy.send(handing_over) fails e and e.message == "Only the club's host can do that."
    expect di.send(handing_over) fails e
      and e.message == "That club has closed, or you aren't in it."
    _ = start_meadow(owls)
    di.send(Server.invitations.accept(id, code))

    // A host can't use this to learn about an account that's outside their club.
    expect di.send(Server.relay.make_host(di.send(Server.clubs.found("Larks")), bo_id)) fails e
      and e.message == "They aren't in the club any more."

    admin.send(Server.people.set_disabled(bo_id, false))
    ann.send(handing_over)
    expect signed_in("bo").send(Server.clubs.one(id)).is_host
  })
}

test "the host reorders the relay, and turns follow the new order" with test_tabs {
  play(() => {
    owls = night_owls()
    id = start_meadow(owls)
    tab = owls.ann.open_tab("/clubs/{owls.id}")
    tab.press_in(css(".relay li:last-child > button"), "space")
    tab.press("up")
    tab.press("space")
    expect tab.texts(css(".member-name")) == ["ann (you)", "cy", "bo"]
    expect relay_of(owls.bo, owls.id) == ["ann", "cy", "bo"]
    owls.bo.send(Server.turns.play(id, server_helpers.move(1, :lemon, [])))
    expect whose_turn(owls.bo, id) == "ann"
  })
}

test "only the host changes other members, and only while they're in the club" {
  play(() => {
    Owls { id, ann, bo, cy } = night_owls()
    cy_id = member_id(ann, id, "cy")
    changes = [
      Server.relay.remove(id, cy_id),
      Server.relay.make_host(id, cy_id),
      Server.relay.move(id, cy_id, none),
    ]
    for change in changes { expect bo.send(change) fails e and e.kind is :forbidden }
    cy.send(Server.relay.leave(id))
    for change in changes {
      expect ann.send(change) fails e and e.message == "They aren't in the club any more."
    }
  })
}

test "if the host removes Bo just as Bo prints, the turn only moves once" {
  play(() => {
    owls = night_owls()
    (id, bo_id) = (start_meadow(owls), member_id(owls.ann, owls.id, "bo"))
    simulate(only: [], () => {
      replies = tasks.map_index(2, i => match i {
        0 => owls.bo.post_call(Server.turns.play(id, server_helpers.move(1, :lemon, [])))
        else => owls.ann.post_call(Server.relay.remove(owls.id, bo_id))
      })

      shown = owls.ann.send(Server.prints.one(id))
      expect replies[1].status() == 200 and shown.turn?.player == "cy" and shown.turn?.number == 2
      expect (replies[0].status(), shown.layers.size) is (200, 1) | (404, 0)
    })
  })
}

test "if the host closes the club just as Bo joins, only one of those happens" {
  play(() => {
    (ann, bo) = (joined("ann"), joined("bo"))
    id = ann.send(Server.clubs.found("Larks"))
    code = code_of(ann, id)
    simulate(only: [], () => {
      replies = tasks.map_index(2, i => match i {
        0 => bo.post_call(Server.invitations.accept(id, code))
        else => ann.post_call(Server.clubs.close(id))
      })

      expect replies.count(reply => reply.status() == 200) == 1
      club_count = if replies[0].status() == 200 { 1 } else { 0 }
      expect [ann, bo].all(it => it.send(Server.clubs.mine()).size == club_count)
    })
  })
}

test "if Bo is disabled just as he's made the host, the club is his only if that was accepted" {
  play(() => {
    (Owls { id, ann, .. }, admin) = (night_owls(), signed_in("admin"))
    bo_id = member_id(ann, id, "bo")
    simulate(only: [], () => {
      replies = tasks.map_index(2, i => match i {
        0 => ann.post_call(Server.relay.make_host(id, bo_id))
        else => admin.post_call(Server.people.set_disabled(bo_id, true))
      })

      is_still_host = ann.send(Server.clubs.one(id)).is_host
      expect replies[1].status() == 200
      expect if is_still_host {
        replies[0].contains("is disabled")
      } else {
        replies[0].status() == 200
      }
    })
  })
}

test "a club of one plays every turn, and has nobody to pass to" {
  play(() => {
    owls = night_owls()
    id = start_meadow(owls)
    owls.bo.send(Server.relay.leave(owls.id))
    owls.cy.send(Server.relay.leave(owls.id))
    expect owls.ann.send(Server.turns.skip(id, 3)) fails e and e.message.contains("nobody else")
    owls.ann.send(Server.turns.play(id, server_helpers.move(3, :lemon, [])))
    expect owls.ann.send(Server.prints.one(id)).turn is some(turn)
      and turn.is_mine
      and turn.next_player is none
    owls.ann.send(Server.turns.play(id, server_helpers.move(4, :sky, [])))
    expect owls.ann.send(Server.clubs.one(owls.id)).members[0].print_count == 1
  })
}
