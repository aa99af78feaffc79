import server/access_test { Customer }
import server/request_search
import server/scenarios { TestClient, anonymous }
import server/two_worlds
import ../share/press { meadow }
import ../share/trial { step_of }
import ./account { joined, signed_in }
import ./clubs
import ./gallery
import ./invitations
import ./main { play }
import ./people { invited }
import ./pins
import ./prints
import ./relay
import ./server_helpers { code_of, member_id, move, night_owls, pin_id_of, proposal, start_meadow }
import ./turns { Move }

// This fails if a user can see or change what's another's, or use what's only for staff. It finds
// each export by itself.
test "each route keeps users apart" with scenarios {
  set_time_limit(5m)
  access_test.run(play, set_up_users, [
    :shared("/_calls/account/join"),
    :shared("/_calls/reset/*"),
    // An invitation link works for whoever has it. invitations.tests tries wrong and old ones.
    :shared_input("POST /_calls/invitations/preview", "club_id"),
    :shared_input("POST /_calls/invitations/preview", "code"),
    :shared_input("POST /_calls/invitations/accept", "club_id"),
    :shared_input("POST /_calls/invitations/accept", "code"),
  ])
}

// The test above lets a `:shared` route send anything. This one plays a scene twice, changing only
// a secret, and fails if any route then sends an outsider something different.
test "only staff can tell what a member's email address is" with scenarios {
  set_time_limit(5m)
  two_worlds.run(play, worlds => {
    (admin, (bo, _)) = (signed_in("admin"), invited("bo"))
    _ = worlds.secretly_either(
      owner: admin,
      outsiders: [bo, anonymous()],
      () => admin.post_call(Server.people.invite("Ann", "ann@example.com", :member)),
      () => admin.post_call(Server.people.invite("Ann", "amy@example.com", :member)),
    )
  })
}

// This hands the outsiders every id and code in the scene, and the real link is meant to let them
// in.
test "outsiders can't tell what a club is printing" with scenarios {
  set_time_limit(5m)
  two_worlds.run(
    play,
    worlds => {
      (owls, di) = (night_owls(), joined("di"))
      id = start_meadow(owls)
      _ = worlds.secretly_either(
        owner: owls.bo,
        outsiders: [di, signed_in("admin"), anonymous()],
        () => owls.bo.post_call(Server.turns.play(id, Move {
          ..move(1, :lemon, [0]),
          note: "Hello",
        })),
        () => owls.bo.post_call(Server.turns.play(id, Move {
          ..move(1, :sky, [1, 2]),
          note: "Oops",
        })),
      )

      _ = di.post_call(Server.turns.play(id, move(2, :lemon, [])))
      _ = di.post_call(
        Server.prints.start(owls.id, meadow(), "Mine", member_id(owls.bo, owls.id, "bo"))
      )
    },
    except: ["POST /_calls/invitations/accept"],
  )
}

test "outsiders can't tell what a club has pinned up" with scenarios {
  set_time_limit(5m)
  two_worlds.run(
    play,
    worlds => {
      (owls, di) = (night_owls(), joined("di"))
      id = start_meadow(owls)
      _ = worlds.secretly_either(
        owner: owls.cy,
        outsiders: [di, signed_in("admin"), anonymous()],
        () => owls.cy.post_call(
          Server.pins.put_up(id, proposal(0, [step_of(:lemon, [0])], "Hello"))
        ),
        () => owls.cy.post_call(
          Server.pins.put_up(id, proposal(0, [step_of(:sky, [1, 2])], "Oops"))
        ),
      )

      _ = di.post_call(Server.pins.put_up(id, proposal(0, [step_of(:lemon, [])])))
      _ = di.post_call(
        Server.prints.start(owls.id, meadow(), "Mine", member_id(owls.bo, owls.id, "bo"))
      )
    },
    except: ["POST /_calls/invitations/accept"],
  )
}

// two_worlds can't keep the link from a member, since it hands them all that the host is sent. And
// in the test of addresses above, nobody shares a club.
test "nothing that a member is sent has the link, or another member's address" with scenarios {
  play(() => {
    owls = night_owls()
    (id, done) = (start_meadow(owls), start_meadow(owls))
    owls.bo.send(Server.turns.play(done, move(1, :lemon, [0])))
    owls.ann.send(Server.turns.end_early(done, 2))
    (code, bo_id, cy) = (code_of(owls.ann, owls.id), member_id(owls.ann, owls.id, "bo"), owls.cy)
    pinning = Server.pins.put_up(id, proposal(0, [step_of(:lemon, [0])]))
    owls.bo.send(pinning)
    (pinned, cys) = (cy.post_call(pinning), pin_id_of(cy, id, "cy"))
    answers = [
      pinned,
      cy.post_call(Server.pins.take_down(id, cys)),
      cy.post_call(Server.account.me()),
      cy.post_call(Server.clubs.mine()),
      cy.post_call(Server.clubs.one(owls.id)),
      cy.post_call(Server.gallery.on_my_presses()),
      cy.post_call(Server.gallery.on_press(owls.id)),
      cy.post_call(Server.gallery.finished(owls.id, none)),
      cy.post_call(Server.prints.one(id)),
      cy.post_call(Server.prints.one(done)),
      cy.post_call(Server.pins.put_back(id, cys)),
      cy.post_call(Server.invitations.preview(owls.id, code)),
      cy.post_call(Server.invitations.accept(owls.id, code)),
    ]
    refusals = [
      cy.post_call(Server.clubs.close(owls.id)),
      cy.post_call(Server.invitations.preview(owls.id, "guess")),
      cy.post_call(Server.invitations.accept(owls.id, "guess")),
      cy.post_call(Server.invitations.replace_link(owls.id)),
      cy.post_call(Server.pins.put_up(done, proposal(1, [step_of(:sky, [])]))),
      cy.post_call(Server.pins.take_down(id, pin_id_of(cy, id, "bo"))),
      cy.post_call(Server.pins.put_back(id, cys)),
      cy.post_call(Server.prints.start(owls.id, meadow(), "Mine", bo_id)),
      cy.post_call(Server.prints.start_again(done)),
      cy.post_call(Server.relay.remove(owls.id, bo_id)),
      cy.post_call(Server.relay.make_host(owls.id, bo_id)),
      cy.post_call(Server.relay.move(owls.id, bo_id, none)),
      cy.post_call(Server.turns.play(id, move(1, :lemon, []))),
      cy.post_call(Server.turns.skip(id, 1)),
      cy.post_call(Server.turns.end_early(id, 1)),
    ]
    for reply in answers {
      expect reply.status() == 200 and not reply.contains(code) and not reply.contains("@")
    }

    for reply in refusals {
      expect 400 <= reply.status() < 500 and not reply.contains(code) and not reply.contains("@")
    }
  })
}

test "no request breaks a rule" (seed: request_search.Seed) with scenarios {
  set_time_limit(5m)
  request_search.run(play, seed, set_up_users)
}

// List what a lower role may use after `except`, so that a route that's added later is refused too.
const only_for_admins = """
  /_calls/people/* except /_calls/people/list /_calls/people/invite /_calls/people/withdraw
  /_calls/people/set_disabled
  """

// This is called for each of two users, on one server.
fn set_up_users(name: Str) -> Customer {
  (user, signed_out, admin) = (joined(name), joined("old-{name}"), signed_in("admin"))
  expect signed_out.post("/_calls/sign_out", "").status() == 204
  ((clerk, _), (leaver, leaver_id)) =
    (invited("clerk-{name}", :staff), invited("left-{name}", :staff))
  (member, removed) = (joined("member-{name}"), joined("removed-{name}"))
  set_up_club(name, user, member, removed)
  Customer {
    people: [user, member],
    staff: [copy admin, copy clerk],
    staff_only: ["/_calls/people/*"],
    refused: [
      (signed_out, "/_calls/account/my_name"),
      (clerk, only_for_admins),
      (
        removed,
        "/_calls/prints/* /_calls/pins/* /_calls/turns/* /_calls/relay/* /_calls/clubs/one",
      ),
    ],
    leavers: [(leaver, admin.new_call(Server.people.set_disabled(leaver_id, true)))],
  }
}

// Leaves a club with one print finished and another on the press, which has a pin.
fn set_up_club(name: Str, host: TestClient, member: TestClient, removed: TestClient) {
  club_id = host.send(Server.clubs.found("{name}'s club"))
  code = code_of(host, club_id)
  _ = member.send(Server.invitations.preview(club_id, code))
  member.send(Server.invitations.accept(club_id, code))
  removed.send(Server.invitations.accept(club_id, code))
  host.send(Server.relay.remove(club_id, member_id(host, club_id, "removed-{name}")))

  first = member_id(host, club_id, name)
  print_id = host.send(Server.prints.start(club_id, meadow(), "{name}'s print", first))
  host.send(Server.turns.play(print_id, move(1, :lemon, [0])))
  member.send(Server.turns.skip(print_id, 2))
  host.send(Server.turns.end_early(print_id, 3))
  next_id = host.send(Server.prints.start(club_id, meadow(), "{name}'s next print", first))
  pinning = Server.pins.put_up(next_id, proposal(0, [step_of(:lemon, [0]), step_of(:sky, [4])]))
  host.send(pinning)
  pin_id = pin_id_of(host, next_id, name)
  host.send(Server.pins.take_down(next_id, pin_id))
  host.send(Server.pins.put_back(next_id, pin_id))
  host.send(pinning)
  member.send(pinning)
  member.send(Server.relay.leave(club_id))
  host.send(Server.invitations.replace_link(club_id))
  member.send(Server.invitations.accept(club_id, code_of(host, club_id)))
}
