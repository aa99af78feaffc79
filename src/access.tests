import server/access_test { Customer }
import server/request_search
import server/scenarios { TestClient, anonymous }
import server/two_worlds
import ../share/press { meadow }
import ./account { joined, signed_in }
import ./clubs { code_of, member_id, night_owls }
import ./invitations
import ./main { play }
import ./people { invited }
import ./prints { start_meadow }
import ./relay
import ./turns { Move, move }

// This fails if a user can see or change what's another's, or use what's only for staff. It finds
// each export by itself.
test "each route keeps users apart" with scenarios {
  set_time_limit(5m)
  access_test.run(play, set_up_users, [
    :shared("/_calls/account/join"),
    :shared("/_calls/reset/*"),
    // An invitation link works for whoever has it. invitations.tests tries wrong and old ones.
    :shared_input("POST /_calls/invitations/preview", "club_id"),
    :shared_input("POST /_calls/invitations/preview", "code"),
    :shared_input("POST /_calls/invitations/accept", "club_id"),
    :shared_input("POST /_calls/invitations/accept", "code"),
  ])
}

// The test above lets a `:shared` route send anything. This one plays a scene twice, changing only
// a secret, and fails if any route then sends an outsider something different.
test "only staff can tell what a member's email address is" with scenarios {
  set_time_limit(5m)
  two_worlds.run(play, worlds => {
    (admin, (bo, _)) = (signed_in("admin"), invited("bo"))
    _ = worlds.secretly_either(
      owner: admin,
      outsiders: [bo, anonymous()],
      () => admin.post_call(Server.people.invite("Ann", "ann@example.com", :member)),
      () => admin.post_call(Server.people.invite("Ann", "amy@example.com", :member)),
    )
  })
}

// This hands the outsiders every id and code in the scene, and the real link is meant to let them
// in.
test "outsiders can't tell what a club is printing" with scenarios {
  set_time_limit(5m)
  two_worlds.run(
    play,
    worlds => {
      (owls, di) = (night_owls(), joined("di"))
      id = start_meadow(owls)
      _ = worlds.secretly_either(
        owner: owls.bo,
        outsiders: [di, signed_in("admin"), anonymous()],
        () => owls.bo.post_call(Server.turns.play(id, Move {
          ..move(1, :lemon, [0]),
          note: "Hello",
        })),
        () => owls.bo.post_call(Server.turns.play(id, Move {
          ..move(1, :sky, [1, 2]),
          note: "Oops",
        })),
      )

      _ = di.post_call(Server.turns.play(id, move(2, :lemon, [])))
      _ = di.post_call(
        Server.prints.start(owls.id, meadow(), "Mine", member_id(owls.bo, owls.id, "bo"))
      )
    },
    except: ["POST /_calls/invitations/accept"],
  )
}

test "no request breaks a rule" (seed: request_search.Seed) with scenarios {
  set_time_limit(5m)
  request_search.run(play, seed, set_up_users)
}

// List what a lower role may use after `except`, so that a route that's added later is refused too.
const only_for_admins = """
  /_calls/people/* except /_calls/people/list /_calls/people/invite /_calls/people/withdraw
  /_calls/people/set_disabled
  """

// This is called for each of two users, on one server.
fn set_up_users(name: Str) -> Customer {
  (user, signed_out, admin) = (joined(name), joined("old-{name}"), signed_in("admin"))
  expect signed_out.post("/_calls/sign_out", "").status() == 204
  ((clerk, _), (leaver, leaver_id)) =
    (invited("clerk-{name}", :staff), invited("left-{name}", :staff))
  (member, removed) = (joined("member-{name}"), joined("removed-{name}"))
  set_up_club(name, user, member, removed)
  Customer {
    people: [user, member],
    staff: [copy admin, copy clerk],
    staff_only: ["/_calls/people/*"],
    refused: [
      (signed_out, "/_calls/account/my_name"),
      (clerk, only_for_admins),
      (removed, "/_calls/prints/* /_calls/turns/* /_calls/relay/* /_calls/clubs/one"),
    ],
    leavers: [(leaver, admin.new_call(Server.people.set_disabled(leaver_id, true)))],
  }
}

// Leaves a club with one print finished and another on the press.
fn set_up_club(name: Str, host: TestClient, member: TestClient, removed: TestClient) {
  club_id = host.send(Server.clubs.found("{name}'s club"))
  code = code_of(host, club_id)
  _ = member.send(Server.invitations.preview(club_id, code))
  member.send(Server.invitations.accept(club_id, code))
  removed.send(Server.invitations.accept(club_id, code))
  host.send(Server.relay.remove(club_id, member_id(host, club_id, "removed-{name}")))

  first = member_id(host, club_id, name)
  print_id = host.send(Server.prints.start(club_id, meadow(), "{name}'s print", first))
  host.send(Server.turns.play(print_id, move(1, :lemon, [0])))
  member.send(Server.turns.skip(print_id, 2))
  host.send(Server.turns.end_early(print_id, 3))
  _ = host.send(Server.prints.start(club_id, meadow(), "{name}'s next print", first))
  member.send(Server.relay.leave(club_id))
  member.send(Server.invitations.accept(club_id, code_of(host, club_id)))
}
