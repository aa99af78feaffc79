import tasks
import test_tabs
import server/scenarios { TestClient, checkpoint, kill, start, wait }
import ../share/color
import ../share/design { Design }
import ../share/press { meadow }
import ./account { joined }
import ./clubs
import ./gallery
import ./invitations
import ./main { play }
import ./page_helpers { choose_example, inks_of, press_start }
import ./prints
import ./relay
import ./server_helpers { Owls, code_of, member_id, move, night_owls, start_meadow, whose_turn }
import ./turns

with scenarios

const no_more_clubs =
  "You've reached the limit of founding 20 clubs a day. It lifts at midnight UTC."

const no_more_prints =
  "You've reached the limit of starting 200 prints a day. It lifts at midnight UTC."

fn start_and_discard(host: TestClient, club_id: Str, count: Int) {
  first = copy host.send(Server.clubs.one(club_id)).members[0].id
  for _ in 0..count {
    id = host.send(Server.prints.start(club_id, meadow(), "Meadow", first))
    host.send(Server.turns.end_early(id, 1))
  }
}

fn until_midnight() -> Duration { 24h - Duration.from_ms(checkpoint().at % 24h.ms()) }

test "an account starts 200 prints in a day, and the limit costs nobody a turn" {
  play(() => {
    owls = night_owls()
    Owls { id, ann, bo, cy } = owls
    (ann_id, bo_id) = (member_id(ann, id, "ann"), member_id(ann, id, "bo"))
    start_and_discard(ann, id, 198)
    blank = Design { ..meadow(), target: List.filled(16, color.paper) }
    expect ann.send(Server.prints.start(id, blank, "Snow", bo_id)) fails e
      and e.message.contains("blank")
    done = start_meadow(owls)
    bo.send(Server.turns.play(done, move(1, :lemon, [])))
    cy.send(Server.turns.play(done, move(2, :sky, [])))
    ann.send(Server.turns.end_early(ann.send(Server.prints.start_again(done)), 1))

    starts = [Server.prints.start(id, meadow(), "Meadow", bo_id), Server.prints.start_again(done)]
    for starting in starts {
      expect ann.send(starting) fails e and e.message == no_more_prints
    }

    kill()
    start([])
    for starting in starts {
      expect ann.send(starting) fails e and e.message == no_more_prints
    }

    larks = bo.send(Server.clubs.found("Larks"))
    ann.send(Server.invitations.accept(larks, code_of(bo, larks)))
    bos = bo.send(Server.prints.start(larks, meadow(), "Bo's", ann_id))
    ann.send(Server.turns.play(bos, move(1, :lemon, [])))
    expect whose_turn(bo, bos) == "bo"
    ann.send(Server.relay.leave(larks))

    wait(until_midnight() - 1m)
    for starting in starts {
      expect ann.send(starting) fails e and e.message == no_more_prints
    }

    wait(until_midnight())
    for starting in starts { _ = ann.send(starting) }
  })
}

test "an account founds 20 clubs in a day, and closing one gives nothing back" with test_tabs {
  play(() => {
    (owls, di) = (night_owls(), joined("di"))
    ids = List.filled_by(20, i => di.send(Server.clubs.found("Club {i}")))
    di.send(Server.clubs.close(ids[0]))
    tab = di.open_tab("/")
    tab.type("Club name", "One more")
    tab.click("Found a club")
    expect tab.is_visible(no_more_clubs)
    expect di.send(Server.clubs.mine()).count(club => club.is_host) == 19

    di.send(Server.invitations.accept(owls.id, code_of(owls.ann, owls.id)))
    start_and_discard(di, ids[1], 1)
    wait(until_midnight())
    _ = di.send(Server.clubs.found("One more"))
  })
}

test "a host's starts add up over their clubs, stay theirs, and don't cost them their picture"
    with test_tabs {
  play(() => {
    Owls { id, ann, bo, .. } = night_owls()
    (larks, wrens) = (ann.send(Server.clubs.found("Larks")), ann.send(Server.clubs.found("Wrens")))
    start_and_discard(ann, id, 100)
    start_and_discard(ann, wrens, 100)
    ann.send(Server.clubs.close(wrens))
    ann.send(Server.relay.make_host(id, member_id(ann, id, "bo")))
    start_and_discard(bo, id, 1)

    tab = ann.open_tab("/clubs/{larks}/new")
    choose_example(tab, "Sailboat")
    press_start(tab, "Boat")
    expect tab.is_visible(no_more_prints)
    wait(until_midnight())
    tab.reload()
    expect inks_of(tab) == ["Sky", "Teal", "Violet"]
    press_start(tab, "Boat")
    expect ann.send(Server.gallery.on_press(larks)).map(it => (it.title, it.side)) == [("Boat", 8)]
  })
}

test "if several requests race for the day's last club, one gets it" {
  play(() => {
    di = joined("di")
    for _ in 0..19 { _ = di.send(Server.clubs.found("Larks")) }
    simulate(only: [], () => {
      replies = tasks.map_index(3, _ => di.post_call(Server.clubs.found("Last")))
      expect replies.count(reply => reply.status() == 200) == 1
      expect di.send(Server.clubs.mine()).size == 20
    })
  })
}
