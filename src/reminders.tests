import test_tabs
import server/scenarios { Checkpoint, checkpoint, wait }
import ./account { signed_in }
import ./main { play }
import ./people
import ./relay
import ./server_helpers { member_id, move, night_owls, start_meadow }
import ./turns

with scenarios

fn mail_counts(since: Checkpoint) -> List<Int> {
  ["ann", "bo", "cy"].map(name => since.outgoing_calls("MAIL {name}@example.com").size)
}

test "a player is mailed once, when their turn has waited a quarter of an hour" {
  play(() => {
    owls = night_owls()
    (since, id) = (checkpoint(), start_meadow(owls))
    wait(14m)
    expect mail_counts(since) == [0, 0, 0]
    wait(2m)
    expect mail_counts(since) == [0, 1, 0]
    wait(3h)
    expect mail_counts(since) == [0, 1, 0]
    body = copy since.outgoing_calls("MAIL")[0].body
    expect body.contains("Meadow") and body.contains("https://app.example/prints/{id}")
  })
}

test "however the turn moves on, only its new player is mailed" {
  play(() => {
    owls = night_owls()
    (since, id) = (checkpoint(), start_meadow(owls))
    owls.bo.send(
      each(
        Server.turns.play(id, move(1, :lemon, [])),
        Server.turns.skip(id, 1),
        Server.relay.leave(owls.id),
      )
    )
    wait(1h)
    expect mail_counts(since) == [0, 0, 1]
  })
}

test "a turn that comes round again is mailed about once, by its own clock" {
  play(() => {
    owls = night_owls()
    (since, id) = (checkpoint(), start_meadow(owls))
    wait(10m)
    for number in 1..=3 { owls.ann.send(Server.turns.skip(id, number)) }
    wait(14m)
    expect mail_counts(since) == [0, 0, 0]
    wait(3h)
    expect mail_counts(since) == [0, 1, 0]
  })
}

test "nobody is mailed who has turned it off, or been disabled" with test_tabs {
  play(() => {
    owls = night_owls()
    (since, _) = (checkpoint(), start_meadow(owls))
    if each(true, false) {
      tab = owls.bo.open_tab("/account")
      expect tab.is_checked("Email me when a print is waiting for me")
      tab.click("Email me when a print is waiting for me")
      tab.close()
    } else {
      signed_in("admin").send(Server.people.set_disabled(member_id(owls.ann, owls.id, "bo"), true))
    }

    wait(1h)
    expect mail_counts(since) == [0, 0, 0]
  })
}
