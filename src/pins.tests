// What the server does with pins. pinboard.tests goes through the page.
import calls { Edit }
import tasks
import server/scenarios { TestClient, checkpoint, kill, start, stored_rows, wait }
import ../share/press { owl_cells }
import ../share/scoring
import ../share/trial { all_cells, good_trial, rash_trial, step_of }
import ./account { joined, signed_in }
import ./invitations
import ./main { play }
import ./people
import ./prints
import ./relay
import ./server_helpers {
  code_of, listed, member_id, move, newcomer, night_owls, not_yours, pin, pin_id_of, proposal,
  refusal, second_club, start_night_owl, take_down_pin_of, whose_turn,
}
import ./turns

with scenarios

test "a pin is refused if it's late or can't be printed, and that changes nothing" {
  play(() => {
    owls = night_owls()
    id = start_night_owl(owls)
    owls.bo.send(Server.turns.skip(id, 1))
    pin(owls.cy, id, good_trial())
    owls.cy.send(Server.turns.play(id, move(2, :marigold, [])))

    saved = stored_rows("prints")
    (umber, unprintable) =
      (step_of(:umber, []), "That trial can't be printed from the block as it stands.")
    refusals: [(Proposal, Str)] = [
      (
        proposal(0, [umber]),
        "A layer has been printed since you saw the block. Have another look at it.",
      ),
      (proposal(1, []), "A pin needs at least one step."),
      (proposal(1, [step_of(:marigold, [])]), unprintable),
      (proposal(1, [umber, umber]), unprintable),
      (proposal(1, [step_of(:teal, [])]), unprintable),
      (proposal(1, [step_of(:umber, [256])]), unprintable),
      (proposal(1, [step_of(:umber, [-1])]), unprintable),
      (proposal(1, [step_of(:umber, all_cells(256)), step_of(:ultramarine, [])]), unprintable),
    ]
    for (refused, reason) in refusals {
      expect owls.ann.send(Server.pins.put_up(id, refused)) fails e and e.message == reason
    }

    longest = Server.pins.put_up(id, proposal(1, [umber], "é".repeat(199) + "!"))
    expect owls.ann.post(longest.path, longest.body.replace("!", "!!")).status() == 400
    expect stored_rows("prints") == saved
    owls.ann.send(longest)
  })
}

test "a pin doesn't carve a cell twice" {
  play(() => {
    owls = night_owls()
    id = start_night_owl(owls)
    owls.bo.send(Server.turns.play(id, move(1, :marigold, [0])))
    steps = [step_of(:umber, [0, 1]), step_of(:ultramarine, [0, 1, 2])]
    owls.ann.send(Server.pins.put_up(id, proposal(1, steps)))
    expect owls.bo.send(Server.prints.one(id)).pins[0].steps
      == [step_of(:umber, [1]), step_of(:ultramarine, [2])]
  })
}

// The likeness and the count of stuck cells after the print's layers, and then its first pin.
fn ending(member: TestClient, id: Str) -> (Int, Int) {
  shown = member.send(Server.prints.one(id))
  steps = shown.pins.first()?.steps else []
  pulled = trial.pulled(shown.layers.map(it => it.impression), steps)
  end = scoring.assess(shown.design, pulled)
  (end.likeness, end.stuck.size)
}

test "a pin follows a player who strays from its first step, and still prints as it shows" {
  play(() => {
    owls = night_owls()
    id = start_night_owl(owls)
    pin(owls.cy, id, good_trial(), "Gold first")
    pinned_at = owls.ann.send(Server.prints.one(id)).pins[0].pinned_at
    wait(1h)

    // Cell 17 is row 2, column 2, and cell 30 is row 2, column 15.
    cuts = owl_cells(:paper).filter(cell => cell != 17) + [0, 30]
    owls.bo.send(Server.turns.play(id, move(1, :marigold, cuts)))
    [carried] = owls.ann.send(Server.prints.one(id)).pins else panic("it's still up")
    expect (carried.author, carried.note, carried.pinned_at) == ("cy", "Gold first", pinned_at)
    expect carried.steps == [
      step_of(:umber, owl_cells(:gold).filter(cell => cell != 30) + [17]),
      step_of(:ultramarine, owl_cells(:brown)),
    ]
    expect carried.likeness == 98 and ending(owls.ann, id) == (98, 3)

    for turn, player in [copy owls.cy, copy owls.ann] {
      step = copy player.send(Server.prints.one(id)).pins[0].steps[0]
      player.send(Server.turns.play(id, move(turn + 2, step.ink, step.cuts.keys())))
    }

    expect listed(owls.ann, id).is_empty() and ending(owls.ann, id) == (98, 3)
  })
}

test "a pin loses the steps after one that now uses up the block" {
  play(() => {
    owls = night_owls()
    id = start_night_owl(owls)
    rest = all_cells(256)[1..].filter(cell => not owl_cells(:paper).has(cell))
    pin(owls.cy, id, [copy good_trial()[0], step_of(:umber, rest), step_of(:ultramarine, [])])
    owls.bo.send(Server.turns.play(id, move(1, :marigold, owl_cells(:paper) + [0])))
    expect owls.ann.send(Server.prints.one(id)).pins.map(it => it.steps)
      == [[step_of(:umber, rest)]]
    expect rest.size == 237 and listed(owls.ann, id) == ["cy 17%"]
    expect ending(owls.ann, id) == (17, 210)
  })
}

test "a pin that races a layer is refused, or else carries on from it" {
  play(() => {
    owls = night_owls()
    id = start_night_owl(owls)
    simulate(only: [], () => {
      replies = tasks.map_index(2, i => match i {
        0 => owls.cy.post_call(Server.pins.put_up(id, proposal(0, good_trial())))
        else => owls.bo.post_call(Server.turns.play(id, move(1, :marigold, owl_cells(:paper))))
      })

      steps = owls.ann.send(Server.prints.one(id)).pins.flat_map(it => it.steps)
      expect replies[1].status() == 200
      expect steps == good_trial()[if replies[0].status() == 200 { 1 } else { 3 }..]
    })
  })
}

test "who takes pins down, when they go, and how many a print holds" {
  set_time_limit(2m)
  play(() => {
    (owls, di) = (night_owls(), joined("di"))
    (ann, bo, cy, id) = (owls.ann, owls.bo, owls.cy, start_night_owl(owls))
    for member in [copy ann, copy bo, copy cy] { pin(member, id, rash_trial()) }

    cys = pin_id_of(ann, id, "cy")
    expect bo.send(Server.pins.take_down(id, cys)) fails e and e.kind is :forbidden
    for asked in [copy id, "none"] {
      missing = "That print has been discarded, or you aren't in its club."
      expect di.send(Server.prints.one(asked)) fails e and e.message == missing
      expect pin(di, asked, rash_trial()) fails e and e.message == missing
      expect di.send(Server.pins.take_down(asked, cys)) fails e and e.message == missing
    }

    ann.send(Server.pins.take_down(id, cys))
    bo.send(Server.relay.leave(owls.id))
    expect listed(ann, id) == ["ann 30%"]
    ann.send(Server.invitations.replace_link(owls.id))
    bo.send(Server.invitations.accept(owls.id, code_of(ann, owls.id)))
    expect listed(bo, id) == ["ann 30%"]

    for member in [copy bo] + List.filled_by(18, i => newcomer(owls, "new{i}")) {
      pin(member, id, rash_trial())
    }

    expect pin(cy, id, rash_trial()) fails e
      and e.message == "This print has 20 pins, and there's no room for another."
    pin(ann, id, good_trial())
    expect listed(cy, id).size == 20 and listed(cy, id)[0] == "ann 100%"

    cy.send(Server.turns.play(id, move(2, :marigold, [])))
    expect listed(ann, id).size == 1
    ann.send(Server.turns.end_early(id, 3))
    expect listed(ann, id).is_empty()
    expect ann.send(Server.pins.put_up(id, proposal(1, rash_trial()))) fails e
      and e.message == "This print is finished."
    expect listed(ann, ann.send(Server.prints.start_again(id))).is_empty()
  })
}

test "someone who goes loses their pins in that club alone, whether or not it's their turn" {
  play(() => {
    owls = night_owls()
    larks = second_club(owls)
    ids = [start_night_owl(owls), start_night_owl(owls), start_night_owl(larks)]
    owls.bo.send(Server.turns.skip(ids[1], 1))
    for id in ids {
      pin(owls.bo, id, good_trial())
      pin(owls.ann, id, rash_trial())
    }

    turn = owls.ann.send(Server.prints.one(ids[1])).turn
    if each(true, false) {
      owls.bo.send(Server.relay.leave(owls.id))
    } else {
      owls.ann.send(Server.relay.remove(owls.id, member_id(owls.ann, owls.id, "bo")))
    }

    expect ids.map(id => listed(owls.ann, id)) == [["ann 30%"], ["ann 30%"], ["bo 100%", "ann 30%"]]
    expect owls.ann.send(Server.prints.one(ids[1])).turn == turn
  })
}

test "a disabled member's pin stays up and carries on, until they're removed" {
  play(() => {
    owls = night_owls()
    (ann, id, cy_id) = (owls.ann, start_night_owl(owls), member_id(owls.ann, owls.id, "cy"))
    pin(owls.cy, id, good_trial())
    signed_in("admin").send(Server.people.set_disabled(cy_id, true))
    expect listed(ann, id) == ["cy 100%"]

    owls.bo.send(Server.turns.play(id, move(1, :marigold, owl_cells(:paper))))
    expect whose_turn(ann, id) == "cy" and listed(ann, id) == ["cy 100%"]
    expect ann.send(Server.prints.one(id)).pins[0].steps.map(it => it.ink) == [:umber, :ultramarine]
    ann.send(Server.relay.remove(owls.id, cy_id))
    expect whose_turn(ann, id) == "ann" and listed(ann, id).is_empty()
  })
}

test "taking another member's name gives no right to their pin or their turn" {
  play(() => {
    owls = night_owls()
    (bo, cy, id) = (owls.bo, owls.cy, start_night_owl(owls))
    pin(cy, id, good_trial())
    pin(bo, id, rash_trial())
    cys = pin_id_of(bo, id, "cy")
    _ = cy.send(Server.account.rename(Edit.of("cy", "bo")))
    expect listed(bo, id) == ["bo 100%", "bo 30%"]
    expect bo.send(Server.pins.take_down(id, cys)) fails e
      and e.message == "Only its author or the host can take a pin down."
    expect cy.send(Server.turns.play(id, move(1, :marigold, []))) fails e
      and e.message == "It isn't your turn."
  })
}

test "a finished print says so to each request, though its pins have gone" {
  play(() => {
    owls = night_owls()
    (ann, bo, cy, id) = (owls.ann, owls.bo, owls.cy, start_night_owl(owls))
    pin(cy, id, good_trial())
    cys = pin_id_of(ann, id, "cy")
    bo.send(Server.turns.play(id, move(1, :marigold, [])))
    ann.send(Server.turns.end_early(id, 2))
    for (member, request) in [
      (cy, Server.turns.play(id, move(2, :umber, []))),
      (cy, Server.turns.skip(id, 2)),
      (ann, Server.turns.end_early(id, 2)),
      (cy, Server.pins.put_up(id, proposal(0, []))),
      (cy, Server.pins.take_down(id, cys)),
      (bo, Server.pins.take_down(id, cys)),
      (ann, Server.pins.put_back(id, cys)),
    ] {
      expect member.send(request) fails e and e.message == "This print is finished."
    }

    expect bo.send(Server.turns.end_early(id, 2)) fails e
      and e.message == "Only the club's host can do that."
  })
}

test "the host can't take down a pin that has replaced the one they saw" {
  play(() => {
    owls = night_owls()
    id = start_night_owl(owls)
    pin(owls.cy, id, rash_trial())
    seen = pin_id_of(owls.ann, id, "cy")
    pin(owls.cy, id, good_trial())
    expect owls.ann.send(Server.pins.take_down(id, seen)) fails e and e.message.contains("replaced")
    expect listed(owls.bo, id) == ["cy 100%"]
  })
}

test "pins outlast a restart, and leave the turn, the mail and the day's limits alone" {
  play(() => {
    owls = night_owls()
    id = start_night_owl(owls)
    wait(1h)
    (since, turn) = (checkpoint(), owls.bo.send(Server.prints.one(id)).turn)
    tallies = stored_rows("tallies")
    for member in [copy owls.cy, copy owls.bo, copy owls.ann] { pin(member, id, good_trial()) }

    owls.bo.send(Server.pins.take_down(id, pin_id_of(owls.bo, id, "bo")))
    kill()
    start([])
    wait(1h)
    expect listed(owls.bo, id) == ["cy 100%", "ann 100%"]
    expect owls.bo.send(Server.prints.one(id)).turn == turn
    expect since.outgoing_calls("MAIL").is_empty()
    expect stored_rows("tallies") == tallies
  })
}

test "if two members pin at once on a print that has room for one, one is refused" {
  set_time_limit(2m)
  play(() => {
    owls = night_owls()
    id = start_night_owl(owls)
    for i in 0..19 { pin(newcomer(owls, "new{i}"), id, rash_trial()) }

    (racers, pinning) = ([owls.bo, owls.cy], Server.pins.put_up(id, proposal(0, rash_trial())))
    simulate(only: [], () => {
      replies = tasks.map_index(2, i => racers[i].post_call(pinning))
      expect replies.count(reply => reply.status() == 200) == 1 and listed(owls.ann, id).size == 20
    })
  })
}

test "a pin that's put back leaves the print as it was, with no mail or count" {
  play(() => {
    owls = night_owls()
    id = start_night_owl(owls)
    wait(1h)
    for member in [copy owls.cy, copy owls.bo, copy owls.ann] {
      pin(member, id, good_trial(), "Gold first")
    }

    (since, shown) = (checkpoint(), owls.ann.send(Server.prints.one(id)))
    tallies = stored_rows("tallies")
    pin_id = take_down_pin_of(owls.ann, id, each("cy", "bo", "ann"))
    wait(1m)
    owls.ann.send(Server.pins.put_back(id, pin_id))
    expect owls.ann.send(Server.prints.one(id)) == shown
    wait(1h)
    expect since.outgoing_calls("MAIL").is_empty()
    expect stored_rows("tallies") == tallies
  })
}

test "only whoever took a pin down can put it back, even under a new host" {
  play(() => {
    (owls, di) = (night_owls(), joined("di"))
    id = start_night_owl(owls)
    pin(owls.cy, id, good_trial())
    cys = take_down_pin_of(owls.ann, id, "cy")
    if each(false, true) {
      owls.ann.send(Server.relay.make_host(owls.id, member_id(owls.ann, owls.id, "bo")))
    }

    expect refusal(owls.bo, id, cys) == not_yours and refusal(owls.cy, id, cys) == not_yours
    for asked in [copy id, "none"] {
      expect di.send(Server.pins.put_back(asked, cys)) fails e
        and e.kind is :not_found
        and e.message == "That print has been discarded, or you aren't in its club."
    }

    owls.ann.send(Server.pins.put_back(id, cys))
    expect listed(owls.bo, id) == ["cy 100%"]
  })
}

fn offered(member: TestClient, id: Str) -> Text? {
  member.send(Server.prints.one(id)).offer?.author
}

test "a pin that's down follows each layer, just as one that stayed up does" {
  play(() => {
    owls = night_owls()
    id = start_night_owl(owls)
    for member in [copy owls.cy, copy owls.bo] { pin(member, id, good_trial()) }

    cys = take_down_pin_of(owls.ann, id, "cy")
    cuts = owl_cells(:paper).filter(cell => cell != 17) + [0, 30]
    owls.bo.send(Server.turns.play(id, move(1, :marigold, cuts)))
    if each(false, true) {
      owls.cy.send(Server.turns.play(id, move(2, :umber, owl_cells(:gold) + [17])))
    }

    owls.ann.send(Server.pins.put_back(id, cys))
    shown = owls.ann.send(Server.prints.one(id)).pins
    expect listed(owls.ann, id) == ["cy 98%", "bo 98%"] and shown[0].steps == shown[1].steps
  })
}

type Since = other_ink | its_only_ink | author_left | author_removed | pinned_again | finished

test "a pin isn't offered or put back where it couldn't have stayed up" {
  play(() => {
    owls = night_owls()
    (ann, bo, cy, id) = (owls.ann, owls.bo, owls.cy, start_night_owl(owls))
    bo.send(Server.turns.play(id, move(1, :marigold, [])))
    bo.send(Server.pins.put_up(id, proposal(1, rash_trial())))
    bos = take_down_pin_of(ann, id, "bo")
    expect offered(ann, id) == "bo"

    since = each(Since.all)
    match since {
      :other_ink => cy.send(Server.turns.play(id, move(2, :ultramarine, [])))
      :its_only_ink => cy.send(Server.turns.play(id, move(2, :umber, [])))
      :author_left => bo.send(Server.relay.leave(owls.id))
      :author_removed => ann.send(Server.relay.remove(owls.id, member_id(ann, owls.id, "bo")))
      :pinned_again => bo.send(Server.pins.put_up(id, proposal(1, good_trial()[1..])))
      :finished => ann.send(Server.turns.end_early(id, 2))
    }

    reason = match since {
      :other_ink | :its_only_ink =>
        "A layer has been printed since, and that pin doesn't carry on from it."
      :author_left | :author_removed => "That pin's author isn't in the club any more."
      :pinned_again => "That pin's author has put up another since."
      :finished => "This print is finished."
    }

    expect offered(ann, id) is none and refusal(ann, id, bos) == reason
  })
}

test "a pin that's replaced, or goes with a layer or its author, gets no offer" {
  play(() => {
    owls = night_owls()
    id = start_night_owl(owls)
    pin(owls.cy, id, rash_trial())
    cys = pin_id_of(owls.ann, id, "cy")
    match each(0..3) {
      0 => pin(owls.cy, id, good_trial())
      1 => owls.bo.send(Server.turns.play(id, move(1, :marigold, [])))
      else => {
        owls.ann.send(Server.relay.remove(owls.id, member_id(owls.ann, owls.id, "cy")))
        owls.cy.send(Server.invitations.accept(owls.id, code_of(owls.ann, owls.id)))
      }
    }

    for member in [copy owls.ann, copy owls.bo, copy owls.cy] {
      expect offered(member, id) is none and refusal(member, id, cys) == not_yours
    }
  })
}

test "each person has their own offer on each print" {
  play(() => {
    owls = night_owls()
    (first, second) = (start_night_owl(owls), start_night_owl(owls))
    for member in [copy owls.cy, copy owls.bo] { pin(member, first, good_trial()) }

    pin(owls.bo, second, rash_trial())
    cys = take_down_pin_of(owls.ann, first, "cy")
    wait(9m)
    bos = take_down_pin_of(owls.bo, first, "bo")
    _ = take_down_pin_of(owls.ann, second, "bo")
    expect refusal(owls.ann, second, cys) == not_yours
    owls.ann.send(Server.pins.put_back(first, cys))
    owls.bo.send(Server.pins.put_back(first, bos))
    expect listed(owls.cy, first) == ["cy 100%", "bo 100%"] and offered(owls.ann, second) == "bo"
  })
}

test "a pin isn't put back on a print that has 20, until there's room" {
  set_time_limit(2m)
  play(() => {
    owls = night_owls()
    id = start_night_owl(owls)
    others = List.filled_by(19, i => newcomer(owls, "new{i}"))
    for member in others + [owls.cy] { pin(member, id, rash_trial()) }

    cys = take_down_pin_of(owls.ann, id, "cy")
    pin(owls.bo, id, rash_trial())
    expect refusal(owls.ann, id, cys) == "This print has 20 pins, and there's no room for another."
    expect offered(owls.ann, id) is none
    _ = take_down_pin_of(owls.bo, id, "bo")
    owls.ann.send(Server.pins.put_back(id, cys))
    expect listed(owls.ann, id).size == 20 and listed(owls.ann, id).last() == "cy 30%"
  })
}

test "putting back races its own repeat, a layer and its author's new pin" {
  play(() => {
    owls = night_owls()
    id = start_night_owl(owls)
    pin(owls.cy, id, good_trial(), "Old")
    cys = take_down_pin_of(owls.ann, id, "cy")
    simulate(only: [], () => {
      replies = tasks.map_index(4, i => match i {
        0 | 1 => owls.ann.post_call(Server.pins.put_back(id, cys))
        2 => owls.cy.post_call(Server.pins.put_up(id, proposal(0, good_trial(), "New")))
        else => owls.bo.post_call(Server.turns.play(id, move(1, :marigold, owl_cells(:paper))))
      })

      [first, second, is_new, is_printed] =
        replies.map(reply => reply.status() == 200) else panic("there are four")
      expect is_printed and not (first and second) and (first or second or is_new)
      expect replies.all(reply => reply.status() < 500)
      expect owls.ann.send(Server.prints.one(id)).pins.map(it => (it.note, it.steps))
        == [(if is_new { "New" } else { "Old" }, good_trial()[1..])]
    })
  })
}
