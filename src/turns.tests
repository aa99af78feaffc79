// What the server accepts as a turn. turn_bench.tests and turn_bar.tests go through the page.
import tasks
import server/scenarios { anonymous, kill, start, wait }
import ./account { joined }
import ./main { play }
import ./prints
import ./relay
import ./server_helpers {
  layer_count, member_id, move, newcomer, night_owls, start_meadow, start_night_owl, whose_turn,
}

with scenarios

test "each player carves on from the last, until the inks run out" {
  play(() => {
    owls = night_owls()
    id = start_meadow(owls)
    owls.bo.send(Server.turns.play(id, move(1, :sky, [0, 1])))
    expect whose_turn(owls.ann, id) == "cy"
    owls.cy.send(Server.turns.play(id, move(2, :lemon, [15])))

    done = owls.ann.send(Server.prints.one(id))
    expect done.turn is none
    expect done.layers.map(
      it => (it.printer, it.impression.ink, it.impression.carved.keys().sorted())
    ) == [("bo", :sky, [0, 1]), ("cy", :lemon, [0, 1, 15])]
    expect owls.ann.send(Server.turns.play(id, move(3, :lemon, []))) fails e
      and e.message == "This print is finished."
  })
}

test "carving the whole block away finishes the print" {
  play(() => {
    owls = night_owls()
    id = start_meadow(owls)
    left = each(0, 1)
    owls.bo.send(Server.turns.play(id, move(1, :sky, List.filled_by(16 - left, cell => cell))))
    expect (whose_turn(owls.ann, id) is none) == (left == 0)
  })
}

test "nobody else can print on Bo's turn, even the host" {
  play(() => {
    owls = night_owls()
    id = start_meadow(owls)
    playing = Server.turns.play(id, move(1, :lemon, []))
    expect owls.ann.send(playing) fails e and e.message == "It isn't your turn."
    expect owls.cy.send(playing) fails e and e.message == "It isn't your turn."
    expect joined("di").send(playing) fails e and e.kind is :not_found
    expect anonymous().send(playing) fails e and e.kind is :signed_out
    expect layer_count(owls.ann, id) == 0
  })
}

test "a move that can't be made says why" {
  play(() => {
    owls = night_owls()
    id = start_meadow(owls)
    owls.bo.send(Server.turns.play(id, move(1, :lemon, [])))
    refusals: [(Move, Str)] = [
      (
        move(1, :sky, []),
        "The turn has moved on since you saw it. Have another look at the block.",
      ),
      (move(2, :lemon, []), "Lemon has been printed already."),
      (move(2, :rose, []), "Rose isn't one of this print's inks."),
      (move(2, :sky, [16]), "That cell isn't on the block."),
      (move(2, :sky, [-1]), "That cell isn't on the block."),
    ]
    for (refused, reason) in refusals {
      expect owls.cy.send(Server.turns.play(id, refused)) fails e and e.message == reason
    }
  })
}

test "a layer's note has up to 200 characters, however many bytes they take" {
  play(() => {
    owls = night_owls()
    id = start_night_owl(owls)
    longest = Server.turns.play(id, Move { ..move(1, :marigold, []), note: "é".repeat(199) + "!" })
    reply = owls.bo.post(longest.path, longest.body.replace("!", "!!"))
    expect reply.status() == 400 and reply.contains("Keep the note to 200 characters.")
    expect whose_turn(owls.ann, id) == "bo"
    owls.bo.send(longest)
  })
}

test "if everyone prints at once, and Bo from two devices, one layer is printed" {
  play(() => {
    owls = night_owls()
    id = start_meadow(owls)
    players = [owls.ann, owls.bo, owls.cy, owls.bo]
    simulate(only: [], () => {
      replies = tasks.map_index(4, i => {
        players[i].post_call(Server.turns.play(id, move(1, if i < 2 { :lemon } else { :sky }, [i])))
      })

      expect replies.count(reply => reply.status() == 200) == 1
      expect owls.ann.send(Server.prints.one(id)).layers.map(it => it.printer) == ["bo"]
    })
  })
}

test "a layer is printed once, even if the server crashes or its disk fails" {
  play(() => {
    owls = night_owls()
    id = start_meadow(owls)
    same_call = owls.bo.with_header("idempotency-key", "first-layer")
    playing = Server.turns.play(id, move(1, :lemon, [0]))
    _ = simulate(() => same_call.post_call(playing))
    same_call.send(playing)
    kill()
    start([])
    expect layer_count(owls.cy, id) == 1 and whose_turn(owls.cy, id) == "cy"
  })
}

test "Bo can pass, the host can skip anyone, and others have to wait two days" {
  play(() => {
    owls = night_owls()
    id = start_meadow(owls)
    owls.bo.send(Server.turns.skip(id, 1))
    owls.ann.send(Server.turns.skip(id, 2))
    expect whose_turn(owls.bo, id) == "ann"

    wait(47h + 59m)
    expect owls.cy.send(Server.prints.one(id)).turn?.may_skip == false
    expect owls.cy.send(Server.turns.skip(id, 3)) fails e and e.message.contains("two days")
    wait(1m)
    expect owls.cy.send(Server.prints.one(id)).turn?.may_skip == true
    owls.cy.send(Server.turns.skip(id, 3))
    expect whose_turn(owls.bo, id) == "bo"
    expect owls.cy.send(Server.turns.skip(id, 4)) fails e and e.kind is :forbidden
  })
}

test "however a turn reaches Cy, Cy has two days from then" {
  play(() => {
    owls = night_owls()
    di = newcomer(owls, "di")
    id = start_meadow(owls)
    wait(47h)
    match each("prints", "passes", "is skipped", "leaves", "is removed") {
      "prints" => owls.bo.send(Server.turns.play(id, move(1, :lemon, [])))
      "passes" => owls.bo.send(Server.turns.skip(id, 1))
      "is skipped" => owls.ann.send(Server.turns.skip(id, 1))
      "leaves" => owls.bo.send(Server.relay.leave(owls.id))
      else => owls.ann.send(Server.relay.remove(owls.id, member_id(owls.ann, owls.id, "bo")))
    }

    wait(47h + 59m)
    expect di.send(Server.turns.skip(id, 2)) fails e and e.message.contains("two days")
    wait(1m)
    di.send(Server.turns.skip(id, 2))
    expect whose_turn(di, id) == "di"
  })
}

test "a screen from Bo's last turn can't print on this one" {
  play(() => {
    owls = night_owls()
    id = start_meadow(owls)
    owls.bo.send(Server.turns.skip(id, 1))
    owls.cy.send(Server.turns.play(id, move(2, :lemon, [0])))
    owls.ann.send(Server.turns.skip(id, 3))
    expect whose_turn(owls.bo, id) == "bo"
    expect owls.bo.send(Server.turns.play(id, move(1, :sky, []))) fails e
      and e.message.contains("The turn has moved on")
  })
}

test "if the host skips Bo just as Bo prints, only one of those happens" {
  play(() => {
    owls = night_owls()
    id = start_meadow(owls)
    simulate(only: [], () => {
      replies = tasks.map_index(2, i => match i {
        0 => owls.bo.post_call(Server.turns.play(id, move(1, :lemon, [])))
        else => owls.ann.post_call(Server.turns.skip(id, 1))
      })

      expect replies.count(reply => reply.status() == 200) == 1
      expect whose_turn(owls.ann, id) == "cy"
      expect (layer_count(owls.ann, id) == 1) == (replies[0].status() == 200)
    })
  })
}

test "only the host ends a print early, and can't discard a layer unseen" {
  play(() => {
    owls = night_owls()
    id = start_meadow(owls)
    expect owls.bo.send(Server.turns.end_early(id, 1)) fails e and e.kind is :forbidden
    owls.bo.send(Server.turns.play(id, move(1, :lemon, [])))
    expect owls.ann.send(Server.turns.end_early(id, 1)) fails e and e.message.contains("moved on")
    owls.ann.send(Server.turns.end_early(id, 2))
    expect whose_turn(owls.bo, id) is none and layer_count(owls.bo, id) == 1
  })
}
