import tasks
import server/scenarios { TestClient, anonymous, kill, start }
import ../share/inks { Ink }
import ./account { joined }
import ./clubs { night_owls }
import ./main
import ./prints { start_meadow }

with scenarios

pub fn move(turn_number: Int, ink: Ink, cuts: [Int]) -> Move {
  Move { turn_number, ink, cuts: Set.of(cuts) }
}

pub fn whose_turn(member: TestClient, id: Str) -> Text? {
  member.send(Server.prints.one(id)).turn?.player
}

fn layer_count(member: TestClient, id: Str) -> Int {
  member.send(Server.prints.one(id)).layers.size
}

test "each player carves on from the last, until the inks run out" {
  main.play(() => {
    owls = night_owls()
    id = start_meadow(owls)
    owls.bo.send(Server.turns.play(id, move(1, :sky, [0, 1])))
    expect whose_turn(owls.ann, id) == "cy"
    owls.cy.send(Server.turns.play(id, move(2, :lemon, [15])))

    done = owls.ann.send(Server.prints.one(id))
    expect done.turn is none
    expect done.layers.map(
      it => (it.printer, it.impression.ink, it.impression.carved.keys().sorted())
    ) == [("bo", :sky, [0, 1]), ("cy", :lemon, [0, 1, 15])]
    expect owls.ann.send(Server.turns.play(id, move(3, :lemon, []))) fails e
      and e.message == "This print is finished."
  })
}

test "carving the whole block away finishes the print" {
  main.play(() => {
    owls = night_owls()
    id = start_meadow(owls)
    left = each(0, 1)
    owls.bo.send(Server.turns.play(id, move(1, :sky, List.filled_by(16 - left, cell => cell))))
    expect (whose_turn(owls.ann, id) is none) == (left == 0)
  })
}

test "nobody else can print on Bo's turn, even the host" {
  main.play(() => {
    owls = night_owls()
    id = start_meadow(owls)
    playing = Server.turns.play(id, move(1, :lemon, []))
    expect owls.ann.send(playing) fails e and e.message == "It isn't your turn."
    expect owls.cy.send(playing) fails e and e.message == "It isn't your turn."
    expect joined("di").send(playing) fails e and e.kind is :not_found
    expect anonymous().send(playing) fails e and e.kind is :signed_out
    expect layer_count(owls.ann, id) == 0
  })
}

test "a move that can't be made says why" {
  main.play(() => {
    owls = night_owls()
    id = start_meadow(owls)
    owls.bo.send(Server.turns.play(id, move(1, :lemon, [])))
    refusals: [(Move, Str)] = [
      (
        move(1, :sky, []),
        "The turn has moved on since you saw it. Have another look at the block.",
      ),
      (move(2, :lemon, []), "Lemon has been printed already."),
      (move(2, :rose, []), "Rose isn't one of this print's inks."),
      (move(2, :sky, [16]), "That cell isn't on the block."),
      (move(2, :sky, [-1]), "That cell isn't on the block."),
    ]
    for (refused, reason) in refusals {
      expect owls.cy.send(Server.turns.play(id, refused)) fails e and e.message == reason
    }
  })
}

test "if everyone prints at once, and Bo from two devices, one layer is printed" {
  main.play(() => {
    owls = night_owls()
    id = start_meadow(owls)
    players = [owls.ann, owls.bo, owls.cy, owls.bo]
    simulate(only: [], () => {
      replies = tasks.map_index(4, i => {
        players[i].post_call(Server.turns.play(id, move(1, if i < 2 { :lemon } else { :sky }, [i])))
      })

      expect replies.count(reply => reply.status() == 200) == 1
      expect owls.ann.send(Server.prints.one(id)).layers.map(it => it.printer) == ["bo"]
    })
  })
}

test "a layer is printed once, even if the server crashes or its disk fails" {
  main.play(() => {
    owls = night_owls()
    id = start_meadow(owls)
    same_call = owls.bo.with_header("idempotency-key", "first-layer")
    playing = Server.turns.play(id, move(1, :lemon, [0]))
    _ = simulate(() => same_call.post_call(playing))
    same_call.send(playing)
    kill()
    start([])
    expect layer_count(owls.cy, id) == 1 and whose_turn(owls.cy, id) == "cy"
  })
}
