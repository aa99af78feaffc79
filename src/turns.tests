import tasks
import test_tabs { BrowserTab, css }
import server/scenarios { anonymous, becomes_true, kill, start, wait }
import ../share/press { three_inks }
import ./account { joined }
import ./main { play }
import ./page_helpers { drawn, print_in, scores, tick, tick_owl, warning }
import ./prints
import ./relay
import ./server_helpers {
  layer_count, member_id, move, newcomer, night_owls, start_meadow, start_night_owl, start_print,
  whose_turn,
}

with scenarios

test "each player carves on from the last, until the inks run out" {
  play(() => {
    owls = night_owls()
    id = start_meadow(owls)
    owls.bo.send(Server.turns.play(id, move(1, :sky, [0, 1])))
    expect whose_turn(owls.ann, id) == "cy"
    owls.cy.send(Server.turns.play(id, move(2, :lemon, [15])))

    done = owls.ann.send(Server.prints.one(id))
    expect done.turn is none
    expect done.layers.map(
      it => (it.printer, it.impression.ink, it.impression.carved.keys().sorted())
    ) == [("bo", :sky, [0, 1]), ("cy", :lemon, [0, 1, 15])]
    expect owls.ann.send(Server.turns.play(id, move(3, :lemon, []))) fails e
      and e.message == "This print is finished."
  })
}

test "carving the whole block away finishes the print" {
  play(() => {
    owls = night_owls()
    id = start_meadow(owls)
    left = each(0, 1)
    owls.bo.send(Server.turns.play(id, move(1, :sky, List.filled_by(16 - left, cell => cell))))
    expect (whose_turn(owls.ann, id) is none) == (left == 0)
  })
}

test "nobody else can print on Bo's turn, even the host" {
  play(() => {
    owls = night_owls()
    id = start_meadow(owls)
    playing = Server.turns.play(id, move(1, :lemon, []))
    expect owls.ann.send(playing) fails e and e.message == "It isn't your turn."
    expect owls.cy.send(playing) fails e and e.message == "It isn't your turn."
    expect joined("di").send(playing) fails e and e.kind is :not_found
    expect anonymous().send(playing) fails e and e.kind is :signed_out
    expect layer_count(owls.ann, id) == 0
  })
}

test "a move that can't be made says why" {
  play(() => {
    owls = night_owls()
    id = start_meadow(owls)
    owls.bo.send(Server.turns.play(id, move(1, :lemon, [])))
    refusals: [(Move, Str)] = [
      (
        move(1, :sky, []),
        "The turn has moved on since you saw it. Have another look at the block.",
      ),
      (move(2, :lemon, []), "Lemon has been printed already."),
      (move(2, :rose, []), "Rose isn't one of this print's inks."),
      (move(2, :sky, [16]), "That cell isn't on the block."),
      (move(2, :sky, [-1]), "That cell isn't on the block."),
    ]
    for (refused, reason) in refusals {
      expect owls.cy.send(Server.turns.play(id, refused)) fails e and e.message == reason
    }
  })
}

test "if everyone prints at once, and Bo from two devices, one layer is printed" {
  play(() => {
    owls = night_owls()
    id = start_meadow(owls)
    players = [owls.ann, owls.bo, owls.cy, owls.bo]
    simulate(only: [], () => {
      replies = tasks.map_index(4, i => {
        players[i].post_call(Server.turns.play(id, move(1, if i < 2 { :lemon } else { :sky }, [i])))
      })

      expect replies.count(reply => reply.status() == 200) == 1
      expect owls.ann.send(Server.prints.one(id)).layers.map(it => it.printer) == ["bo"]
    })
  })
}

test "a layer is printed once, even if the server crashes or its disk fails" {
  play(() => {
    owls = night_owls()
    id = start_meadow(owls)
    same_call = owls.bo.with_header("idempotency-key", "first-layer")
    playing = Server.turns.play(id, move(1, :lemon, [0]))
    _ = simulate(() => same_call.post_call(playing))
    same_call.send(playing)
    kill()
    start([])
    expect layer_count(owls.cy, id) == 1 and whose_turn(owls.cy, id) == "cy"
  })
}

test "Bo can pass, the host can skip anyone, and others have to wait two days" {
  play(() => {
    owls = night_owls()
    id = start_meadow(owls)
    owls.bo.send(Server.turns.skip(id, 1))
    owls.ann.send(Server.turns.skip(id, 2))
    expect whose_turn(owls.bo, id) == "ann"

    wait(47h + 59m)
    expect owls.cy.send(Server.prints.one(id)).turn?.may_skip == false
    expect owls.cy.send(Server.turns.skip(id, 3)) fails e and e.message.contains("two days")
    wait(1m)
    expect owls.cy.send(Server.prints.one(id)).turn?.may_skip == true
    owls.cy.send(Server.turns.skip(id, 3))
    expect whose_turn(owls.bo, id) == "bo"
    expect owls.cy.send(Server.turns.skip(id, 4)) fails e and e.kind is :forbidden
  })
}

test "however a turn reaches Cy, Cy has two days from then" {
  play(() => {
    owls = night_owls()
    di = newcomer(owls, "di")
    id = start_meadow(owls)
    wait(47h)
    match each("prints", "passes", "is skipped", "leaves", "is removed") {
      "prints" => owls.bo.send(Server.turns.play(id, move(1, :lemon, [])))
      "passes" => owls.bo.send(Server.turns.skip(id, 1))
      "is skipped" => owls.ann.send(Server.turns.skip(id, 1))
      "leaves" => owls.bo.send(Server.relay.leave(owls.id))
      else => owls.ann.send(Server.relay.remove(owls.id, member_id(owls.ann, owls.id, "bo")))
    }

    wait(47h + 59m)
    expect di.send(Server.turns.skip(id, 2)) fails e and e.message.contains("two days")
    wait(1m)
    di.send(Server.turns.skip(id, 2))
    expect whose_turn(di, id) == "di"
  })
}

test "a screen from Bo's last turn can't print on this one" {
  play(() => {
    owls = night_owls()
    id = start_meadow(owls)
    owls.bo.send(Server.turns.skip(id, 1))
    owls.cy.send(Server.turns.play(id, move(2, :lemon, [0])))
    owls.ann.send(Server.turns.skip(id, 3))
    expect whose_turn(owls.bo, id) == "bo"
    expect owls.bo.send(Server.turns.play(id, move(1, :sky, []))) fails e
      and e.message.contains("The turn has moved on")
  })
}

test "if the host skips Bo just as Bo prints, only one of those happens" {
  play(() => {
    owls = night_owls()
    id = start_meadow(owls)
    simulate(only: [], () => {
      replies = tasks.map_index(2, i => match i {
        0 => owls.bo.post_call(Server.turns.play(id, move(1, :lemon, [])))
        else => owls.ann.post_call(Server.turns.skip(id, 1))
      })

      expect replies.count(reply => reply.status() == 200) == 1
      expect whose_turn(owls.ann, id) == "cy"
      expect (layer_count(owls.ann, id) == 1) == (replies[0].status() == 200)
    })
  })
}

test "only the host ends a print early, and can't discard a layer unseen" {
  play(() => {
    owls = night_owls()
    id = start_meadow(owls)
    expect owls.bo.send(Server.turns.end_early(id, 1)) fails e and e.kind is :forbidden
    owls.bo.send(Server.turns.play(id, move(1, :lemon, [])))
    expect owls.ann.send(Server.turns.end_early(id, 1)) fails e and e.message.contains("moved on")
    owls.ann.send(Server.turns.end_early(id, 2))
    expect whose_turn(owls.bo, id) is none and layer_count(owls.bo, id) == 1
  })
}

// ## Through the page

test "a player ticks, previews and prints, and the next carves on from there" with test_tabs {
  play(() => {
    owls = night_owls()
    path = "/prints/{start_meadow(owls)}"
    (bo, cy) = (owls.bo.open_tab(path), owls.cy.open_tab(path, browser: "cy"))
    expect cy.count(css(".cell")) == 0

    // Bo misses the top right corner, and cuts the bottom right one by mistake.
    tick(bo, [(1, 1), (1, 2), (1, 3), (4, 4)])
    bo.click("Sky")
    expect drawn(bo, ".preview") == "PPPB BBBB BBBB BBBP"
    bo.click("Lemon")
    expect drawn(bo, ".preview") == "PPPY YYYY YYYY YYYP"
    expect drawn(bo, ".print") == "PPPP PPPP PPPP PPPP"
    expect scores(bo) == ["46%", "7 of 16", "1", "12"]
    expect bo.is_visible("You'll carve away 4 cells, and leave 1 stuck at the wrong color.")
    expect bo.is_visible("So far · 25%") and bo.attribute(css(".cell.stuck"), "id") == "cell-15"
    expect (bo.attribute(css("#cell-8"), "style") else "").contains("157, 202, 130")
    bo.type("Note", "Mind the corner")
    bo.click("Print in Lemon")
    bo.click("Not yet")
    expect drawn(cy, ".print") == "PPPP PPPP PPPP PPPP"
    print_in(bo, "Lemon")

    expect drawn(bo, ".print") == "PPPY YYYY YYYY YYYP" and bo.count(css(".block rect")) == 12
    expect bo.count(css(".block rect[x='1'][y='0']")) == 0
      and bo.count(css(".block rect[x='0'][y='1']")) == 1
    expect bo.has_text(css(".whose-turn"), "Layer 2 of 2")
      and bo.texts(css(".inks-left .ink")) == ["Sky"]
    expect bo.texts(css(".layers q")) == ["Mind the corner"]
    expect bo.attribute(css(".print .stuck"), "transform") == "translate(3 3)"
    expect becomes_true(10s, () => cy.is_visible("Print in Sky"))
    expect cy.texts(css(".ink-choices button")) == ["Sky"] and cy.count(css(".cell.carved")) == 4

    // The first of these is carved already, so it can't be ticked.
    tick(cy, [(1, 1), (2, 1), (2, 2), (2, 3), (2, 4)])
    expect cy.is_visible("You'll carve away 4 cells.")
    print_in(cy, "Sky")
    expect drawn(cy, ".print") == "PPPG YYYY GGGG GGGP"
    expect scores(cy) == ["87%", "14 of 16", "1", "8"]
  })
}

test "a player is warned of the cells that would lose their right color, and can still print"
    with test_tabs {
  set_time_limit(2m)
  play(() => {
    owls = night_owls()
    id = start_night_owl(owls)
    bo = owls.bo.open_tab("/prints/{id}")
    bo.click("Marigold")
    expect warning(bo) == "18 cells will lose their right color."
    bo.click("Print in Marigold")
    expect bo.has_text(css("dialog[open]"), "18 cells will lose their right color.")
    bo.click("Not yet")

    tick_owl(bo, :paper)
    bo.click("Print in Marigold")
    expect not bo.screen().contains("will lose")
    bo.click("Carve and print")

    cy = owls.cy.open_tab("/prints/{id}", browser: "cy")
    cy.click("Umber")
    expect warning(cy) == "28 cells will lose their right color."
    cy.click("Print in Umber")
    expect cy.has_text(css("dialog[open]"), "28 cells will lose their right color.")
    cy.click("Carve and print")
    expect layer_count(owls.ann, id) == 2
  })
}

test "a layer is printed once, whatever the network does" with test_tabs {
  play(() => {
    owls = night_owls()
    id = start_meadow(owls)
    tab = owls.bo.open_tab("/prints/{id}")
    tab.click("Print in Lemon")
    tab.set_network(each(:lost_request(1), :lost_reply(1), :repeat(5s)))
    tab.click("Carve and print")
    wait(45s)
    expect layer_count(owls.ann, id) == 1 and drawn(tab, ".print") == "YYYY YYYY YYYY YYYY"
    expect not tab.screen().contains("moved on")
  })
}

test "a print that's overtaken by one from another device is refused, and says so" with test_tabs {
  play(() => {
    owls = night_owls()
    id = start_meadow(owls)
    tab = owls.bo.open_tab("/prints/{id}")
    tab.click("Print in Lemon")
    tab.set_network(:late_request(1s))
    tab.click("Carve and print")
    owls.bo.send(Server.turns.play(id, move(1, :sky, [0])))
    expect becomes_true(10s, () => tab.screen().contains("The turn has moved on since you saw it."))
    expect drawn(tab, ".print") == "PBBB BBBB BBBB BBBB"
  })
}

test "a player passes, and the host skips the next and then discards the print" with test_tabs {
  play(() => {
    owls = night_owls()
    path = "/prints/{start_meadow(owls)}"
    bo = owls.bo.open_tab(path)
    expect bo.texts(css(".whose-turn strong")) == ["Your turn"]
    bo.click("Pass")
    bo.click("Pass to cy")
    expect bo.texts(css(".whose-turn strong")) == ["cy's turn"]
      and bo.count(css(".turn-bar button")) == 0

    host = owls.ann.open_tab(path, browser: "ann")
    host.click("Skip")
    host.click("Hand it to ann")
    expect host.is_visible("Print in Lemon")
    host.click("Discard")
    host.click("Discard it")
    expect host.address() == "/clubs/{owls.id}"
    expect becomes_true(10s, () => bo.screen().contains("That print has been discarded"))
  })
}

// A question is withdrawn if the button that asked it has gone. Otherwise its answer is refused.
fn answer_late(tab: BrowserTab, answer: Str, is_withdrawn: Bool) {
  expect tab.is_visible(answer) != is_withdrawn
  if is_withdrawn { return }
  tab.click(answer)
  expect becomes_true(10s, () => tab.screen().contains("The turn has moved on since you saw it."))
}

test "the host's answer about one turn isn't applied to the next" with test_tabs {
  play(() => {
    owls = night_owls()
    id = start_print(owls, three_inks(), "Meadow", "ann")
    (button, answer, layers) =
      each(("Skip", "Hand it to cy", 0), ("Discard", "Discard it", 0), ("Finish", "Finish it", 1))
    if layers == 0 {
      owls.ann.send(Server.turns.skip(id, 1))
    } else {
      owls.ann.send(Server.turns.play(id, move(1, :rose, [])))
    }

    host = owls.ann.open_tab("/prints/{id}")
    host.click(button)
    owls.bo.send(Server.turns.play(id, move(2, :lemon, [0])))
    expect becomes_true(10s, () => host.texts(css(".whose-turn strong")) == ["cy's turn"])
    answer_late(host, answer, is_withdrawn: button == "Discard")
    expect whose_turn(owls.bo, id) == "cy" and layer_count(owls.bo, id) == layers + 1
  })
}

test "a turn isn't handed to someone other than the question named" with test_tabs {
  play(() => {
    owls = night_owls()
    _ = newcomer(owls, "di")
    id = start_meadow(owls)
    (asked, button, answer) =
      each((copy owls.bo, "Pass", "Pass to cy"), (copy owls.ann, "Skip", "Hand it to cy"))
    tab = asked.open_tab("/prints/{id}")
    tab.click(button)
    if each(true, false) {
      owls.cy.send(Server.relay.leave(owls.id))
    } else {
      owls.ann.send(Server.relay.move(owls.id, member_id(owls.ann, owls.id, "cy"), none))
    }

    wait(5s)
    tab.click(answer)
    expect whose_turn(owls.ann, id) == "bo"
    expect tab.screen().contains("The relay has changed, and di is next now.")
  })
}

test "a player's answer isn't applied once the turn has gone round to them again" with test_tabs {
  play(() => {
    owls = night_owls()
    id = start_meadow(owls)
    (button, answer) = each(("Print in Lemon", "Carve and print"), ("Pass", "Pass to cy"))
    tab = owls.bo.open_tab("/prints/{id}")
    tab.click(button)

    // Bo's screen goes straight from one of Bo's turns to the next.
    tab.set_network(:offline)
    owls.ann.send(Server.turns.skip(id, 1))
    owls.cy.send(Server.turns.play(id, move(2, :sky, [0])))
    owls.ann.send(Server.turns.skip(id, 3))
    tab.set_network(:ok)
    expect becomes_true(1m, () => tab.count(css(".cell.carved")) == 1)
    answer_late(tab, answer, is_withdrawn: button != "Pass")
    expect whose_turn(owls.ann, id) == "bo" and layer_count(owls.ann, id) == 1
  })
}

test "no screen breaks under random use" with test_tabs {
  set_time_limit(3m)
  play(() => {
    owls = night_owls()
    id = start_meadow(owls)
    owls.bo.send(Server.turns.skip(id, 1))
    owls.cy.send(Server.turns.play(id, move(2, :lemon, [0])))
    owls.ann.open_tab(each("/prints/{id}", "/clubs/{owls.id}/new")).run_random_steps(40)
  })
}
