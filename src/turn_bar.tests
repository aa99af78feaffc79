// Passing, skipping and ending a print through the page, and questions that are answered late.
import test_tabs { BrowserTab, css }
import server/scenarios { becomes_true, wait }
import ../share/press { three_inks }
import ./main { play }
import ./relay
import ./server_helpers {
  layer_count, member_id, move, newcomer, night_owls, start_meadow, start_print, whose_turn,
}
import ./turns

with scenarios, test_tabs

test "a player passes, and the host skips the next and then discards the print" {
  play(() => {
    owls = night_owls()
    path = "/prints/{start_meadow(owls)}"
    bo = owls.bo.open_tab(path)
    expect bo.texts(css(".whose-turn strong")) == ["Your turn"]
    bo.click("Pass")
    bo.click("Pass to cy")
    expect bo.texts(css(".whose-turn strong")) == ["cy's turn"]
      and bo.count(css(".turn-bar button")) == 0

    host = owls.ann.open_tab(path, browser: "ann")
    host.click("Skip")
    host.click("Hand it to ann")
    expect host.is_visible("Print in Lemon")
    host.click("Discard")
    host.click("Discard it")
    expect host.address() == "/clubs/{owls.id}"
    expect becomes_true(10s, () => bo.screen().contains("That print has been discarded"))
  })
}

// A question is withdrawn if the button that asked it has gone. Otherwise its answer is refused.
fn answer_late(tab: BrowserTab, answer: Str, is_withdrawn: Bool) {
  expect tab.is_visible(answer) != is_withdrawn
  if is_withdrawn { return }
  tab.click(answer)
  expect becomes_true(10s, () => tab.screen().contains("The turn has moved on since you saw it."))
}

test "the host's answer about one turn isn't applied to the next" {
  play(() => {
    owls = night_owls()
    id = start_print(owls, three_inks(), "Meadow", "ann")
    (button, answer, layers) =
      each(("Skip", "Hand it to cy", 0), ("Discard", "Discard it", 0), ("Finish", "Finish it", 1))
    if layers == 0 {
      owls.ann.send(Server.turns.skip(id, 1))
    } else {
      owls.ann.send(Server.turns.play(id, move(1, :rose, [])))
    }

    host = owls.ann.open_tab("/prints/{id}")
    host.click(button)
    owls.bo.send(Server.turns.play(id, move(2, :lemon, [0])))
    expect becomes_true(10s, () => host.texts(css(".whose-turn strong")) == ["cy's turn"])
    answer_late(host, answer, is_withdrawn: button == "Discard")
    expect whose_turn(owls.bo, id) == "cy" and layer_count(owls.bo, id) == layers + 1
  })
}

test "a turn isn't handed to someone other than the question named" {
  play(() => {
    owls = night_owls()
    _ = newcomer(owls, "di")
    id = start_meadow(owls)
    (asked, button, answer) =
      each((copy owls.bo, "Pass", "Pass to cy"), (copy owls.ann, "Skip", "Hand it to cy"))
    tab = asked.open_tab("/prints/{id}")
    tab.click(button)
    if each(true, false) {
      owls.cy.send(Server.relay.leave(owls.id))
    } else {
      owls.ann.send(Server.relay.move(owls.id, member_id(owls.ann, owls.id, "cy"), none))
    }

    wait(5s)
    tab.click(answer)
    expect whose_turn(owls.ann, id) == "bo"
    expect tab.screen().contains("The relay has changed, and di is next now.")
  })
}

test "a player's answer isn't applied once the turn has gone round to them again" {
  play(() => {
    owls = night_owls()
    id = start_meadow(owls)
    (button, answer) = each(("Print in Lemon", "Carve and print"), ("Pass", "Pass to cy"))
    tab = owls.bo.open_tab("/prints/{id}")
    tab.click(button)

    // Bo's screen goes straight from one of Bo's turns to the next.
    tab.set_network(:offline)
    owls.ann.send(Server.turns.skip(id, 1))
    owls.cy.send(Server.turns.play(id, move(2, :sky, [0])))
    owls.ann.send(Server.turns.skip(id, 3))
    tab.set_network(:ok)
    expect becomes_true(1m, () => tab.count(css(".cell.carved")) == 1)
    answer_late(tab, answer, is_withdrawn: button != "Pass")
    expect whose_turn(owls.ann, id) == "bo" and layer_count(owls.ann, id) == 1
  })
}
