// Taking a turn through the page.
import test_tabs { css }
import server/scenarios { becomes_true, wait }
import ./account { joined }
import ./main { play }
import ./page_helpers {
  choose_example, drawn, press_start, print_in, scores, tick, tick_owl, warning,
}
import ./server_helpers { layer_count, move, night_owls, start_meadow, start_night_owl }
import ./turns

with scenarios, test_tabs

// README.md walks a newcomer through this game.
test "a club of one prints the Sailboat exactly, and downloads it" {
  play(() => {
    tab = joined("ann").open_tab("/")
    tab.type("Club name", "Night Owls")
    tab.click("Found a club")
    tab.click("New print")
    choose_example(tab, "Sailboat")
    press_start(tab, "Fish & <Chips>")
    layers: [(List<(Int, Int)>, Str)] = [
      ([(2, 4), (3, 6)], "Sky"),
      ([(1, 1), (1, 8)], "Teal"),
      ([(8, 1)], "Violet"),
    ]
    for (cells, ink) in layers {
      tab.click("Patch")
      tick(tab, cells)
      tab.click(ink)
      print_in(tab, ink)
    }

    expect tab.texts(css(".layers .work"))
      == ["ann carved 9 cells", "ann carved 26 cells", "ann carved 14 cells"]
    expect tab.texts(css(".layers .gain")) == ["16% → 54%", "54% → 85%", "85% → 100%"]
    expect tab.is_visible("A perfect print")
    tab.click("Download")
    expect tab.downloads()[0].text().contains("<title>Fish &amp; &lt;Chips&gt;</title>")
  })
}

test "a player ticks, previews and prints, and the next carves on from there" {
  play(() => {
    owls = night_owls()
    path = "/prints/{start_meadow(owls)}"
    (bo, cy) = (owls.bo.open_tab(path), owls.cy.open_tab(path, browser: "cy"))
    expect cy.count(css(".cell")) == 0

    // Bo misses the top right corner, and cuts the bottom right one by mistake.
    tick(bo, [(1, 1), (1, 2), (1, 3), (4, 4)])
    bo.click("Sky")
    expect drawn(bo, ".preview") == "PPPB BBBB BBBB BBBP"
    bo.click("Lemon")
    expect drawn(bo, ".preview") == "PPPY YYYY YYYY YYYP"
    expect drawn(bo, ".print") == "PPPP PPPP PPPP PPPP"
    expect scores(bo) == ["46%", "7 of 16", "1", "12"]
    expect bo.is_visible("You'll carve away 4 cells, and leave 1 stuck at the wrong color.")
    expect bo.is_visible("So far · 25%") and bo.attribute(css(".cell.stuck"), "id") == "cell-15"
    expect (bo.attribute(css("#cell-8"), "style") else "").contains("157, 202, 130")
    bo.type("Note", "Mind the corner")
    bo.click("Print in Lemon")
    bo.click("Not yet")
    expect drawn(cy, ".print") == "PPPP PPPP PPPP PPPP"
    print_in(bo, "Lemon")

    expect drawn(bo, ".print") == "PPPY YYYY YYYY YYYP" and bo.count(css(".block rect")) == 12
    expect bo.count(css(".block rect[x='1'][y='0']")) == 0
      and bo.count(css(".block rect[x='0'][y='1']")) == 1
    expect bo.has_text(css(".whose-turn"), "Layer 2 of 2")
      and bo.texts(css(".inks-left .ink")) == ["Sky"]
    expect bo.texts(css(".layers q")) == ["Mind the corner"]
    expect bo.attribute(css(".print .stuck"), "transform") == "translate(3 3)"
    expect becomes_true(10s, () => cy.is_visible("Print in Sky"))
    expect cy.texts(css(".ink-choices button")) == ["Sky"] and cy.count(css(".cell.carved")) == 4

    // The first of these is carved already, so it can't be ticked.
    tick(cy, [(1, 1), (2, 1), (2, 2), (2, 3), (2, 4)])
    expect cy.is_visible("You'll carve away 4 cells.")
    print_in(cy, "Sky")
    expect drawn(cy, ".print") == "PPPG YYYY GGGG GGGP"
    expect scores(cy) == ["87%", "14 of 16", "1", "8"]
  })
}

test "a player is warned of the cells that would lose their right color, and can still print" {
  set_time_limit(2m)
  play(() => {
    owls = night_owls()
    id = start_night_owl(owls)
    bo = owls.bo.open_tab("/prints/{id}")
    bo.click("Marigold")
    expect warning(bo) == "18 cells will lose their right color."
    bo.click("Print in Marigold")
    expect bo.has_text(css("dialog[open]"), "18 cells will lose their right color.")
    bo.click("Not yet")

    tick_owl(bo, :paper)
    bo.click("Print in Marigold")
    expect not bo.screen().contains("will lose")
    bo.click("Carve and print")

    cy = owls.cy.open_tab("/prints/{id}", browser: "cy")
    cy.click("Umber")
    expect warning(cy) == "28 cells will lose their right color."
    cy.click("Print in Umber")
    expect cy.has_text(css("dialog[open]"), "28 cells will lose their right color.")
    cy.click("Carve and print")
    expect layer_count(owls.ann, id) == 2
  })
}

test "a layer is printed once, whatever the network does" {
  play(() => {
    owls = night_owls()
    id = start_meadow(owls)
    tab = owls.bo.open_tab("/prints/{id}")
    tab.click("Print in Lemon")
    tab.set_network(each(:lost_request(1), :lost_reply(1), :repeat(5s)))
    tab.click("Carve and print")
    wait(45s)
    expect layer_count(owls.ann, id) == 1 and drawn(tab, ".print") == "YYYY YYYY YYYY YYYY"
    expect not tab.screen().contains("moved on")
  })
}

test "a print that's overtaken by one from another device is refused, and says so" {
  play(() => {
    owls = night_owls()
    id = start_meadow(owls)
    tab = owls.bo.open_tab("/prints/{id}")
    tab.click("Print in Lemon")
    tab.set_network(:late_request(1s))
    tab.click("Carve and print")
    owls.bo.send(Server.turns.play(id, move(1, :sky, [0])))
    expect becomes_true(10s, () => tab.screen().contains("The turn has moved on since you saw it."))
    expect drawn(tab, ".print") == "PBBB BBBB BBBB BBBB"
  })
}

test "no screen breaks under random use" {
  set_time_limit(3m)
  play(() => {
    owls = night_owls()
    id = start_meadow(owls)
    owls.bo.send(Server.turns.skip(id, 1))
    owls.cy.send(Server.turns.play(id, move(2, :lemon, [0])))
    owls.ann.open_tab(each("/prints/{id}", "/clubs/{owls.id}/new")).run_random_steps(40)
  })
}
