// Starting a print, and looking at one. designer.tests has the screen that starts it.
import test_tabs { css }
import server/scenarios
import ../share/color
import ../share/design { Design }
import ../share/inks { Ink }
import ../share/press { meadow, night_owl }
import ./account { joined, signed_in }
import ./gallery
import ./main { play }
import ./page_helpers { drawn, scores }
import ./server_helpers { Owls, member_id, move, night_owls, start_meadow, start_print }
import ./turns { Move }

test "a new print is bare paper beside its target, and its block is whole"
    with scenarios, test_tabs {
  play(() => {
    owls = night_owls()
    tab = owls.cy.open_tab("/prints/{start_meadow(owls)}")
    expect drawn(tab, ".target") == "PPPP YYYY GGGG GGGG"
    expect drawn(tab, ".print") == "PPPP PPPP PPPP PPPP"
    expect scores(tab) == ["25%", "4 of 16", "0", "16"]
    expect tab.count(css(".block rect")) == 16
  })
}

test "only the host starts a print, and a member goes first" with scenarios {
  play(() => {
    Owls { id, ann, bo, .. } = night_owls()
    expect bo.send(Server.prints.start(id, meadow(), "Mine", member_id(bo, id, "bo"))) fails e
      and e.message == "Only the club's host can do that."
    expect ann.send(Server.prints.start(id, meadow(), "Meadow", "nobody")) fails e
      and e.field == "first_player"
  })
}

test "a title has up to 60 characters, however many bytes they take" with scenarios {
  play(() => {
    Owls { id, ann, .. } = night_owls()
    longest = Server.prints.start(id, night_owl(), "é".repeat(59) + "!", member_id(ann, id, "bo"))
    reply = ann.post(longest.path, longest.body.replace("!", "!!"))
    expect reply.status() == 400 and reply.contains("Enter a title of up to 60 characters.")
    _ = ann.send(longest)
  })
}

test "a design that doesn't hold together is refused" with scenarios {
  play(() => {
    Owls { id, ann, .. } = night_owls()
    blank = Design { ..meadow(), target: List.filled(16, color.paper) }
    expect ann.send(Server.prints.start(id, blank, "Snow", member_id(ann, id, "bo"))) fails e
      and e.message == "The target is blank, so there's nothing to print."

    call = Server.prints.start(id, meadow(), "Meadow", member_id(ann, id, "bo"))
    for (part, bad) in [
      (`"side":4`, `"side":5`),
      (`"sky"`, `"lemon"`),
      (`"sky",`, ""),
      ("16446955", "-1"),
    ] {
      expect call.body.contains(part)
      expect ann.post(call.path, call.body.replace(part, bad)).status() == 400
    }
  })
}

test "a design just past a limit is refused" with scenarios {
  play(() => {
    Owls { id, ann, .. } = night_owls()
    call = Server.prints.start(id, largest(), "Stripes", member_id(ann, id, "bo"))
    expect call.body.contains(`"umber"`)
    expect ann.post(call.path, call.body.replace(`"umber"`, `"umber","teal"`)).status() == 400

    (_, some(from_target)) = call.body.cut_text(`"target":[`) else panic("it has a target")
    (target, _) = from_target.cut(']')
    for side in [3, 4, 16, 17] {
      resized = call.body
        .replace(`"side":16`, "\"side\":{side}")
        .replace(target, List.filled(side * side, "0").join(","))
      expect ann.post(call.path, resized).status() == if side is 4 | 16 { 200 } else { 400 }
    }
  })
}

// Six stripes, each of which has one more ink than the last. The sixth is all the rest.
fn largest() -> Design {
  order: List<Ink> = [:rose, :sky, :marigold, :violet, :umber]
  shades = inks.ramp(order)
  Design { side: 16, target: List.filled_by(256, cell => shades[min(cell / 16, 5)]), inks: order }
}

test "the largest design can be printed exactly" with scenarios {
  play(() => {
    owls = night_owls()
    Owls { id: club_id, ann, bo, cy } = owls
    id = start_print(owls, largest(), "Stripes", "ann")
    for layer, ink in largest().inks {
      row = List.filled_by(16, column => 16 * layer + column)
      [copy ann, copy bo, copy cy][layer % 3].send(Server.turns.play(id, move(layer + 1, ink, row)))
    }

    expect cy.send(Server.gallery.finished(club_id, none)).prints
        .map(it => (it.likeness, it.picture))
      == [(100, largest().target)]
  })
}

// Fifty lets each member of a large club have a print of their own.
test "a host can't bury a member in prints, and a full press still works"
    with scenarios, test_tabs {
  play(() => {
    owls = night_owls()
    starting =
      Server.prints.start(owls.id, largest(), "Stripes", member_id(owls.ann, owls.id, "bo"))
    ids = List.filled_by(50, _ => owls.ann.send(starting))
    full = "The press is full, with 50 prints. Finish or discard one first."
    expect owls.ann.send(starting) fails e and e.message == full

    // A finished print makes room, and can't be played again once that's taken.
    owls.bo.send(Server.turns.play(ids[0], move(1, :rose, [])))
    owls.ann.send(Server.turns.end_early(ids[0], 2))
    _ = owls.ann.send(starting)
    expect owls.ann.send(Server.prints.start_again(ids[0])) fails e and e.message == full

    tab = owls.bo.open_tab("/clubs/{owls.id}")
    expect tab.count(css("#on-press li")) == 50
    tab.click("Leave the club")
    tab.click("Leave it")
    expect owls.cy.send(Server.gallery.on_press(owls.id)).count(it => it.is_my_turn) == 50
  })
}

test "a stranger or an admin can't tell a club's print from one that doesn't exist" with scenarios {
  play(() => {
    id = start_meadow(night_owls())
    for outsider in [joined("di"), signed_in("admin")] {
      for asked in [copy id, "none"] {
        expect outsider.send(Server.prints.one(asked)) fails e
          and e.message == "That print has been discarded, or you aren't in its club."
      }
    }
  })
}

test "a finished print tells its story, peels back, and can be downloaded"
    with scenarios, test_tabs {
  play(() => {
    owls = night_owls()
    id = start_meadow(owls)
    owls.bo.send(Server.turns.play(id, Move { ..move(1, :lemon, [0, 1, 2, 15]), note: "Oops" }))
    owls.cy.send(Server.turns.play(id, move(2, :sky, [3, 4, 5, 6, 7, 8])))

    tab = owls.ann.open_tab("/prints/{id}")
    expect drawn(tab, ".print") == "PPPY YYYY YGGG GGGP" and tab.count(css(".print .stuck")) == 3
    expect tab.is_visible("A good likeness")
      and tab.is_visible("Finished at 81%, of a possible 100%")
    expect tab.texts(css(".layers h3")) == ["1. Lemon", "2. Sky"]
    expect tab.texts(css(".layers .work"))
      == ["bo carved 4 cells, 1 stuck", "cy carved 6 cells, 2 stuck"]
    expect tab.texts(css(".layers .gain")) == ["25% → 46%", "46% → 81%"]
    expect tab.texts(css(".layers q")) == ["Oops"]
    expect drawn(tab, ".layers li:first-child") == "PPPY YYYY YYYY YYYP"

    tab.type("Layers shown", "1")
    expect drawn(tab, ".print") == "PPPY YYYY YYYY YYYP"
      and scores(tab) == ["46%", "7 of 16", "1", "12"]
    tab.click("Cross the stuck cells")
    expect tab.count(css(".print .stuck")) == 0

    tab.click("Download")
    file = copy tab.downloads()[0]
    expect file.name == "Meadow.svg" and file.text().split_text("#9dca82").size == 7
  })
}

test "the host plays a finished print again, on a new block" with scenarios, test_tabs {
  play(() => {
    owls = night_owls()
    id = start_meadow(owls)
    owls.bo.send(Server.turns.play(id, move(1, :sky, [15])))
    expect owls.ann.send(Server.prints.start_again(id)) fails e
      and e.message.contains("isn't finished")

    tab = owls.ann.open_tab("/prints/{id}")
    tab.click("Finish")
    tab.click("Finish it")
    expect owls.bo.send(Server.prints.start_again(id)) fails e and e.kind is :forbidden
    tab.click("Play again")
    expect tab.is_visible("cy's turn") and tab.count(css(".block rect")) == 16
    expect drawn(tab, ".target") == "PPPP YYYY GGGG GGGG"
    expect owls.ann.send(Server.prints.one(id)).layers.size == 1
  })
}
