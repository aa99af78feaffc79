import test_tabs { BrowserTab, css, open_tab }
import server/scenarios
import ../share/color { Rgb }
import ../share/design { Design }
import ../share/inks { Ink }
import ../share/press { meadow }
import ./account { joined, sign_in_by_form, signed_in }
import ./gallery
import ./main { play }
import ./page_helpers { choose_example, drawn, inks_of, press_start, scores }
import ./relay
import ./server_helpers { Owls, member_id, move, night_owls, start_meadow, start_print }
import ./turns { Move }

test "a new print is bare paper beside its target, and its block is whole"
    with scenarios, test_tabs {
  play(() => {
    owls = night_owls()
    tab = owls.cy.open_tab("/prints/{start_meadow(owls)}")
    expect drawn(tab, ".target") == "PPPP YYYY GGGG GGGG"
    expect drawn(tab, ".print") == "PPPP PPPP PPPP PPPP"
    expect scores(tab) == ["25%", "4 of 16", "0", "16"]
    expect tab.count(css(".block rect")) == 16
  })
}

test "only the host starts a print, and a member goes first" with scenarios {
  play(() => {
    Owls { id, ann, bo, .. } = night_owls()
    expect bo.send(Server.prints.start(id, meadow(), "Mine", member_id(bo, id, "bo"))) fails e
      and e.message == "Only the club's host can do that."
    expect ann.send(Server.prints.start(id, meadow(), "Meadow", "nobody")) fails e
      and e.field == "first_player"
  })
}

test "a design that doesn't hold together is refused" with scenarios {
  play(() => {
    Owls { id, ann, .. } = night_owls()
    blank = Design { ..meadow(), target: List.filled(16, color.paper) }
    expect ann.send(Server.prints.start(id, blank, "Snow", member_id(ann, id, "bo"))) fails e
      and e.message == "The target is blank, so there's nothing to print."

    call = Server.prints.start(id, meadow(), "Meadow", member_id(ann, id, "bo"))
    for (part, bad) in [
      (`"side":4`, `"side":5`),
      (`"sky"`, `"lemon"`),
      (`"sky",`, ""),
      ("16446955", "-1"),
    ] {
      expect call.body.contains(part)
      expect ann.post(call.path, call.body.replace(part, bad)).status() == 400
    }
  })
}

test "a design just past a limit is refused" with scenarios {
  play(() => {
    Owls { id, ann, .. } = night_owls()
    call = Server.prints.start(id, largest(), "Stripes", member_id(ann, id, "bo"))
    expect call.body.contains(`"umber"`)
    expect ann.post(call.path, call.body.replace(`"umber"`, `"umber","teal"`)).status() == 400

    (_, some(from_target)) = call.body.cut_text(`"target":[`) else panic("it has a target")
    (target, _) = from_target.cut(']')
    for side in [3, 4, 16, 17] {
      resized = call.body
        .replace(`"side":16`, "\"side\":{side}")
        .replace(target, List.filled(side * side, "0").join(","))
      expect ann.post(call.path, resized).status() == if side is 4 | 16 { 200 } else { 400 }
    }
  })
}

// Six stripes, each of which has one more ink than the last. The sixth is all the rest.
fn largest() -> Design {
  order: List<Ink> = [:rose, :sky, :marigold, :violet, :umber]
  shades = inks.ramp(order)
  Design { side: 16, target: List.filled_by(256, cell => shades[min(cell / 16, 5)]), inks: order }
}

test "the largest design can be printed exactly" with scenarios {
  play(() => {
    owls = night_owls()
    Owls { id: club_id, ann, bo, cy } = owls
    id = start_print(owls, largest(), "Stripes", "ann")
    for layer, ink in largest().inks {
      row = List.filled_by(16, column => 16 * layer + column)
      [copy ann, copy bo, copy cy][layer % 3].send(Server.turns.play(id, move(layer + 1, ink, row)))
    }

    expect cy.send(Server.gallery.finished(club_id, none)).prints
        .map(it => (it.likeness, it.picture))
      == [(100, largest().target)]
  })
}

// Fifty lets each member of a large club have a print of their own.
test "a host can't bury a member in prints, and a full press still works"
    with scenarios, test_tabs {
  play(() => {
    owls = night_owls()
    starting =
      Server.prints.start(owls.id, largest(), "Stripes", member_id(owls.ann, owls.id, "bo"))
    ids = List.filled_by(50, _ => owls.ann.send(starting))
    full = "The press is full, with 50 prints. Finish or discard one first."
    expect owls.ann.send(starting) fails e and e.message == full

    // A finished print makes room, and can't be played again once that's taken.
    owls.bo.send(Server.turns.play(ids[0], move(1, :rose, [])))
    owls.ann.send(Server.turns.end_early(ids[0], 2))
    _ = owls.ann.send(starting)
    expect owls.ann.send(Server.prints.start_again(ids[0])) fails e and e.message == full

    tab = owls.bo.open_tab("/clubs/{owls.id}")
    expect tab.count(css("#on-press li")) == 50
    tab.click("Leave the club")
    tab.click("Leave it")
    expect owls.cy.send(Server.gallery.on_press(owls.id)).count(it => it.is_my_turn) == 50
  })
}

test "a stranger or an admin can't tell a club's print from one that doesn't exist" with scenarios {
  play(() => {
    id = start_meadow(night_owls())
    for outsider in [joined("di"), signed_in("admin")] {
      for asked in [copy id, "none"] {
        expect outsider.send(Server.prints.one(asked)) fails e
          and e.message == "That print has been discarded, or you aren't in its club."
      }
    }
  })
}

test "the host colors a target, chooses inks and starts the print" with scenarios, test_tabs {
  play(() => {
    Owls { id, ann, cy, .. } = night_owls()
    tab = ann.open_tab("/clubs/{id}")
    tab.click("New print")
    expect tab.is_disabled("Start the print")
    tab.type("Size", "8 × 8")
    tab.click(css(".shelf button", text: "Ultramarine"))
    expect tab.is_disabled(css(".shelf button", text: "Sky"))

    tab.click("Patch")
    tab.click("Row 1, column 1")
    tab.click("Cell")
    tab.click("2 layers")
    tab.click("Row 1, column 2")
    tab.click("Row 1, column 3")
    tab.click("Undo")
    tab.reload()
    expect tab.is_visible("These inks can print your picture exactly.")
    tab.type("Any color", "#000000")
    tab.click("Row 8, column 8")
    expect tab.is_visible(
      "These inks can't match every cell. The best that the club can do is 98%."
    )

    tab.type("Title", "Dots")
    tab.type("Who goes first", "cy")
    tab.click("Start the print")
    started = cy.send(Server.prints.one(tab.address().strip_prefix("/prints/") else ""))
    var target: List<Rgb> = List.filled(64, 0xfbe668)
    (target[1], target[63]) = (0x9dca82, 0x000000)
    expect started.design == Design { side: 8, target, inks: [:lemon, :sky] }
    expect started.title == "Dots" and started.turn?.is_mine == true

    tab.visit("/clubs/{id}/new")
    expect tab.is_disabled("Start the print")
  })
}

test "an example replaces the host's picture and inks, until it's undone"
    with scenarios, test_tabs {
  play(() => {
    Owls { id, ann, bo, .. } = night_owls()
    tab = ann.open_tab("/clubs/{id}/new")
    choose_example(tab, "Sailboat")
    expect tab.count(css(".cell")) == 64 and inks_of(tab) == ["Sky", "Teal", "Violet"]
    tab.click("Undo")
    expect tab.count(css(".cell")) == 144
    expect bo.open_tab("/clubs/{id}/new", browser: "bo")
      .is_visible("Only the club's host can start a print.")
  })
}

test "a tab that was left open doesn't wipe the picture from another" with scenarios, test_tabs {
  play(() => {
    Owls { id, ann, .. } = night_owls()
    (forgotten, tab) = (ann.open_tab("/clubs/{id}/new"), ann.open_tab("/clubs/{id}/new"))
    choose_example(tab, "Sailboat")
    tab.close()
    forgotten.click("Row 1, column 1")
    forgotten.reload()
    expect inks_of(forgotten) == ["Sky", "Teal", "Violet"]
  })
}

test "the host's picture outlasts a sign-out, and isn't shown to the next host there"
    with scenarios, test_tabs {
  play(() => {
    Owls { id, ann, bo, .. } = night_owls()
    tab = ann.open_tab("/clubs/{id}/new")
    choose_example(tab, "Sailboat")
    ann.send(Server.relay.make_host(id, member_id(ann, id, "bo")))
    design_as(tab, "bo", id)
    expect tab.count(css(".cell")) == 144
    bo.send(Server.relay.make_host(id, member_id(bo, id, "ann")))
    design_as(tab, "ann", id)
    expect inks_of(tab) == ["Sky", "Teal", "Violet"]
  })
}

test "a picture that an earlier release kept is still there" with scenarios, test_tabs {
  play(() => {
    Owls { id, ann, .. } = night_owls()
    (tab, key) = (ann.open_tab("/clubs/{id}/new"), "sketch {id}")
    choose_example(tab, "Sailboat")
    tab.store(:local, key, tab.stored(:unsent, key))
    tab.store(:unsent, key, none)
    tab.reload()
    expect inks_of(tab) == ["Sky", "Teal", "Violet"]
  })
}

fn design_as(tab: BrowserTab, name: Str, club_id: Str) {
  tab.click("Sign out")
  sign_in_by_form(tab, name, "a-password")
  tab.visit("/clubs/{club_id}/new")
}

type WhichTab = left | right
type Sitting = paint | undo | reload | reopen | sign_in_again
type Sittings = List<(WhichTab, Sitting)> where it.size <= 6

// Each stroke paints the next cell. A tab can undo its own strokes, until the other changes the
// picture.
test "the host has one picture, whichever tab they work in" (sittings: Sittings)
    with scenarios, test_tabs {
  set_time_limit(3m)
  play(() => {
    Owls { id, ann, .. } = night_owls()
    path = "/clubs/{id}/new"
    var tabs = [ann.open_tab(path), ann.open_tab(path)], undoable = [0, 0], painted = 0
    for (which, sitting) in sittings + [(:left, :paint)] {
      (this, other) = (Int(which), 1 - Int(which))
      match sitting {
        :paint => {
          tabs[this].click(css("#cell-{painted}"))
          (painted, undoable[this], undoable[other]) = (painted + 1, undoable[this] + 1, 0)
        }
        :undo => {
          expect tabs[this].is_disabled("Undo") == (undoable[this] == 0)
          if undoable[this] == 0 { continue }
          tabs[this].click("Undo")
          (painted, undoable[this]) = (painted - 1, undoable[this] - 1)
        }
        :reload => {
          tabs[this].reload()
          undoable[this] = 0
        }
        :reopen => {
          tabs[this].close()
          (tabs[this], undoable[this]) = (open_tab(path, browser: "ann"), 0)
        }
        :sign_in_again => {
          design_as(tabs[this], "ann", id)
          tabs[other].visit(path)
          undoable = [0, 0]
        }
      }
    }

    press_start(tabs[1], "Dots")
    started = signed_in("ann").send(Server.gallery.on_press(id))
    expect started.map(it => it.target)
      == [List.filled_by(144, cell => if cell < painted { 0xfbe668 } else { color.paper })]
  })
}

test "a finished print tells its story, peels back, and can be downloaded"
    with scenarios, test_tabs {
  play(() => {
    owls = night_owls()
    id = start_meadow(owls)
    owls.bo.send(Server.turns.play(id, Move { ..move(1, :lemon, [0, 1, 2, 15]), note: "Oops" }))
    owls.cy.send(Server.turns.play(id, move(2, :sky, [3, 4, 5, 6, 7, 8])))

    tab = owls.ann.open_tab("/prints/{id}")
    expect drawn(tab, ".print") == "PPPY YYYY YGGG GGGP" and tab.count(css(".print .stuck")) == 3
    expect tab.is_visible("A good likeness")
      and tab.is_visible("Finished at 81%, of a possible 100%")
    expect tab.texts(css(".layers h3")) == ["1. Lemon", "2. Sky"]
    expect tab.texts(css(".layers .work"))
      == ["bo carved 4 cells, 1 stuck", "cy carved 6 cells, 2 stuck"]
    expect tab.texts(css(".layers .gain")) == ["25% → 46%", "46% → 81%"]
    expect tab.texts(css(".layers q")) == ["Oops"]
    expect drawn(tab, ".layers li:first-child") == "PPPY YYYY YYYY YYYP"

    tab.type("Layers shown", "1")
    expect drawn(tab, ".print") == "PPPY YYYY YYYY YYYP"
      and scores(tab) == ["46%", "7 of 16", "1", "12"]
    tab.click("Cross the stuck cells")
    expect tab.count(css(".print .stuck")) == 0

    tab.click("Download")
    file = copy tab.downloads()[0]
    expect file.name == "Meadow.svg" and file.text().split_text("#9dca82").size == 7
  })
}

test "the host plays a finished print again, on a new block" with scenarios, test_tabs {
  play(() => {
    owls = night_owls()
    id = start_meadow(owls)
    owls.bo.send(Server.turns.play(id, move(1, :sky, [15])))
    expect owls.ann.send(Server.prints.start_again(id)) fails e
      and e.message.contains("isn't finished")

    tab = owls.ann.open_tab("/prints/{id}")
    tab.click("Finish")
    tab.click("Finish it")
    expect owls.bo.send(Server.prints.start_again(id)) fails e and e.kind is :forbidden
    tab.click("Play again")
    expect tab.is_visible("cy's turn") and tab.count(css(".block rect")) == 16
    expect drawn(tab, ".target") == "PPPP YYYY GGGG GGGG"
    expect owls.ann.send(Server.prints.one(id)).layers.size == 1
  })
}

test "the host's paints follow the order of their inks" with scenarios, test_tabs {
  play(() => {
    Owls { id, ann, .. } = night_owls()
    tab = ann.open_tab("/clubs/{id}/new")
    tab.click("Row 1, column 1")
    tab.press_in(css(".ink-order li:first-child > button"), "space")
    tab.press("right")
    tab.press("space")
    expect inks_of(tab) == ["Sky", "Lemon", "Ultramarine"]
    press_start(tab, "Dot")
    expect drawn(tab, ".target") == "BPPP PPPP PPPP PPPP"
  })
}
