// The designer: coloring a target, choosing its inks, and keeping it until its print has started.
import test_server
import test_tabs { BrowserTab, css, open_tab }
import server/scenarios { becomes_true, wait }
import ../share/color { Rgb }
import ../share/design { Design }
import ./account { sign_in_by_form, signed_in }
import ./gallery
import ./main { play }
import ./page_helpers { choose_example, drawn, inks_of, press_start, tick }
import ./prints
import ./relay
import ./server_helpers { Owls, member_id, night_owls }

with scenarios, test_tabs

// ## Making a picture

test "the host colors a target, chooses inks and starts the print" {
  play(() => {
    Owls { id, ann, cy, .. } = night_owls()
    tab = ann.open_tab("/clubs/{id}")
    tab.click("New print")
    expect tab.is_disabled("Start the print")
    tab.type("Size", "8 × 8")
    tab.click(css(".shelf button", text: "Ultramarine"))
    expect tab.is_disabled(css(".shelf button", text: "Sky"))

    tab.click("Patch")
    tab.click("Row 1, column 1")
    tab.click("Cell")
    tab.click("2 layers")
    tab.click("Row 1, column 2")
    tab.click("Row 1, column 3")
    tab.click("Undo")
    tab.reload()
    expect tab.is_visible("These inks can print your picture exactly.")
    tab.type("Any color", "#000000")
    tab.click("Row 8, column 8")
    expect tab.is_visible(
      "These inks can't match every cell. The best that the club can do is 98%."
    )

    tab.type("Title", "Dots")
    tab.type("Who goes first", "cy")
    tab.click("Start the print")
    started = cy.send(Server.prints.one(tab.address().strip_prefix("/prints/") else ""))
    var target: List<Rgb> = List.filled(64, 0xfbe668)
    (target[1], target[63]) = (0x9dca82, 0x000000)
    expect started.design == Design { side: 8, target, inks: [:lemon, :sky] }
    expect started.title == "Dots" and started.turn?.is_mine == true

    tab.visit("/clubs/{id}/new")
    expect tab.is_disabled("Start the print")
  })
}

test "an example replaces the host's picture and inks, until it's undone" {
  play(() => {
    Owls { id, ann, bo, .. } = night_owls()
    tab = ann.open_tab("/clubs/{id}/new")
    choose_example(tab, "Sailboat")
    expect tab.count(css(".cell")) == 64 and inks_of(tab) == ["Sky", "Teal", "Violet"]
    tab.click("Undo")
    expect tab.count(css(".cell")) == 144
    expect bo.open_tab("/clubs/{id}/new", browser: "bo")
      .is_visible("Only the club's host can start a print.")
  })
}

test "the host's paints follow the order of their inks" {
  play(() => {
    Owls { id, ann, .. } = night_owls()
    tab = ann.open_tab("/clubs/{id}/new")
    tab.click("Row 1, column 1")
    tab.press_in(css(".ink-order li:first-child > button"), "space")
    tab.press("right")
    tab.press("space")
    expect inks_of(tab) == ["Sky", "Lemon", "Ultramarine"]
    press_start(tab, "Dot")
    expect drawn(tab, ".target") == "BPPP PPPP PPPP PPPP"
  })
}

// test/paints.mjs tries the picker.
test "a cell gets the paint that's marked as chosen, though the inks have changed since" {
  play(() => {
    Owls { id, ann, .. } = night_owls()
    tab = ann.open_tab("/clubs/{id}/new")
    choose_example(tab, "Sunset")
    tab.click(each("Paper", "1 layer", "3 layers", "4 layers"))
    choose_example(tab, "Sailboat")
    tick(tab, [(1, 1)])
    tab.click(css(".paints [aria-pressed=true]"))
    tick(tab, [(1, 2)])

    // Two paints that looked alike would come apart with another ink.
    touch(tab, :toggle_rose)
    press_start(tab, "Boat")
    [started] = ann.send(Server.gallery.on_press(id)) else panic("one print has started")
    expect started.target[0] == started.target[1]
  })
}

// ## Keeping it on the device

test "a tab that was left open doesn't wipe the picture from another" {
  play(() => {
    Owls { id, ann, .. } = night_owls()
    (forgotten, tab) = (ann.open_tab("/clubs/{id}/new"), ann.open_tab("/clubs/{id}/new"))
    choose_example(tab, "Sailboat")
    tab.close()
    forgotten.click("Row 1, column 1")
    forgotten.reload()
    expect inks_of(forgotten) == ["Sky", "Teal", "Violet"]
  })
}

test "the host's picture outlasts a sign-out, and isn't shown to the next host there" {
  play(() => {
    Owls { id, ann, bo, .. } = night_owls()
    tab = ann.open_tab("/clubs/{id}/new")
    choose_example(tab, "Sailboat")
    ann.send(Server.relay.make_host(id, member_id(ann, id, "bo")))
    design_as(tab, "bo", id)
    expect tab.count(css(".cell")) == 144
    bo.send(Server.relay.make_host(id, member_id(bo, id, "ann")))
    design_as(tab, "ann", id)
    expect inks_of(tab) == ["Sky", "Teal", "Violet"]
  })
}

test "a picture that an earlier release kept is still there" {
  play(() => {
    Owls { id, ann, .. } = night_owls()
    (tab, key) = (ann.open_tab("/clubs/{id}/new"), "sketch {id}")
    choose_example(tab, "Sailboat")
    tab.store(:local, key, tab.stored(:unsent, key))
    tab.store(:unsent, key, none)
    tab.reload()
    expect inks_of(tab) == ["Sky", "Teal", "Violet"]
  })
}

fn design_as(tab: BrowserTab, name: Str, club_id: Str) {
  tab.click("Sign out")
  sign_in_by_form(tab, name, "a-password")
  tab.visit("/clubs/{club_id}/new")
}

type WhichTab = left | right
type Sitting = paint | undo | reload | reopen | sign_in_again
type Sittings = List<(WhichTab, Sitting)> where it.size <= 6

// Each stroke paints the next cell. A tab can undo its own strokes, until the other changes the
// picture.
test "the host has one picture, whichever tab they work in" (sittings: Sittings) {
  set_time_limit(3m)
  play(() => {
    Owls { id, ann, .. } = night_owls()
    path = "/clubs/{id}/new"
    var tabs = [ann.open_tab(path), ann.open_tab(path)], undoable = [0, 0], painted = 0
    for (which, sitting) in sittings + [(:left, :paint)] {
      (this, other) = (Int(which), 1 - Int(which))
      match sitting {
        :paint => {
          tabs[this].click(css("#cell-{painted}"))
          (painted, undoable[this], undoable[other]) = (painted + 1, undoable[this] + 1, 0)
        }
        :undo => {
          expect tabs[this].is_disabled("Undo") == (undoable[this] == 0)
          if undoable[this] == 0 { continue }
          tabs[this].click("Undo")
          (painted, undoable[this]) = (painted - 1, undoable[this] - 1)
        }
        :reload => {
          tabs[this].reload()
          undoable[this] = 0
        }
        :reopen => {
          tabs[this].close()
          (tabs[this], undoable[this]) = (open_tab(path, browser: "ann"), 0)
        }
        :sign_in_again => {
          design_as(tabs[this], "ann", id)
          tabs[other].visit(path)
          undoable = [0, 0]
        }
      }
    }

    press_start(tabs[1], "Dots")
    started = signed_in("ann").send(Server.gallery.on_press(id))
    expect started.map(it => it.target)
      == [List.filled_by(144, cell => if cell < painted { 0xfbe668 } else { color.paper })]
  })
}

// ## While its print is starting

fn comes_to_a_print(tab: BrowserTab) -> Bool {
  becomes_true(30s, () => tab.address().starts_with("/prints/"))
}

test "what the host draws while a print is starting stays in the designer" {
  play(() => {
    Owls { id, ann, .. } = night_owls()
    tab = ann.open_tab("/clubs/{id}/new")
    choose_example(tab, "Sailboat")
    tab.set_network(:offline)
    press_start(tab, "Boat")
    choose_example(tab, "Toadstool")
    tab.click("Paper")
    tick(tab, [(1, 1), (1, 2), (1, 3), (1, 4)])
    tab.set_network(:ok)
    expect comes_to_a_print(tab)
    [boat] = ann.send(Server.gallery.on_press(id)) else panic("one print has started")
    expect boat.title == "Boat" and boat.target.size == 64 and boat.target[4] == 0x395ea0

    tab.back()
    expect inks_of(tab) == ["Lemon", "Vermilion", "Teal"]
    tab.reload()
    expect inks_of(tab) == ["Lemon", "Vermilion", "Teal"]
    press_start(tab, "Toadstool")
    second = ann.send(Server.prints.one(tab.address().strip_prefix("/prints/") else "")).design
    expect second.target[..5] == [0xfaf5eb, 0xfaf5eb, 0xfaf5eb, 0xfaf5eb, 0xfbe668]

    tab.visit("/clubs/{id}/new")
    expect tab.is_visible("The paper is still blank, so there's nothing to print yet.")
    expect inks_of(tab) == ["Lemon", "Sky", "Ultramarine"]
  })
}

type Touch = paint | choose_toadstool | choose_sailboat | toggle_rose | resize | clear | undo

// The left tab is the one that's starting the print. A tab that's frozen doesn't hear what another
// has stored.
type Meanwhile = touch(WhichTab, Touch) | leave_and_return | store_unheard
type Meanwhiles = List<Meanwhile> where it.size <= 5

fn touch(tab: BrowserTab, what: Touch) {
  match what {
    :paint => tick(tab, [(8, 1)])
    :choose_toadstool => choose_example(tab, "Toadstool")
    :choose_sailboat => choose_example(tab, "Sailboat")
    :toggle_rose => tab.click(css(".shelf button", text: "Rose"))
    :resize => tab.type("Size", "16 × 16")
    :clear => tab.click("Clear")
    :undo => if tab.is_enabled("Undo") { tab.click("Undo") }
  }
}

test "starting a print blanks the picture that was started, and no other" (
  meanwhiles: Meanwhiles,
  is_offline: Bool,
) {
  set_time_limit(3m)
  play(() => {
    Owls { id, ann, .. } = night_owls()
    (path, key) = ("/clubs/{id}/new", "sketch {id}")
    tabs = [ann.open_tab("/clubs/{id}"), ann.open_tab(path)]
    tab = tabs[0]
    tab.click("New print")
    choose_example(tab, "Sunset")
    sunset = tab.stored(:unsent, key)
    tab.click("Undo")
    blank = tab.stored(:unsent, key)
    choose_example(tab, "Sailboat")
    sailboat = tab.stored(:unsent, key)

    tab.set_network(if is_offline { :offline } else { :lost_reply(test_server.every_time) })
    press_start(tab, "Boat")
    for meanwhile in meanwhiles {
      match meanwhile {
        :touch(which, what) => touch(tabs[Int(which)], what)
        :leave_and_return => {
          tab.back()
          tab.forward()
        }
        :store_unheard => tab.store(:unsent, key, sunset, is_heard: false)
      }
    }

    latest = tab.stored(:unsent, key)
    tab.set_network(:ok)
    wait(30s)
    expect tab.stored(:unsent, key) == if latest == sailboat { blank } else { latest }
    [started] = ann.send(Server.gallery.on_press(id)) else panic("one print has started")
    design = ann.send(Server.prints.one(started.id)).design
    expect design.inks == [:violet, :sky, :teal] and design.side == 8
    expect (design.target[4], design.target[56]) == (0x395ea0, 0x319ea6)
  })
}

test "a host whose device is full stays with later work that it couldn't store" {
  play(() => {
    Owls { id, ann, .. } = night_owls()
    tab = ann.open_tab("/clubs/{id}/new")
    choose_example(tab, "Sailboat")
    tab.set_storage_full(true)
    tab.set_network(:offline)
    press_start(tab, "Boat")
    draws_on = each(true, false)
    if draws_on { choose_example(tab, "Toadstool") }
    tab.set_network(:ok)
    expect comes_to_a_print(tab) != draws_on
    expect ann.send(Server.gallery.on_press(id)).map(it => it.target.size) == [64]
    if draws_on { expect inks_of(tab) == ["Lemon", "Vermilion", "Teal"] }
  })
}
