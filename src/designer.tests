// The host's picture while a print is starting, and the paints that color it.
import test_server
import test_tabs { BrowserTab, css }
import server/scenarios { becomes_true, wait }
import ./gallery
import ./main { play }
import ./page_helpers { choose_example, inks_of, press_start, tick }
import ./prints
import ./server_helpers { Owls, night_owls }

with scenarios, test_tabs

fn comes_to_a_print(tab: BrowserTab) -> Bool {
  becomes_true(30s, () => tab.address().starts_with("/prints/"))
}

test "what the host draws while a print is starting stays in the designer" {
  play(() => {
    Owls { id, ann, .. } = night_owls()
    tab = ann.open_tab("/clubs/{id}/new")
    choose_example(tab, "Sailboat")
    tab.set_network(:offline)
    press_start(tab, "Boat")
    choose_example(tab, "Toadstool")
    tab.click("Paper")
    tick(tab, [(1, 1), (1, 2), (1, 3), (1, 4)])
    tab.set_network(:ok)
    expect comes_to_a_print(tab)
    [boat] = ann.send(Server.gallery.on_press(id)) else panic("one print has started")
    expect boat.title == "Boat" and boat.target.size == 64 and boat.target[4] == 0x395ea0

    tab.back()
    expect inks_of(tab) == ["Lemon", "Vermilion", "Teal"]
    tab.reload()
    expect inks_of(tab) == ["Lemon", "Vermilion", "Teal"]
    press_start(tab, "Toadstool")
    second = ann.send(Server.prints.one(tab.address().strip_prefix("/prints/") else "")).design
    expect second.target[..5] == [0xfaf5eb, 0xfaf5eb, 0xfaf5eb, 0xfaf5eb, 0xfbe668]

    tab.visit("/clubs/{id}/new")
    expect tab.is_visible("The paper is still blank, so there's nothing to print yet.")
    expect inks_of(tab) == ["Lemon", "Sky", "Ultramarine"]
  })
}

type WhichTab = starter | other
type Touch = paint | choose_toadstool | choose_sailboat | toggle_rose | resize | clear | undo

// A tab that's frozen doesn't hear what another has stored.
type Meanwhile = touch(WhichTab, Touch) | leave_and_return | store_unheard
type Meanwhiles = List<Meanwhile> where it.size <= 5

fn touch(tab: BrowserTab, what: Touch) {
  match what {
    :paint => tick(tab, [(8, 1)])
    :choose_toadstool => choose_example(tab, "Toadstool")
    :choose_sailboat => choose_example(tab, "Sailboat")
    :toggle_rose => tab.click(css(".shelf button", text: "Rose"))
    :resize => tab.type("Size", "16 × 16")
    :clear => tab.click("Clear")
    :undo => if tab.is_enabled("Undo") { tab.click("Undo") }
  }
}

test "starting a print blanks the picture that was started, and no other" (
  meanwhiles: Meanwhiles,
  is_offline: Bool,
) {
  set_time_limit(3m)
  play(() => {
    Owls { id, ann, .. } = night_owls()
    (path, key) = ("/clubs/{id}/new", "sketch {id}")
    tabs = [ann.open_tab("/clubs/{id}"), ann.open_tab(path)]
    tab = tabs[0]
    tab.click("New print")
    choose_example(tab, "Sunset")
    sunset = tab.stored(:unsent, key)
    tab.click("Undo")
    blank = tab.stored(:unsent, key)
    choose_example(tab, "Sailboat")
    sailboat = tab.stored(:unsent, key)

    tab.set_network(if is_offline { :offline } else { :lost_reply(test_server.every_time) })
    press_start(tab, "Boat")
    for meanwhile in meanwhiles {
      match meanwhile {
        :touch(which, what) => touch(tabs[Int(which)], what)
        :leave_and_return => {
          tab.back()
          tab.forward()
        }
        :store_unheard => tab.store(:unsent, key, sunset, is_heard: false)
      }
    }

    latest = tab.stored(:unsent, key)
    tab.set_network(:ok)
    wait(30s)
    expect tab.stored(:unsent, key) == if latest == sailboat { blank } else { latest }
    [started] = ann.send(Server.gallery.on_press(id)) else panic("one print has started")
    design = ann.send(Server.prints.one(started.id)).design
    expect design.inks == [:violet, :sky, :teal] and design.side == 8
    expect (design.target[4], design.target[56]) == (0x395ea0, 0x319ea6)
  })
}

test "a host whose device is full stays with later work that it couldn't store" {
  play(() => {
    Owls { id, ann, .. } = night_owls()
    tab = ann.open_tab("/clubs/{id}/new")
    choose_example(tab, "Sailboat")
    tab.set_storage_full(true)
    tab.set_network(:offline)
    press_start(tab, "Boat")
    draws_on = each(true, false)
    if draws_on { choose_example(tab, "Toadstool") }
    tab.set_network(:ok)
    expect comes_to_a_print(tab) != draws_on
    expect ann.send(Server.gallery.on_press(id)).map(it => it.target.size) == [64]
    if draws_on { expect inks_of(tab) == ["Lemon", "Vermilion", "Teal"] }
  })
}

// test/paints.mjs tries the picker.
test "a cell gets the paint that's marked as chosen, though the inks have changed since" {
  play(() => {
    Owls { id, ann, .. } = night_owls()
    tab = ann.open_tab("/clubs/{id}/new")
    choose_example(tab, "Sunset")
    tab.click(each("Paper", "1 layer", "3 layers", "4 layers"))
    choose_example(tab, "Sailboat")
    tick(tab, [(1, 1)])
    tab.click(css(".paints [aria-pressed=true]"))
    tick(tab, [(1, 2)])

    // Two paints that looked alike would come apart with another ink.
    touch(tab, :toggle_rose)
    press_start(tab, "Boat")
    [started] = ann.send(Server.gallery.on_press(id)) else panic("one print has started")
    expect started.target[0] == started.target[1]
  })
}
