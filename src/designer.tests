// The host's picture while a print is starting.
import test_tabs { BrowserTab, css }
import server/scenarios { becomes_true, wait }
import ./clubs { Owls, night_owls }
import ./gallery
import ./main { play }
import ./turns { tick }
import ./prints

with scenarios, test_tabs

fn choose(tab: BrowserTab, example: Str) { tab.click(css("button[aria-label='{example}']")) }

fn inks_of(tab: BrowserTab) -> List<Text> { tab.texts(css(".ink-order li")) }

fn press_start(tab: BrowserTab, title: Str) {
  tab.type("Title", title)
  tab.click("Start the print")
}

fn comes_to_a_print(tab: BrowserTab) -> Bool {
  becomes_true(30s, () => tab.address().starts_with("/prints/"))
}

test "what the host draws while a print is starting stays in the designer" {
  play(() => {
    Owls { id, ann, .. } = night_owls()
    tab = ann.open_tab("/clubs/{id}/new")
    choose(tab, "Sailboat")
    tab.set_network(:offline)
    press_start(tab, "Boat")
    choose(tab, "Toadstool")
    tab.click("Paper")
    tick(tab, [(1, 1), (1, 2), (1, 3), (1, 4)])
    tab.set_network(:ok)
    expect comes_to_a_print(tab)
    [boat] = ann.send(Server.gallery.on_press(id)) else panic("one print has started")
    expect boat.title == "Boat" and boat.target.size == 64 and boat.target[4] == 0x395ea0

    tab.back()
    expect inks_of(tab) == ["Lemon", "Vermilion", "Teal"]
    tab.reload()
    expect inks_of(tab) == ["Lemon", "Vermilion", "Teal"]
    press_start(tab, "Toadstool")
    second = ann.send(Server.prints.one(tab.address().strip_prefix("/prints/") else "")).design
    expect second.target[..5] == [0xfaf5eb, 0xfaf5eb, 0xfaf5eb, 0xfaf5eb, 0xfbe668]

    tab.visit("/clubs/{id}/new")
    expect tab.is_visible("The paper is still blank, so there's nothing to print yet.")
    expect inks_of(tab) == ["Lemon", "Sky", "Ultramarine"]
  })
}
