// How the screens fit a phone. strokes.tests has what a finger does on the block.
import calls { Edit }
import test_tabs { BrowserTab, css }
import server/scenarios { wait }
import ../share/press { meadow }
import ../share/trial { good_trial, rash_trial, step_of }
import ./account
import ./clubs
import ./main { play }
import ./page_helpers { is_in_view, print_in, tick_owl }
import ./prints
import ./server_helpers { Owls, code_of, member_id, move, night_owls, pin, start_night_owl }
import ./turns { Move }

with scenarios, test_tabs

// Whether the block, the small preview and its likeness are all clear of the bars of a phone that's
// 390 by 800, and of each other.
fn sees_block_and_preview(tab: BrowserTab) -> Bool {
  [top, bottom] = [".shell > header", ".shell nav"].map(bar => tab.bounding_box(css(bar)))
    else panic("there are two bars")
  parts = [".cells", ".glance svg", ".glance .likeness"].map(part => tab.bounding_box(css(part)))
  parts.all(part => {
    part.width >= 64.0
      and 0.0 <= part.x <= 390.0 - part.width
      and top.y + top.height <= part.y <= bottom.y - part.height
      and parts.count(other => other.overlaps(part)) == 1
  })
}

test "on a phone, a player sees the whole block, the preview and its likeness at once" {
  set_time_limit(2m)
  play(() => {
    owls = night_owls()
    path = "/prints/{start_night_owl(owls)}"
    bo = owls.bo.open_tab(path)
    bo.resize(390, 800)
    expect sees_block_and_preview(bo)
    expect bo.texts(css(".glance p"))
      == ["Marigold · likeness 10% · 0 stuck", "18 cells will lose their right color."]

    // The block stays where it is as the warning goes.
    block = bo.bounding_box(css(".cells"))
    tick_owl(bo, :paper)
    expect bo.has_text(css(".glance"), "likeness 17%") and bo.bounding_box(css(".cells")) == block
    print_in(bo, "Marigold")

    cy = owls.cy.open_tab(path, browser: "cy")
    cy.resize(390, 800)
    expect sees_block_and_preview(cy)

    // The preview stays in view when the top of the block has scrolled away.
    cy.scroll_by(css(".glance h2"), 0.0, 400.0)
    expect cy.bounding_box(css(".cells")).y < 52.0 <= cy.bounding_box(css(".glance svg")).y
  })
}

test "on a phone, a trial's block, preview and likeness are in view at once" {
  set_time_limit(2m)
  play(() => {
    owls = night_owls()
    tab = owls.cy.open_tab("/prints/{start_night_owl(owls)}")
    tab.resize(390, 800)
    tab.click("Your trial")
    tab.click("Add a step")
    tick_owl(tab, :paper)
    expect sees_block_and_preview(tab) and tab.has_text(css(".glance"), "likeness 17%")

    // The button is far below the block, so the page goes back up.
    tab.click("Add a step")
    wait(2s)
    expect sees_block_and_preview(tab) and tab.has_text(css(".glance"), "step 2")
  })
}

test "on a phone, the summary of pins is in view with the block, the preview and its likeness" {
  set_time_limit(2m)
  play(() => {
    owls = night_owls()
    id = start_night_owl(owls)
    pin(owls.ann, id, rash_trial())
    pin(owls.cy, id, good_trial())
    bo = owls.bo.open_tab("/prints/{id}")
    bo.resize(390, 800)
    expect bo.texts(css(".pin-summary")) == ["2 pins · best 100%"]
    expect is_in_view(bo, ".pin-summary") and sees_block_and_preview(bo)
    summary = bo.bounding_box(css(".pin-summary"))
    expect not bo.bounding_boxes(css("[role=tab], .glance")).any(it => it.overlaps(summary))
    bo.click("2 pins · best 100%")
    wait(2s)
    expect is_in_view(bo, ".pins")
  })
}

test "a long name doesn't run off a phone's screen" {
  play(() => {
    Owls { id, ann, .. } = night_owls()
    _ = ann.send(
      Server.clubs.rename(id, Edit.of("Night Owls", "Holzschnittfreundeskreisvereinigung"))
    )
    tab = ann.open_tab("/clubs/{id}")
    tab.resize(360, 800)
    expect not tab.overflows_horizontally(css("html"))
  })
}

test "every screen and question fits a phone, with the longest words that are accepted" {
  set_time_limit(2m)
  play(() => {
    Owls { id, ann, bo, .. } = night_owls()
    (word, name, ann_id) = ("W".repeat(60), "W".repeat(100), member_id(ann, id, "ann"))
    _ = ann.send(Server.clubs.rename(id, Edit.of("Night Owls", word)))
    _ = ann.send(Server.account.rename(Edit.of("ann", "M".repeat(100))))
    _ = bo.send(Server.account.rename(Edit.of("bo", name)))
    prints = List.filled_by(3, _ => ann.send(Server.prints.start(id, meadow(), word, ann_id)))
    for printed in prints[1..] {
      ann.send(Server.turns.play(printed, Move { ..move(1, :lemon, []), note: "W".repeat(200) }))
    }

    ann.send(Server.turns.end_early(prints[2], 2))
    pin(bo, prints[0], [step_of(:lemon, []), step_of(:sky, [])], "W".repeat(200))
    (path, presses): (Text, List<Text>) = each(
      ("/", []),
      ("/account", []),
      ("/join/{id}/{code_of(ann, id)}", []),
      ("/clubs/{id}/new", []),
      ("/clubs/{id}", ["More for {name}", "Remove from the club"]),
      ("/prints/{prints[0]}", ["Pass"]),
      ("/prints/{prints[0]}", ["Step through {name}'s pin"]),
      ("/prints/{prints[0]}", ["Copy into your trial: {name}'s pin", "Take down {name}'s pin"]),
      ("/prints/{prints[1]}", ["Skip"]),
      ("/prints/{prints[2]}", []),
    )
    tab = ann.open_tab(path)
    tab.resize(360, 800)
    expect not tab.overflows_horizontally(css("html"))
    for press in presses { tab.click(press) }
    expect not tab.overflows_horizontally(css("html"))
    if not presses.is_empty() { expect question_fits(tab) }
  })
}

// What sticks out of a dialog's left side can't be scrolled to, so this measures each part.
fn question_fits(tab: BrowserTab) -> Bool {
  parts = tab.bounding_boxes(css("dialog[open] *"))
  not tab.overflows_horizontally(css("dialog[open]"))
    and parts.all(part => part.x >= 0.0 and part.x + part.width <= 360.0)
}
