// Trials, which never leave the page until they're pinned up.
import test_tabs { css, open_tab }
import server/scenarios { stored_rows }
import ./main { play }
import ./page_helpers {
  add_step, build_good_trial, build_rash_trial, drawn, results, scores, tick, ticked, warning,
}
import ./server_helpers { night_owls, start_meadow, start_night_owl }

with scenarios, test_tabs

test "a member builds a trial that nobody else sees, and it's apart from a player's ticks" {
  set_time_limit(2m)
  play(() => {
    owls = night_owls()
    path = "/prints/{start_night_owl(owls)}"
    saved = stored_rows("prints")
    cy = owls.cy.open_tab(path, browser: "cy")
    build_good_trial(cy)
    for _ in 0..2 {
      expect results(cy) == ["17% · 0 stuck", "56% · 0 stuck", "100% · 0 stuck"]
      expect cy.is_disabled("Add a step") and not cy.is_visible("Use its first step")
      cy.reload()
    }

    cy.click("Take back the last step")
    expect results(cy) == ["17% · 0 stuck", "56% · 0 stuck"] and scores(cy)[0] == "56%"
    expect stored_rows("prints") == saved

    ann = owls.ann.open_tab(path, browser: "ann")
    expect ann.is_visible("bo's turn") and ann.count(css(".block rect")) == 256
    ann.click("Your trial")
    expect results(ann).is_empty()

    bo = owls.bo.open_tab(path, browser: "bo")
    tick(bo, [(1, 1)])
    build_rash_trial(bo)
    expect results(bo) == ["30% · 0 stuck"] and ticked(bo) == 18
    bo.click("The press")
    expect ticked(bo) == 1
      and bo.is_checked("Row 1, column 1")
      and bo.is_visible("Print in Marigold")
  })
}

test "each step of a trial has its picture, its stuck cells and its warning" {
  play(() => {
    owls = night_owls()
    tab = owls.cy.open_tab("/prints/{start_meadow(owls)}")
    tab.click("Your trial")
    tab.click("Add a step")
    tick(tab, [(1, 1), (1, 2), (1, 3), (4, 4)])
    expect warning(tab) == "1 cell will lose its right color."
    tab.click("Add a step")
    expect tab.texts(css(".ink-choices button")) == ["Sky"] and tab.is_disabled("Undo")

    // The first of these went in the step before.
    tick(tab, [(1, 1), (2, 1), (2, 2)])
    expect drawn(tab, ".trial-steps li:first-child .sheet") == "PPPY YYYY YYYY YYYP"
    expect drawn(tab, ".trial-steps li:last-child .sheet") == "PPPG YYGG GGGG GGGP"
    expect tab.texts(css(".trial-steps .work")) == ["Carves 4 cells", "Carves 2 cells"]
    expect tab.count(css(".trial-steps .stuck")) == 2
    expect tab.texts(css(".trial-steps .danger"))
      == ["1 cell will lose its right color.", "2 cells will lose their right color."]

    tab.click("Start afresh")
    expect results(tab).is_empty()
  })
}

test "no step follows one that carves the whole block" {
  play(() => {
    owls = night_owls()
    tab = owls.cy.open_tab("/prints/{start_meadow(owls)}")
    tab.click("Your trial")
    tab.click("Add a step")
    tab.click("Patch")
    tick(tab, [(1, 1), (2, 1), (3, 1)])
    expect tab.is_disabled("Add a step")
    tick(tab, [(2, 1)])
    expect tab.is_enabled("Add a step")
    tab.click("Take back the last step")
    expect results(tab).is_empty()
  })
}

test "the player uses their trial's first step in place of their ticks, and keeps their note" {
  set_time_limit(2m)
  play(() => {
    owls = night_owls()
    id = start_night_owl(owls)
    bo = owls.bo.open_tab("/prints/{id}")
    tick(bo, [(1, 1)])
    bo.type("Note", "Thanks")
    build_rash_trial(bo)
    add_step(bo, :brown, :marigold)
    expect not bo.screen().contains("Thanks")
    bo.click("Use its first step")
    for _ in 0..2 {
      expect ticked(bo) == 18 and not bo.is_checked("Row 1, column 1")
      expect bo.value("Note") == "Thanks" and bo.is_visible("Print in Umber")
      bo.reload()
    }

    bo.click("Your trial")
    expect results(bo).size == 2
  })
}

test "an empty trial's sentence is centered over its button" {
  set_time_limit(2m)
  play(() => {
    owls = night_owls()
    tab = owls.cy.open_tab("/prints/{start_meadow(owls)}")
    tab.resize(1280, 800)
    tab.click("Your trial")
    for part in [".empty p", ".empty button"] {
      box = tab.bounding_box(css(part))
      expect (box.x + box.width / 2.0 - 640.0).abs() < 1.0
    }
  })
}

test "how to play explains trials, to a visitor too" {
  play(() => {
    expect open_tab("/").texts(css(".how-to-play h3"))[3..]
      == ["Try it first", "Pin it up", "Follow a pin"]
  })
}
