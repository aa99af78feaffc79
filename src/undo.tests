// Undo and Redo, in a turn and in a trial.
import test_tabs { BrowserTab, css }
import server/scenarios
import ../share/trial { good_trial, rash_trial }
import ./clubs { night_owls }
import ./main { play }
import ./pins { pin }
import ./prints { start_night_owl }
import ./trials { build_good_trial, results }
import ./turns { tick, ticked }

with scenarios, test_tabs

// How many cells are ticked, and in which ink.
fn on_bench(tab: BrowserTab) -> Text {
  "{ticked(tab)} in {tab.texts(css(".ink-choices [aria-pressed=true]")).join("")}"
}

fn make_89_ticks(tab: BrowserTab) {
  tab.click("Umber")
  tick(tab, [(16, 1)])
  tab.click("Patch")
  tick(tab, [(10, 8)])
  expect on_bench(tab) == "89 in Umber"
}

test "Undo brings back the ticks and the ink that a pin's first step replaced" {
  set_time_limit(2m)
  play(() => {
    owls = night_owls()
    id = start_night_owl(owls)
    pin(owls.cy, id, good_trial())
    bo = owls.bo.open_tab("/prints/{id}")
    make_89_ticks(bo)
    bo.type("Note", "Mine")
    if each(false, true) { bo.click("Your trial") }
    for (button, shown) in [
      ("Use the first step of cy's pin", "18 in Marigold"),
      ("Undo", "89 in Umber"),
      ("Undo", "1 in Umber"),
      ("Redo", "89 in Umber"),
      ("Redo", "18 in Marigold"),
    ] {
      bo.click(button)
      expect on_bench(bo) == shown and bo.value("Note") == "Mine"
    }
  })
}

test "Undo brings back what a trial's first step replaced, and leaves the trial alone" {
  set_time_limit(2m)
  play(() => {
    owls = night_owls()
    bo = owls.bo.open_tab("/prints/{start_night_owl(owls)}")
    make_89_ticks(bo)
    build_good_trial(bo)
    bo.click("Use its first step")
    expect on_bench(bo) == "18 in Marigold"
    bo.click("Undo")
    expect on_bench(bo) == "89 in Umber"
    bo.click("Your trial")
    expect results(bo) == ["17% · 0 stuck", "56% · 0 stuck", "100% · 0 stuck"]
  })
}

test "Undo brings back the whole trial that a pin replaced" {
  set_time_limit(2m)
  play(() => {
    owls = night_owls()
    id = start_night_owl(owls)
    pin(owls.cy, id, rash_trial())
    ann = owls.ann.open_tab("/prints/{id}")
    build_good_trial(ann)
    ann.click("The press")
    ann.click("Copy into your trial: cy's pin")
    expect results(ann) == ["30% · 0 stuck"]
    ann.click("Undo")
    expect results(ann) == ["17% · 0 stuck", "56% · 0 stuck", "100% · 0 stuck"]
    ann.click("Redo")
    expect results(ann) == ["30% · 0 stuck"]
  })
}

test "Undo goes on from a copied pin to the strokes before it, in their own ink" {
  set_time_limit(2m)
  play(() => {
    owls = night_owls()
    id = start_night_owl(owls)
    pin(owls.cy, id, rash_trial())
    bo = owls.bo.open_tab("/prints/{id}")
    bo.click("Your trial")
    bo.click("Add a step")
    bo.click("Marigold")
    tick(bo, [(1, 1), (1, 2), (1, 3)])
    bo.click("Copy into your trial: cy's pin")
    expect on_bench(bo) == "18 in Umber"
    bo.click("Undo")
    expect on_bench(bo) == "3 in Marigold"
    bo.click("Undo")
    expect on_bench(bo) == "2 in Marigold"
  })
}
