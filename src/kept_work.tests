// What a tab keeps of a turn and of a trial, and for how long.
import test_tabs { BrowserTab }
import server/scenarios { becomes_true, wait }
import ./main { play }
import ./page_helpers { build_rash_trial, print_in, results, scores, tick, ticked }
import ./server_helpers { move, night_owls, start_meadow, start_night_owl }
import ./turns

with scenarios, test_tabs

fn go_by_the_club(tab: BrowserTab, title: Str) {
  tab.click("Night Owls")
  tab.click(title)
}

test "each print has its own ticks, note and trial, and Undo doesn't outlast its screen" {
  play(() => {
    owls = night_owls()
    (id, _) = (start_night_owl(owls), start_meadow(owls))
    bo = owls.bo.open_tab("/prints/{id}")
    bo.click("Umber")
    tick(bo, [(1, 1), (1, 2)])
    bo.type("Note", "Owl")
    bo.click("Your trial")
    bo.click("Add a step")
    bo.click("Marigold")
    tick(bo, [(2, 2)])

    go_by_the_club(bo, "Meadow")
    expect ticked(bo) == 0 and bo.value("Note") == ""
    bo.click("Your trial")
    expect results(bo).is_empty()

    go_by_the_club(bo, "Night owl")
    expect results(bo) == ["11% · 0 stuck"]
    bo.click("The press")
    expect ticked(bo) == 2 and bo.is_visible("Print in Umber") and bo.value("Note") == "Owl"
    expect bo.is_disabled("Undo")
  })
}

test "two tabs of one browser each have their own ticks and ink" {
  play(() => {
    owls = night_owls()
    path = "/prints/{start_night_owl(owls)}"
    (first, second) = (owls.bo.open_tab(path), owls.bo.open_tab(path))
    tick(first, [(1, 1), (1, 2)])
    tick(second, [(2, 2)])
    second.click("Umber")
    first.reload()
    second.reload()
    expect ticked(first) == 2 and first.is_visible("Print in Marigold")
    expect ticked(second) == 1

    print_in(second, "Umber")
    expect becomes_true(10s, () => first.is_visible("cy's turn"))
    expect scores(first)[0] == "23%" and scores(first)[3] == "255"
  })
}

test "the ticks and the trial that an earlier release kept are still there" {
  play(() => {
    owls = night_owls()
    id = start_night_owl(owls)
    bo = owls.bo.open_tab("/prints/{id}")
    bo.store(:session, "ticks {id}", `{"layer_count":0,"cuts":[0,1],"ink":"umber","note":"Owl"}`)
    bo.store(
      :session,
      "trial {id}",
      `{"layer_count":0,"steps":[{"ink":"marigold","cuts":[17]}],"note":"Try"}`,
    )
    bo.store(:session, "place {id}", `"trial"`)
    for _ in 0..2 {
      bo.reload()
      expect results(bo) == ["11% · 0 stuck"] and bo.value("Note for the pin") == "Try"
      bo.click("The press")
      expect ticked(bo) == 2 and bo.is_visible("Print in Umber") and bo.value("Note") == "Owl"
      bo.click("Your trial")
    }
  })
}

test "ticks that were kept with no ink get the first, and those for another block are dropped" {
  play(() => {
    owls = night_owls()
    id = start_night_owl(owls)
    bo = owls.bo.open_tab("/prints/{id}")
    (kept, count) = each(
      (`{"layer_count":0,"cuts":[0,1]}`, 2),
      (`{"layer_count":1,"cuts":[0,1],"ink":"umber","note":"Owl"}`, 0),
    )
    bo.store(:session, "ticks {id}", kept)
    bo.reload()
    expect ticked(bo) == count and bo.is_visible("Print in Marigold") and bo.value("Note") == ""
  })
}

test "a trial's note outlasts a fresh start, and is quoted when a layer takes the trial away" {
  play(() => {
    owls = night_owls()
    id = start_night_owl(owls)
    ann = owls.ann.open_tab("/prints/{id}")
    build_rash_trial(ann)
    ann.type("Note for the pin", "Psst")
    ann.click("Start afresh")
    expect not ann.screen().contains("Psst")
    ann.click("Add a step")
    expect ann.value("Note for the pin") == "Psst"

    ann.type("Note for the pin", "Psst again")
    owls.bo.send(Server.turns.play(id, move(1, :umber, [])))
    wait(5s)
    expect results(ann).is_empty() and ann.screen().contains("You had typed: “Psst again”")
  })
}

test "someone else's layer leaves the keyboard on the tabs" {
  play(() => {
    owls = night_owls()
    id = start_night_owl(owls)
    ann = owls.ann.open_tab("/prints/{id}")
    ann.click("Your trial")
    owls.bo.send(Server.turns.play(id, move(1, :umber, [])))
    expect becomes_true(10s, () => ann.is_visible("cy's turn")) and ann.is_focused("Your trial")
  })
}
