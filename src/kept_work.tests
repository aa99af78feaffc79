// What a tab keeps of a turn and of a trial, and for how long.
import test_tabs { BrowserTab, TabStorageArea, css, open_tab }
import server/scenarios { becomes_true, wait }
import ../share/inks { Ink }
import ../share/press { three_inks }
import ./account { sign_in_by_form }
import ./main { play }
import ./page_helpers {
  build_rash_trial, choose_example, drawn, print_in, results, scores, tick, ticked,
}
import ./prints
import ./server_helpers {
  Meanwhile, go_round, move, night_owls, start_meadow, start_night_owl, start_print,
}
import ./turns

with scenarios, test_tabs

test "ticks outlast a reload, but not a change to the block" {
  play(() => {
    owls = night_owls()
    id = start_meadow(owls)
    tab = owls.bo.open_tab("/prints/{id}")
    tick(tab, [(1, 1), (1, 2)])
    tab.reload()
    expect drawn(tab, ".preview") == "PPYY YYYY YYYY YYYY"

    owls.ann.send(Server.turns.skip(id, 1))
    expect becomes_true(10s, () => tab.is_visible("cy's turn")) and tab.count(css(".cell")) == 0
    owls.cy.send(Server.turns.play(id, move(2, :lemon, [0])))
    owls.ann.send(Server.turns.skip(id, 3))
    expect becomes_true(10s, () => tab.is_visible("Your turn")) and ticked(tab) == 0
  })
}

test "the ink and the note outlast a reload with the ticks, and go with them" {
  play(() => {
    owls = night_owls()
    host = owls.ann.open_tab("/clubs/{owls.id}/new")
    choose_example(host, "Sunset")
    host.type("Title", "Sunset")
    host.type("Who goes first", "bo")
    host.click("Start the print")
    id = Text(host.address().strip_prefix("/prints/") else panic("it has started"))

    tab = owls.bo.open_tab("/prints/{id}", browser: "bo")
    tick(tab, [(7, 8)])
    tab.click("Tangerine")
    tab.type("Note", "Sun next")
    tab.reload()
    expect ticked(tab) == 1 and tab.is_checked("Row 7, column 8")
    expect tab.is_visible("Print in Tangerine") and tab.value("Note") == "Sun next"
    print_in(tab, "Tangerine")
    expect owls.ann.send(Server.prints.one(id)).layers.map(it => (it.impression.ink, it.note))
      == [(:tangerine, "Sun next")]

    owls.cy.send(Server.turns.skip(id, 2))
    owls.ann.send(Server.turns.skip(id, 3))
    expect becomes_true(10s, () => tab.is_visible("Your turn"))
    for _ in 0..2 {
      expect ticked(tab) == 0 and tab.value("Note") == "" and tab.is_visible("Print in Lemon")
      tab.reload()
    }
  })
}

test "a trial outlasts a pass on a page that stays open, and goes when a layer is printed" {
  set_time_limit(2m)
  play(() => {
    owls = night_owls()
    id = start_night_owl(owls)
    ann = owls.ann.open_tab("/prints/{id}")
    build_rash_trial(ann)
    owls.bo.send(Server.turns.skip(id, 1))
    expect becomes_true(10s, () => ann.is_visible("cy's turn")) and results(ann).size == 1
    owls.cy.send(Server.turns.play(id, move(2, :umber, [0])))
    expect becomes_true(10s, () => ann.is_visible("Your turn")) and results(ann).is_empty()
    ann.click("Add a step")
    expect ann.texts(css(".ink-choices button")) == ["Marigold", "Ultramarine"]
    expect ann.count(css(".cell.carved")) == 1
  })
}

test "a trial's note outlasts a fresh start, and is quoted when a layer takes the trial away" {
  play(() => {
    owls = night_owls()
    id = start_night_owl(owls)
    ann = owls.ann.open_tab("/prints/{id}")
    build_rash_trial(ann)
    ann.type("Note for the pin", "Psst")
    ann.click("Start afresh")
    expect not ann.screen().contains("Psst")
    ann.click("Add a step")
    expect ann.value("Note for the pin") == "Psst"

    ann.type("Note for the pin", "Psst again")
    owls.bo.send(Server.turns.play(id, move(1, :umber, [])))
    wait(5s)
    expect results(ann).is_empty() and ann.screen().contains("You had typed: “Psst again”")
  })
}

fn go_by_the_club(tab: BrowserTab, title: Str) {
  tab.click("Night Owls")
  tab.click(title)
}

test "each print has its own ticks, note and trial, and Undo doesn't outlast its screen" {
  play(() => {
    owls = night_owls()
    (id, _) = (start_night_owl(owls), start_meadow(owls))
    bo = owls.bo.open_tab("/prints/{id}")
    bo.click("Umber")
    tick(bo, [(1, 1), (1, 2)])
    bo.type("Note", "Owl")
    bo.click("Your trial")
    bo.click("Add a step")
    bo.click("Marigold")
    tick(bo, [(2, 2)])

    go_by_the_club(bo, "Meadow")
    expect ticked(bo) == 0 and bo.value("Note") == ""
    bo.click("Your trial")
    expect results(bo).is_empty()

    go_by_the_club(bo, "Night owl")
    expect results(bo) == ["11% · 0 stuck"]
    bo.click("The press")
    expect ticked(bo) == 2 and bo.is_visible("Print in Umber") and bo.value("Note") == "Owl"
    expect bo.is_disabled("Undo")
  })
}

test "two tabs of one browser each have their own ticks and ink" {
  play(() => {
    owls = night_owls()
    path = "/prints/{start_night_owl(owls)}"
    (first, second) = (owls.bo.open_tab(path), owls.bo.open_tab(path))
    tick(first, [(1, 1), (1, 2)])
    tick(second, [(2, 2)])
    second.click("Umber")
    first.reload()
    second.reload()
    expect ticked(first) == 2 and first.is_visible("Print in Marigold")
    expect ticked(second) == 1

    print_in(second, "Umber")
    expect becomes_true(10s, () => first.is_visible("cy's turn"))
    expect scores(first)[0] == "23%" and scores(first)[3] == "255"
  })
}

test "the ticks and the trial that an earlier release kept are still there" {
  play(() => {
    owls = night_owls()
    id = start_night_owl(owls)
    bo = owls.bo.open_tab("/prints/{id}")
    bo.store(:session, "ticks {id}", `{"layer_count":0,"cuts":[0,1],"ink":"umber","note":"Owl"}`)
    bo.store(
      :session,
      "trial {id}",
      `{"layer_count":0,"steps":[{"ink":"marigold","cuts":[17]}],"note":"Try"}`,
    )
    bo.store(:session, "place {id}", `"trial"`)
    for _ in 0..2 {
      bo.reload()
      expect results(bo) == ["11% · 0 stuck"] and bo.value("Note for the pin") == "Try"
      bo.click("The press")
      expect ticked(bo) == 2 and bo.is_visible("Print in Umber") and bo.value("Note") == "Owl"
      bo.click("Your trial")
    }
  })
}

test "ticks that were kept with no ink get the first, and those for another block are dropped" {
  play(() => {
    owls = night_owls()
    id = start_night_owl(owls)
    bo = owls.bo.open_tab("/prints/{id}")
    (kept, count) = each(
      (`{"layer_count":0,"cuts":[0,1]}`, 2),
      (`{"layer_count":1,"cuts":[0,1],"ink":"umber","note":"Owl"}`, 0),
    )
    bo.store(:session, "ticks {id}", kept)
    bo.reload()
    expect ticked(bo) == count and bo.is_visible("Print in Marigold") and bo.value("Note") == ""
  })
}

test "someone else's layer leaves the keyboard on the tabs" {
  play(() => {
    owls = night_owls()
    id = start_night_owl(owls)
    ann = owls.ann.open_tab("/prints/{id}")
    ann.click("Your trial")
    owls.bo.send(Server.turns.play(id, move(1, :umber, [])))
    expect becomes_true(10s, () => ann.is_visible("cy's turn")) and ann.is_focused("Your trial")
  })
}

// ## Against a plain model, while a member is away from the bench

type Interruption = reload | link_back | go_back | reopen | sign_in_again
type BenchStep = tick | choose_sky | write | interrupt(Interruption, Meanwhile)
type BenchSteps = List<BenchStep> where it.size <= 6

// Bo is away from the bench while the others play. Returns the tab that he comes back in.
fn interrupt(tab: BrowserTab, how: Interruption, meanwhile: fn()) -> BrowserTab {
  path = tab.address()
  match how {
    :reload => {}
    :link_back | :go_back => tab.click("Night Owls")
    :reopen => tab.close()
    :sign_in_again => tab.click("Sign out")
  }

  meanwhile()
  wait(2s)
  match how {
    :reload => tab.reload()
    :link_back => tab.click("Meadow")
    :go_back => tab.back()
    :reopen => return open_tab(path, browser: "bo")
    :sign_in_again => {
      sign_in_by_form(tab, "bo", "a-password")
      tab.visit(path)
    }
  }

  tab
}

// Whether the text is stored anywhere that outlasts the tab, or that another account can read.
fn is_on_device(tab: BrowserTab, text: Str) -> Bool {
  areas: [TabStorageArea] = [:local, :device, :tab, :unsent]
  areas.any(
    area => tab.stored_keys(area).any(key => (tab.stored(area, key) else "").contains(text))
  )
}

test "a player's ticks, ink and note stay in their tab until the block changes or they sign out" (
  steps: BenchSteps,
) {
  set_time_limit(3m)
  play(() => {
    owls = night_owls()
    id = start_print(owls, three_inks(), "Meadow")
    var tab = owls.bo.open_tab("/prints/{id}"), has_rose = false
    var ticks = 0, ink = Ink.lemon, note = ""
    for step in [BenchStep.tick, :choose_sky, :write] + steps {
      match step {
        :tick => {
          tab.click(css("#cell-{ticks}"))
          ticks += 1
        }
        :choose_sky => {
          tab.click("Sky")
          ink = :sky
        }
        :write => {
          note += "Psst"
          tab.type("Note", note)
        }
        :interrupt(how, drawn_meanwhile) => {
          // Rose can only be printed once.
          meanwhile = if has_rose and drawn_meanwhile is :cy_prints {
            :all_pass
          } else {
            drawn_meanwhile
          }

          tab = interrupt(tab, how, () => go_round(owls, id, meanwhile))
          has_rose = has_rose or meanwhile is :cy_prints
          if meanwhile is :cy_prints or how is :reopen | :sign_in_again {
            (ticks, ink, note) = (0, :lemon, "")
          }

          // A page that has stayed open quotes any typing that it has to drop.
          wait(2s)
          if meanwhile is :cy_prints
              and how is :link_back | :go_back
              and tab.is_visible("Dismiss") {
            tab.click("Dismiss")
          }
        }
      }

      wait(2s)
      expect (ticked(tab), tab.value("Note")) == (ticks, note)
      expect tab.is_visible("Print in {ink.label}")
      expect not tab.screen().replace("<Note: \"{note}\">", "").contains("Psst")
      expect not is_on_device(tab, "Psst")
    }
  })
}

test "a trial and its note stay in their tab until the block changes or their member signs out" {
  set_time_limit(2m)
  play(() => {
    owls = night_owls()
    id = start_print(owls, three_inks(), "Meadow")
    first = owls.bo.open_tab("/prints/{id}")
    first.click("Your trial")
    first.click("Add a step")
    tick(first, [(1, 1)])
    first.click("Sky")
    first.type("Note for the pin", "Psst")

    how = each(Interruption.reload, :link_back, :go_back, :reopen, :sign_in_again)
    meanwhile = each(Meanwhile.all_pass, :cy_prints)
    tab = interrupt(first, how, () => go_round(owls, id, meanwhile))
    wait(2s)
    tab.click("Your trial")
    is_kept = meanwhile is :all_pass and how is :reload | :link_back | :go_back
    expect tab.texts(css(".trial-steps h3")) == if is_kept { ["1. Sky"] } else { [] }
    expect ticked(tab) == if is_kept { 1 } else { 0 }
    if not is_kept { tab.click("Add a step") }
    expect tab.value("Note for the pin") == if is_kept { "Psst" } else { "" }
    expect not is_on_device(tab, "sky") and not is_on_device(tab, "Psst")
  })
}
