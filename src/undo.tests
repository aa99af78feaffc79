// Undo and Redo, in a turn and in a trial.
import test_tabs { BrowserTab, css }
import server/scenarios { wait }
import ../share/inks { Ink }
import ../share/press { three_inks }
import ../share/trial { TrialStep, good_trial, rash_trial, step_of }
import ./main { play }
import ./page_helpers { build_good_trial, results, tick, ticked }
import ./pins
import ./server_helpers { go_round, night_owls, pin, proposal, start_night_owl, start_print }
import ./turns

with scenarios, test_tabs

// How many cells are ticked, and in which ink.
fn on_bench(tab: BrowserTab) -> Text {
  "{ticked(tab)} in {tab.texts(css(".ink-choices [aria-pressed=true]")).join("")}"
}

fn make_89_ticks(tab: BrowserTab) {
  tab.click("Umber")
  tick(tab, [(16, 1)])
  tab.click("Patch")
  tick(tab, [(10, 8)])
  expect on_bench(tab) == "89 in Umber"
}

test "Undo brings back the ticks and the ink that a pin's first step replaced" {
  set_time_limit(2m)
  play(() => {
    owls = night_owls()
    id = start_night_owl(owls)
    pin(owls.cy, id, good_trial())
    bo = owls.bo.open_tab("/prints/{id}")
    make_89_ticks(bo)
    bo.type("Note", "Mine")
    if each(false, true) { bo.click("Your trial") }
    for (button, shown) in [
      ("Use the first step of cy's pin", "18 in Marigold"),
      ("Undo", "89 in Umber"),
      ("Undo", "1 in Umber"),
      ("Redo", "89 in Umber"),
      ("Redo", "18 in Marigold"),
    ] {
      bo.click(button)
      expect on_bench(bo) == shown and bo.value("Note") == "Mine"
    }
  })
}

test "Undo brings back what a trial's first step replaced, and leaves the trial alone" {
  set_time_limit(2m)
  play(() => {
    owls = night_owls()
    bo = owls.bo.open_tab("/prints/{start_night_owl(owls)}")
    make_89_ticks(bo)
    build_good_trial(bo)
    bo.click("Use its first step")
    expect on_bench(bo) == "18 in Marigold"
    bo.click("Undo")
    expect on_bench(bo) == "89 in Umber"
    bo.click("Your trial")
    expect results(bo) == ["17% · 0 stuck", "56% · 0 stuck", "100% · 0 stuck"]
  })
}

test "Undo brings back the whole trial that a pin replaced" {
  set_time_limit(2m)
  play(() => {
    owls = night_owls()
    id = start_night_owl(owls)
    pin(owls.cy, id, rash_trial())
    ann = owls.ann.open_tab("/prints/{id}")
    build_good_trial(ann)
    ann.click("The press")
    ann.click("Copy into your trial: cy's pin")
    expect results(ann) == ["30% · 0 stuck"]
    ann.click("Undo")
    expect results(ann) == ["17% · 0 stuck", "56% · 0 stuck", "100% · 0 stuck"]
    ann.click("Redo")
    expect results(ann) == ["30% · 0 stuck"]
  })
}

test "Undo goes on from a copied pin to the strokes before it, in their own ink" {
  set_time_limit(2m)
  play(() => {
    owls = night_owls()
    id = start_night_owl(owls)
    pin(owls.cy, id, rash_trial())
    bo = owls.bo.open_tab("/prints/{id}")
    bo.click("Your trial")
    bo.click("Add a step")
    bo.click("Marigold")
    tick(bo, [(1, 1), (1, 2), (1, 3)])
    bo.click("Copy into your trial: cy's pin")
    expect on_bench(bo) == "18 in Umber"
    bo.click("Undo")
    expect on_bench(bo) == "3 in Marigold"
    bo.click("Undo")
    expect on_bench(bo) == "2 in Marigold"
  })
}

test "a pin that's copied into an empty trial is undone and redone by the keys" {
  play(() => {
    owls = night_owls()
    id = start_night_owl(owls)
    pin(owls.cy, id, rash_trial())
    ann = owls.ann.open_tab("/prints/{id}")
    ann.click("Copy into your trial: cy's pin")
    ann.press_in("Row 1, column 1", "ctrl+z")
    expect results(ann).is_empty()
    ann.press("ctrl+shift+z")
    expect results(ann) == ["30% · 0 stuck"]
  })
}

test "Undo and a note come back with the turn, though the note is quoted when it's taken away" {
  play(() => {
    owls = night_owls()
    id = start_night_owl(owls)
    pin(owls.cy, id, good_trial())
    bo = owls.bo.open_tab("/prints/{id}")
    make_89_ticks(bo)
    bo.click("Use the first step of cy's pin")
    bo.type("Note", "Mine")
    owls.ann.send(Server.turns.skip(id, 1))
    wait(5s)
    expect bo.is_visible("cy's turn") and bo.screen().contains("Mine")
    for number in [2, 3] { owls.ann.send(Server.turns.skip(id, number)) }
    wait(5s)
    bo.click("Undo")
    expect on_bench(bo) == "89 in Umber" and bo.value("Note") == "Mine"
  })
}

// ## Against a plain model, which is written from NOTES.md

type Cell = Int where 0 <= it < 6

type Deed =
  | tick(Cell)
  | clear
  | change_ink
  | use_pin
  | use_trial
  | copy_pin
  | add_step
  | take_back
  | start_afresh
  | undo
  | redo
  | change_place
  | all_pass
  | cy_prints

type Deeds = List<Deed> where it.size <= 10

// What Undo or Redo would bring back. A stroke only changes the ticks of the last step.
type Memory = ticks(Set<Int>) | whole(List<TrialStep>)

// The press, which always has one step, or the trial.
data ModelBench { steps: List<TrialStep>, past: List<Memory> = [], future: List<Memory> = [] }

// Returns what it took the place of.
fn ModelBench.put(edit self, memory: Memory) -> Memory {
  match memory {
    :ticks(cuts) => :ticks(replace(edit @steps[@steps.size - 1].cuts, copy cuts))
    :whole(steps) => :whole(replace(edit @steps, copy steps))
  }
}

fn ModelBench.change(edit self, memory: Memory) {
  replaced = @put(memory)
  @past.push(replaced)
  @future.clear()
}

fn ModelBench.set_steps(edit self, take steps: List<TrialStep>) {
  @steps = steps
  while @past.last() is some(:ticks(_)) { _ = @past.pop() }
  @future.clear()
}

// `inks` are those that haven't been printed.
data Model {
  inks: List<Ink>,
  press: ModelBench = ModelBench { steps: [step_of(:lemon, [])] },
  trial: ModelBench = ModelBench { steps: [] },
  shows_trial: Bool = false,
}

fn Model.bench(self) -> edit ModelBench {
  if @shows_trial { @trial } else { @press }
}

fn pinned() -> List<TrialStep> { [step_of(:sky, [0, 8]), step_of(:lemon, [1, 9, 10])] }

// Does the same on the page and in the model, unless the page has no way to do it now.
fn Model.play(edit self, tab: BrowserTab, deed: Deed) {
  steps = copy @bench().steps
  unused = @inks.first_where(ink => steps.all(step => step.ink != ink)).map(ink => copy ink)
  match (deed, steps.last()) {
    (:tick(cell), some(last)) if steps[..steps.size - 1].all(step => not step.cuts.has(cell)) => {
      tab.click(css("#cell-{cell}"))
      var cuts = copy last.cuts
      if not cuts.add(cell) { cuts.swap_remove(cell) }
      @bench().change(:ticks(cuts))
    }
    (:clear, some(last)) if not last.cuts.is_empty() => {
      tab.click("Clear")
      @bench().change(:ticks(Set()))
    }
    (:change_ink, some(_)) if unused is some(ink) => {
      tab.click(ink.label)
      @bench().steps[steps.size - 1].ink = ink
    }
    (:use_pin, _) => {
      tab.click("Use the first step of cy's pin")
      @shows_trial = false
      @press.change(:whole([pinned()[0]]))
    }
    (:use_trial, some(_)) if @shows_trial => {
      tab.click("Use its first step")
      @shows_trial = false
      @press.change(:whole([steps[0]]))
    }
    (:copy_pin, _) => {
      tab.click("Copy into your trial: cy's pin")
      @shows_trial = true
      @trial.change(:whole(pinned()))
    }
    (:add_step, _) if @shows_trial and unused is some(ink) => {
      tab.click("Add a step")
      @trial.set_steps(steps + [step_of(ink, [])])
    }
    (:take_back, some(_)) if @shows_trial => {
      tab.click("Take back the last step")
      @trial.set_steps(steps[..steps.size - 1])
    }
    (:start_afresh, some(_)) if @shows_trial => {
      tab.click("Start afresh")
      @trial.set_steps([])
    }
    (:undo, _) => {
      memory = @bench().past.pop() else return
      tab.click("Undo")
      undone = @bench().put(memory)
      @bench().future.push(undone)
    }
    (:redo, _) => {
      memory = @bench().future.pop() else return
      tab.click("Redo")
      redone = @bench().put(memory)
      @bench().past.push(redone)
    }
    (:change_place, _) => {
      @shows_trial = not @shows_trial
      tab.click(if @shows_trial { "Your trial" } else { "The press" })
    }
    else => return
  }

  wait(1s)  // or the next press could be dropped as the rest of a double click
  @compare(tab)
}

fn Model.compare(self, tab: BrowserTab) {
  bench = @bench()
  expect offers(tab, "Undo") == not bench.past.is_empty()
  expect offers(tab, "Redo") == not bench.future.is_empty()
  if @shows_trial {
    expect tab.texts(css(".trial-steps h3"))
      == List.filled_by(bench.steps.size, i => "{i + 1}. {bench.steps[i].ink.label}")
    expect tab.texts(css(".trial-steps .work"))
      == bench.steps.map(step => "Carves {step.cuts.size.with_noun("cell", "cells")}")
  }

  last = bench.steps.last() else return
  expect on_bench(tab) == "{last.cuts.size} in {last.ink.label}"
  expect last.cuts.all(cell => tab.is_checked(css("#cell-{cell}")))
}

fn offers(tab: BrowserTab, button: Str) -> Bool {
  tab.is_visible(button) and tab.is_enabled(button)
}

// Bo's turn is at a new print of the meadow. At the end he undoes all that he can, and redoes it.
fn compare_with_model(deeds: [Deed]) {
  play(() => {
    owls = night_owls()
    id = start_print(owls, three_inks(), "Meadow")
    pin(owls.cy, id, pinned())
    tab = owls.bo.open_tab("/prints/{id}")
    var model = Model { inks: [:lemon, :rose, :sky] }
    for deed in deeds {
      if deed is :cy_prints and model.inks.has(:rose) {
        go_round(owls, id, :cy_prints)
        owls.cy.send(Server.pins.put_up(id, proposal(1, pinned())))
        model = Model { inks: [:lemon, :sky], shows_trial: model.shows_trial }
        wait(5s)
      } else if deed is :all_pass {
        go_round(owls, id, :all_pass)
        wait(5s)
      } else {
        model.play(tab, deed)
      }
    }

    for _ in 0..2 {
      while not model.bench().past.is_empty() { model.play(tab, :undo) }
      while not model.bench().future.is_empty() { model.play(tab, :redo) }
      model.play(tab, :change_place)
    }
  })
}

test "Undo takes back each change whole, and Redo makes it again" (deeds: Deeds) {
  set_time_limit(5m)
  compare_with_model(deeds)
}

test "so they do when there's work on the press and in the trial to replace" (deeds: Deeds) {
  set_time_limit(5m)
  on_press: List<Deed> = [:tick(2), :change_ink, :change_place]
  in_trial: List<Deed> = [:add_step, :tick(3), :add_step, :tick(4), :use_trial, :copy_pin]
  compare_with_model(on_press + in_trial + deeds)
}
