// Pins, through the page.
import test_tabs { BrowserTab, css }
import server/scenarios { becomes_true, kill, start, wait }
import ../share/trial { good_trial, rash_trial, step_of }
import ./main { play }
import ./page_helpers {
  build_good_trial, build_rash_trial, drawn, is_in_view, print_in, results, tick, ticked, warning,
}
import ./prints
import ./server_helpers {
  layer_count, listed, move, night_owls, not_yours, pin, pin_id_of, refusal, start_meadow,
  start_night_owl,
}
import ./turns

with scenarios, test_tabs

fn comes_to_list(tab: BrowserTab, headings: [Text]) -> Bool {
  becomes_true(30s, () => tab.texts(css(".pins > li > div > h3")) == headings)
}

test "an open page lists the best pin first, and among equals the earliest" {
  set_time_limit(2m)
  play(() => {
    owls = night_owls()
    path = "/prints/{start_night_owl(owls)}"
    ann = owls.ann.open_tab(path, browser: "ann")
    (bo, cy) = (owls.bo.open_tab(path, browser: "bo"), owls.cy.open_tab(path, browser: "cy"))
    build_rash_trial(ann)
    ann.click("Pin it up")
    build_good_trial(cy)
    cy.type("Note for the pin", "Gold first")
    cy.click("Pin it up")
    expect comes_to_list(bo, ["cy · 100%", "ann · 30%"])
    expect bo.texts(css(".pins q")) == ["Gold first"]
    expect bo.texts(css(".pin-inks .ink"))
      == ["1. Marigold", "2. Umber", "3. Ultramarine", "1. Umber"]

    expect comes_to_list(ann, ["cy · 100%", "ann · 30%"])
    ann.click("Copy into your trial: cy's pin")
    expect results(ann) == results(cy)
    ann.click("Pin it up")
    expect comes_to_list(bo, ["cy · 100%", "ann · 100%"])
    cy.click("Pin it up")
    expect comes_to_list(bo, ["ann · 100%", "cy · 100%"])
    kill()
    start([])
    bo.reload()
    expect comes_to_list(bo, ["ann · 100%", "cy · 100%"])
  })
}

test "a club follows a pin to a perfect print" {
  play(() => {
    owls = night_owls()
    id = start_night_owl(owls)
    pin(owls.ann, id, rash_trial())
    pin(owls.cy, id, good_trial())
    cy = owls.cy.open_tab("/prints/{id}", browser: "cy")
    expect not cy.is_visible("Use the first step of cy's pin")

    bo = owls.bo.open_tab("/prints/{id}", browser: "bo")
    bo.click("Umber")
    bo.type("Note", "Thanks")
    bo.click("Use the first step of cy's pin")
    expect ticked(bo) == 18 and bo.value("Note") == "Thanks" and layer_count(owls.bo, id) == 0
    print_in(bo, "Marigold")
    expect comes_to_list(cy, ["cy · 100%"])
    expect cy.texts(css(".pin-inks .ink")) == ["1. Umber", "2. Ultramarine"]

    cy.click("Use the first step of cy's pin")
    print_in(cy, "Umber")
    ann = owls.ann.open_tab("/prints/{id}", browser: "ann")
    ann.click("Use the first step of cy's pin")
    print_in(ann, "Ultramarine")
    expect ann.is_visible("Finished at 100%, of a possible 100%")
    expect not ann.is_visible("Pinned up") and not ann.is_visible("Your trial")
    expect listed(owls.ann, id).is_empty()
    expect owls.ann.send(Server.prints.one(id)).layers.map(it => (it.printer, it.note))
      == [("bo", "Thanks"), ("cy", ""), ("ann", "")]
  })
}

test "a player changes the step that they've used, and a later pin leaves their ticks alone" {
  play(() => {
    owls = night_owls()
    id = start_night_owl(owls)
    pin(owls.cy, id, good_trial())
    bo = owls.bo.open_tab("/prints/{id}")
    bo.click("Use the first step of cy's pin")
    tick(bo, [(2, 2), (1, 1), (2, 15)])
    pin(owls.cy, id, [step_of(:umber, [])])
    expect becomes_true(10s, () => bo.texts(css(".pin-inks .ink")) == ["1. Umber"])
    pin(owls.cy, id, good_trial())
    expect comes_to_list(bo, ["cy · 100%"])
    expect bo.is_visible("You'll carve away 19 cells, and leave 2 stuck at the wrong color.")
    expect warning(bo) == "1 cell will lose its right color."

    print_in(bo, "Marigold")
    expect comes_to_list(bo, ["cy · 98%"])
    bo.click("Copy into your trial: cy's pin")
    expect bo.texts(css(".trial-steps .work")) == ["Carves 28 cells", "Carves 90 cells"]
    expect results(bo)[1] == "98% · 3 stuck"
  })
}

test "a member steps through a pin, until a layer changes its steps" {
  play(() => {
    owls = night_owls()
    id = start_meadow(owls)
    pin(owls.cy, id, [step_of(:lemon, [0, 1, 2, 15]), step_of(:sky, [4, 5, 6, 7])])
    tab = owls.ann.open_tab("/prints/{id}")
    expect drawn(tab, ".pins") == "PPPG YYYY GGGG GGGP"
    tab.click("Step through cy's pin")
    expect drawn(tab, ".stepper .sheet") == "PPPY YYYY YYYY YYYP" and tab.is_disabled("Previous")
    expect tab.texts(css(".stepper p"))
      == ["Carves 4 cells", "46% · 1 stuck", "1 cell will lose its right color."]
    tab.click("Next")
    expect drawn(tab, ".stepper .sheet") == "PPPG YYYY GGGG GGGP" and tab.is_disabled("Next")
    expect tab.texts(css(".stepper p")) == ["Carves 4 cells", "87% · 1 stuck"]
    expect tab.count(css(".stepper .block rect")) == 8

    owls.bo.send(Server.turns.play(id, move(1, :lemon, [0, 1, 2, 3])))
    expect becomes_true(10s, () => tab.count(css(".stepper")) == 0)
    expect drawn(tab, ".pins") == "PPPP YYYY GGGG GGGY"
  })
}

test "a pin's author and the host are offered to take it down, and are asked first" {
  play(() => {
    owls = night_owls()
    id = start_night_owl(owls)
    for member in [copy owls.bo, copy owls.cy] { pin(member, id, rash_trial()) }

    bo = owls.bo.open_tab("/prints/{id}", browser: "bo")
    expect not bo.is_visible("Take down cy's pin")
    bo.click("Take down bo's pin")
    expect listed(owls.ann, id).size == 2
    bo.click("Take it down")
    ann = owls.ann.open_tab("/prints/{id}", browser: "ann")
    expect comes_to_list(ann, ["cy · 30%"])
    ann.click("Take down cy's pin")
    ann.click("Take it down")
    expect comes_to_list(bo, [])
  })
}

test "a pin is accepted after a pass, and one that's overtaken by a layer is refused" {
  set_time_limit(2m)
  play(() => {
    owls = night_owls()
    id = start_night_owl(owls)
    ann = owls.ann.open_tab("/prints/{id}", browser: "ann")
    cy = owls.cy.open_tab("/prints/{id}", browser: "cy")
    build_good_trial(cy)
    build_rash_trial(ann)
    cy.set_network(:late_request(1s))
    cy.click("Pin it up")
    owls.bo.send(Server.turns.skip(id, 1))
    expect comes_to_list(ann, ["cy · 100%"])

    ann.set_network(:late_request(1s))
    ann.click("Pin it up")
    owls.cy.send(Server.turns.play(id, move(2, :marigold, [])))
    expect becomes_true(10s, () => ann.screen().contains("A layer has been printed since you saw"))
    expect owls.bo.send(Server.prints.one(id)).pins.map(it => it.author) == ["cy"]
  })
}

test "a pin that arrives leaves a member's ticks and their undo alone" {
  play(() => {
    owls = night_owls()
    id = start_meadow(owls)
    tab = owls.bo.open_tab("/prints/{id}")
    if each(true, false) {
      tab.click("Your trial")
      tab.click("Add a step")
    }

    tick(tab, [(1, 1), (1, 2)])
    pin(owls.cy, id, [step_of(:sky, [])])
    expect becomes_true(10s, () => tab.count(css(".pins > li")) == 1) and ticked(tab) == 2
    tab.click("Undo")
    expect ticked(tab) == 1
  })
}

test "a pin can be copied and used on a device whose storage is full" {
  play(() => {
    owls = night_owls()
    id = start_night_owl(owls)
    pin(owls.cy, id, rash_trial())
    tab = owls.bo.open_tab("/prints/{id}")
    tab.set_storage_full(true)
    tab.click("Copy into your trial: cy's pin")
    expect results(tab) == ["30% · 0 stuck"]
    tab.click("Use the first step of cy's pin")
    expect ticked(tab) == 18 and tab.is_visible("Print in Umber")
  })
}

fn take_down(tab: BrowserTab, author: Str) {
  tab.click("Take down {author}'s pin")
  tab.click("Take it down")
}

fn offers(tab: BrowserTab) -> List<Text> { tab.texts(css(".put-back p")) }

test "a pin that's put back has its old place on everyone's page" {
  play(() => {
    owls = night_owls()
    id = start_night_owl(owls)
    pin(owls.cy, id, good_trial(), "Gold first")
    pin(owls.ann, id, good_trial())
    pin(owls.bo, id, rash_trial())
    shown = owls.bo.send(Server.prints.one(id))
    ann = owls.ann.open_tab("/prints/{id}", browser: "ann")
    bo = owls.bo.open_tab("/prints/{id}", browser: "bo")
    wait(1m)
    take_down(ann, "cy")
    expect comes_to_list(bo, ["ann · 100%", "bo · 30%"])
    expect offers(ann) == ["You took down cy's pin."]
    expect not ann.is_visible("Step through cy's pin")

    ann.click("Put back cy's pin")
    expect comes_to_list(bo, ["cy · 100%", "ann · 100%", "bo · 30%"]) and offers(ann).is_empty()
    expect bo.texts(css(".pins q")) == ["Gold first"]
    expect bo.texts(css(".pins > li:first-child .ink"))
      == ["1. Marigold", "2. Umber", "3. Ultramarine"]
    expect bo.is_visible("Your turn") and bo.count(css(".cell.carved")) == 0
    expect owls.bo.send(Server.prints.one(id)) == shown
  })
}

test "only its taker is offered a pin that's down, and nobody is sent its note" {
  play(() => {
    owls = night_owls()
    id = start_night_owl(owls)
    pin(owls.cy, id, good_trial(), "Gold first")
    ann = owls.ann.open_tab("/prints/{id}", browser: "ann")
    take_down(ann, "cy")
    other = each(owls.bo, owls.cy).open_tab("/prints/{id}", browser: "other")
    expect other.is_visible("Pinned up") and offers(other).is_empty()
    expect not owls.ann.post_call(Server.prints.one(id)).contains("Gold first")
    ann.click("Put back cy's pin")
    expect comes_to_list(other, ["cy · 100%"])
  })
}

test "the offer outlasts a restart and a reload, and leaves an open page after ten minutes" {
  set_time_limit(2m)
  play(() => {
    owls = night_owls()
    id = start_night_owl(owls)
    pin(owls.cy, id, good_trial())
    (cys, cy) = (pin_id_of(owls.cy, id, "cy"), owls.cy.open_tab("/prints/{id}"))
    take_down(cy, "cy")
    kill()
    start([])
    cy.reload()
    wait(9m)
    cy.click("Put back cy's pin")
    expect comes_to_list(cy, ["cy · 100%"])

    take_down(cy, "cy")
    wait(590s)
    expect offers(cy) == ["You took down cy's pin."]
    wait(20s)
    expect offers(cy).is_empty()
    wait(50s)
    expect refusal(owls.cy, id, cys) == "A pin can only be put back within ten minutes."
    expect listed(owls.cy, id).is_empty()
  })
}

test "the offer is for the last pin that was taken down, and is used up" {
  play(() => {
    owls = night_owls()
    id = start_night_owl(owls)
    pin(owls.bo, id, rash_trial())
    pin(owls.cy, id, good_trial())
    (bos, cys) = (pin_id_of(owls.ann, id, "bo"), pin_id_of(owls.ann, id, "cy"))
    ann = owls.ann.open_tab("/prints/{id}")
    take_down(ann, "bo")
    take_down(ann, "cy")
    expect offers(ann) == ["You took down cy's pin."] and refusal(owls.ann, id, bos) == not_yours
    ann.click("Put back cy's pin")
    expect offers(ann).is_empty()
    expect refusal(owls.ann, id, cys) == not_yours and refusal(owls.ann, id, bos) == not_yours
    expect listed(owls.ann, id) == ["cy 100%"]
  })
}

test "a pin that had carried on is put back after a pass, and can be used" {
  play(() => {
    owls = night_owls()
    id = start_night_owl(owls)
    pin(owls.cy, id, good_trial())
    bo = owls.bo.open_tab("/prints/{id}", browser: "bo")
    bo.click("Use the first step of cy's pin")
    print_in(bo, "Marigold")
    ann = owls.ann.open_tab("/prints/{id}", browser: "ann")
    take_down(ann, "cy")
    owls.cy.send(Server.turns.skip(id, 2))
    expect becomes_true(10s, () => ann.is_visible("Your turn"))
    ann.click("Put back cy's pin")
    expect comes_to_list(ann, ["cy · 100%"])
    expect ann.texts(css(".pin-inks .ink")) == ["1. Umber", "2. Ultramarine"]
    ann.click("Use the first step of cy's pin")
    expect ticked(ann) == 28 and ann.is_visible("Print in Umber")
  })
}

test "a press that's overtaken says why, and one whose reply is lost doesn't" {
  play(() => {
    owls = night_owls()
    id = start_night_owl(owls)
    pin(owls.cy, id, good_trial())
    ann = owls.ann.open_tab("/prints/{id}")
    take_down(ann, "cy")
    ann.set_network(:lost_reply(1))
    ann.click("Put back cy's pin")
    wait(10s)
    expect comes_to_list(ann, ["cy · 100%"]) and not ann.screen().contains(not_yours)

    take_down(ann, "cy")
    ann.set_network(:late_request(1s))
    ann.click("Put back cy's pin")
    pin(owls.cy, id, rash_trial())
    expect becomes_true(10s, () => ann.screen().contains("author has put up another since."))
    expect comes_to_list(ann, ["cy · 30%"]) and offers(ann).is_empty()
  })
}

test "the top of a print says how many pins it has and their best, and leads to them" {
  set_time_limit(2m)
  play(() => {
    owls = night_owls()
    id = start_night_owl(owls)
    bo = owls.bo.open_tab("/prints/{id}")
    bo.resize(1280, 800)
    block = bo.bounding_box(css(".cells"))
    expect bo.count(css(".pin-summary")) == 0
    pin(owls.ann, id, rash_trial())
    expect becomes_true(10s, () => bo.is_visible("1 pin · best 30%"))
    pin(owls.cy, id, good_trial())
    expect becomes_true(10s, () => bo.is_visible("2 pins · best 100%"))
    expect is_in_view(bo, ".pin-summary") and not is_in_view(bo, ".pins")
    expect bo.bounding_box(css(".cells")) == block

    tick(bo, [(1, 1), (1, 2)])
    bo.type("Note", "Thanks")
    bo.click("2 pins · best 100%")
    wait(2s)
    expect is_in_view(bo, ".pins") and bo.is_focused(css("#pinboard"))
    expect ticked(bo) == 2 and bo.value("Note") == "Thanks"

    // It's only in its field, and no notice quotes it as lost.
    expect bo.screen().lines().count(line => line.contains("Thanks")) == 1
  })
}

test "trials and pins don't break under random use" {
  set_time_limit(3m)
  play(() => {
    owls = night_owls()
    id = start_meadow(owls)
    pin(owls.cy, id, [step_of(:lemon, [0]), step_of(:sky, [4])])
    tab = owls.bo.open_tab("/prints/{id}")
    tab.click("Copy into your trial: cy's pin")
    tab.run_random_steps(40)
  })
}
