// These tests break each rule in `State.rules` on purpose. The mutations never do, so nothing else
// would notice if a rule were weakened or removed.
import ../share/design { Design }
import ../share/inks { Ink }
import ../share/press { Impression, meadow }
import ../share/trial { all_cells, step_of }
import ./invitation_code { fixed_code }
import ./print { Layer, Pin, Stage, TakenDown, Turn }

// Ann hosts a club that Bo and Ed are in. It's Bo's turn at three prints, and a fourth is finished.
// Ann is alone in a second club, which Bo has left, and which has one finished print. Today Di has
// founded 19 clubs and started 7 prints, and Ann has started 150.
fn sample_state() -> State {
  var sample = State {}
  sample.save_club("owls", owls(["ann", "bo", "ed"]))
  sample.save_print("meadow", "owls", bos_turn())
  sample.save_print("late", "owls", one_ink_left())
  sample.save_print("blank", "owls", unprinted())
  sample.save_print("done", "owls", Print { ..bos_turn(), stage: :finished(Moment.epoch()) })
  sample.save_club("wrens", left_by(["bo"], owls(["ann"])))
  sample.save_print("solo", "wrens", at_stage(:finished(Moment.epoch())))
  sample.set_tally("di", Tally { clubs: 19, prints: 7 })
  sample.set_tally("ann", Tally { prints: 150 })
  sample
}

fn State.set_tally(edit self, user_id: Str, tally: Tally) {
  @save_tally(user_id, Moment.epoch(), tally)
}

// Ann starts a print, and it's counted.
fn State.start(edit self, id: Str, club_id: Str, take print: Print) {
  @save_print(id, club_id, print)
  @set_tally("ann", Tally { prints: @tally("ann", Moment.epoch()).prints + 1 })
}

// Someone who is about to make a change, and the data that they'd make it to.
type Attempt { before: State, tx: saved_state.Tx }

// Bo's turns in the sample have `waited` that long.
fn by(user_id: Str, waited: Duration = 0s, role: Int = 0) -> Attempt {
  Attempt {
    before: sample_state(),
    tx: saved_state.fake_tx(user_id, Moment.epoch() + waited, role),
  }
}

// Returns the name of the first rule that the edit breaks, if it breaks any.
fn Attempt.edits(take self, make_edit: fn(edit State)) -> Text? {
  var after = copy @before
  make_edit(edit after)
  saved_state.run_rules(@before, after, edit @tx)
  @tx.broken_rule.map(rule => "{rule.text()}")
}

fn Attempt.saves_club(take self, club: Club, id: Str = "owls") -> Text? {
  @edits(current => current.save_club(id, club))
}

fn Attempt.saves_print(take self, print: Print, id: Str = "meadow") -> Text? {
  @edits(current => current.save_print(id, "owls", print))
}

fn owls(relay: List<Text>) -> Club {
  Club { name: "Owls", host_id: "ann", relay, invitation_code: fixed_code("code") }
}

fn with_new_link(relay: List<Text>) -> Club {
  Club { ..owls(relay), invitation_code: fixed_code("new") }
}

fn left_by(leavers: [Text], club: Club) -> Club { Club { ..club, leavers: Set.of(leavers) } }

fn layer(ink: Ink, carved: [Int], printer_id: Str = "bo") -> Layer {
  impression = Impression { ink, carved: Set.of(carved) }
  Layer { impression, printer_id, note: "", printed_at: Moment.epoch() }
}

fn unprinted() -> Print {
  design = Design { ..meadow(), inks: [:lemon, :sky, :rose, :teal] }
  turn = Turn { member_id: "bo", number: 3, since: Moment.epoch() }
  Print { title: "Meadow", design, stage: :on_press(turn) }
}

fn bos_turn() -> Print {
  Print { ..unprinted(), layers: [layer(:lemon, [0]), layer(:sky, [0])] }
}

fn one_ink_left() -> Print {
  Print { ..bos_turn(), design: Design { ..meadow(), inks: [:lemon, :sky, :rose] } }
}

fn turn_of(member_id: Str, number: Int = 4, waited: Duration = 0s) -> Stage {
  :on_press(Turn { member_id, number, since: Moment.epoch() + waited })
}

fn at_stage(stage: Stage) -> Print { Print { ..bos_turn(), stage } }

// Bo has printed these, and it's Ed's turn.
fn with_new_layers(added: List<Layer>) -> Print {
  Print { ..at_stage(turn_of("ed")), layers: bos_turn().layers + added }
}

// ## Accounts

test "only staff can set someone else's name" {
  expect by("ann").edits(current => current.names.put("ann", "Ann")) is none
  expect by("bo").edits(current => current.names.put("ann", "Ann"))
    == "only staff can set someone else's name"
  expect by("bo", role: Role.staff.rank()).edits(current => current.names.put("ann", "Ann")) is none
}

test "each person decides about their own mail" {
  expect by("bo").edits(current => current.unreminded.put("bo", true)) is none
  expect by("ann").edits(current => current.unreminded.put("bo", true))
    == "each person decides about their own mail"
}

// ## Clubs

test "nobody is put in a club by someone else" {
  rule = "nobody is put in a club by someone else"
  expect by("cy").saves_club(owls(["ann", "bo", "ed", "cy"])) is none
  expect by("ann").saves_club(with_new_link(["ann", "bo", "cy"])) == rule
  expect by("ann").saves_club(owls(["ann", "cy"]), "new") == rule
}

test "only its host runs a club" {
  (rule, club) = ("only its host runs a club", owls(["ann", "bo", "ed"]))
  changed = each(
    Club { ..club, name: "Larks" },
    Club { ..club, host_id: "bo" },
    Club { ..club, invitation_code: fixed_code("other") },
  )
  expect by("ann").saves_club(changed) is none and by("bo").saves_club(changed) == rule
  without_ed = left_by(["ed"], owls(["ann", "bo"]))
  expect by("ed").saves_club(without_ed) is none and by("bo").saves_club(without_ed) == rule
  expect by("bo").edits(current => current.clubs.remove("owls")) == rule
}

test "nobody but the host chooses their own place in the relay" {
  rule = "only its host runs a club"
  expect by("ed").saves_club(owls(["ann", "ed", "bo"])) == rule
  expect by("cy").saves_club(owls(["cy", "ann", "bo", "ed"])) == rule
  expect by("ann").saves_club(owls(["ann", "ed", "bo"])) is none
}

test "a club only closes once its host is alone" {
  expect by("ann").edits(current => current.clubs.remove("owls"))
    == "a club only closes once its host is alone"
}

test "a closed club leaves no prints behind" {
  expect by("ann").edits(current => current.clubs.remove("wrens"))
    == "a closed club leaves no prints behind"
  expect by("ann").edits(current => {
    current.clubs.remove("wrens")
    current.prints.remove("solo")
  }) is none
}

test "removing a member replaces the invitation link" {
  expect by("ann").saves_club(owls(["ann", "bo"]))
    == "removing a member replaces the invitation link"
  expect by("ann").saves_club(with_new_link(["ann", "bo"])) is none
}

test "a link's leavers are those who left while it was current" {
  (user_id, club_id, changed) = each(
    ("ed", "owls", owls(["ann", "bo"])),
    ("ed", "owls", left_by(["ed", "di"], owls(["ann", "bo"]))),
    ("ann", "owls", left_by(["ed"], owls(["ann", "bo", "ed"]))),
    ("ann", "wrens", owls(["ann"])),
    ("ann", "wrens", left_by(["bo"], with_new_link(["ann"]))),
    ("ann", "larks", left_by(["bo"], owls(["ann"]))),
  )
  expect by(user_id).saves_club(changed, club_id)
    == "a link's leavers are those who left while it was current"
  expect by("ann").saves_club(with_new_link(["ann"]), "wrens") is none
}

test "a link's leavers don't come back by it" {
  expect by("cy").saves_club(left_by(["bo"], owls(["ann", "cy"])), "wrens") is none
  expect by("bo").saves_club(left_by(["bo"], owls(["ann", "bo"])), "wrens")
    == "a link's leavers don't come back by it"
}

// Returns the new account's id.
fn Attempt.add_account(edit self, name: Str, is_disabled: Bool) -> Text {
  id = members.add_account(edit @tx, name, members.no_password(), database).id
  if is_disabled {
    members.disable(edit @tx, id, members.allowed_by_app(), database)
  }

  id
}

test "nobody joins a club while its host is disabled" {
  is_disabled = each(true, false)
  var cy = by("cy")
  host_id = cy.add_account("ann", is_disabled)
  club = Club { ..owls([host_id]), host_id }
  cy.before.save_club("larks", club)
  expect cy.saves_club(Club { ..club, relay: [host_id, "cy"] }, "larks")
    == if is_disabled { some("nobody joins a club while its host is disabled") } else { none }
}

test "no club is handed to a disabled account, though one that has it keeps it" {
  (is_disabled, was_host) = (each(true, false), each(true, false))
  var ann = by("ann")
  bo_id = ann.add_account("bo", is_disabled)

  // Ann either leaves Bo's club, or hands him hers.
  (anns, bos) = (owls(["ann", bo_id]), Club { ..owls(["ann", bo_id]), host_id: bo_id })
  ann.before.save_club("larks", if was_host { bos } else { anns })
  changed = if was_host { left_by(["ann"], bos.without("ann")) } else { bos }
  rule = "no club is handed to a disabled account"
  expect ann.saves_club(changed, "larks")
    == if is_disabled and not was_host { some(rule) } else { none }
}

test "a club's host is in it, and nobody is in it twice" {
  changed = with_new_link(each(["bo", "ed"], ["ann", "bo", "bo"]))
  expect by("ann").saves_club(changed) == "a club's host is in it, and nobody is in it twice"
}

// ## Prints

test "a print stays in its club, and only members change it" {
  rule = "a print stays in its club, and only members change it"
  renamed = Print { ..bos_turn(), title: "Field" }
  expect by("ann").saves_print(renamed) is none and by("di").saves_print(renamed) == rule
  moving = by("ann").edits(current => {
    current.save_club("larks", owls(["ann"]))
    current.save_print("meadow", "larks", bos_turn())
  })

  expect moving == rule
}

test "only the host starts or deletes a print" {
  user_id = each("ann", "bo")
  rule = if user_id == "ann" { none } else { some("only the host starts or deletes a print") }
  expect by(user_id).edits(current => current.start("new", "owls", unprinted())) == rule
  expect by(user_id).edits(current => current.prints.remove("blank")) == rule
}

// The sample has three on the press, and one that's finished.
test "a print only starts if its club's press has room" {
  added = each(47, 48)
  broken = by("ann").edits(current => {
    for i in 0..added { current.start("new {i}", "owls", unprinted()) }
  })

  rule = "a print only starts if its club's press has room"
  expect broken == if added == 48 { some(rule) } else { none }
}

test "a print's target and inks never change" {
  var changed = bos_turn()
  if each(true, false) { changed.design.target[0] = 0 } else { changed.design.inks.push(:umber) }
  expect by("ann").saves_print(changed) == "a print's target and inks never change"
}

test "a finished print never changes" {
  expect by("ann").saves_print(bos_turn(), "done") == "a finished print never changes"
}

test "printed layers never change or change order" {
  (lemon, sky) = (layer(:lemon, [0]), layer(:sky, [0]))
  layers: List<Layer> =
    each([sky, lemon], [lemon], [lemon, layer(:sky, [0, 1])], [layer(:rose, []), lemon, sky])
  expect by("bo").saves_print(Print { ..at_stage(turn_of("ed")), layers })
    == "printed layers never change or change order"
}

test "only the member whose turn it is can print" {
  rule = "only the member whose turn it is can print"
  expect by("bo").saves_print(with_new_layers([layer(:rose, [0])])) is none
  expect by("ann").saves_print(with_new_layers([layer(:rose, [0], each("ann", "bo"))])) == rule
  expect by("bo").saves_print(with_new_layers([layer(:rose, [0], "ann")])) == rule
  expect by("bo").saves_print(with_new_layers([layer(:rose, [0]), layer(:teal, [0])])) == rule
  expect by("ann").saves_print(bos_turn(), "new") == rule
}

test "a carved cell never takes ink again" {
  expect by("bo").saves_print(with_new_layers([layer(:rose, [0, 1])])) is none
  expect by("bo").saves_print(with_new_layers([layer(:rose, [1, 2])]))
    == "a carved cell never takes ink again"
}

test "only the host's inks are printed, each once" {
  added = layer(each(Ink.lemon, Ink.sky, Ink.umber), [0])
  expect by("bo").saves_print(with_new_layers([added]))
    == "only the host's inks are printed, each once"
}

test "for two days, only its player or the host ends a turn" {
  waited = each(0s, 1h, 48h - 1ms, 48h, 1000h)
  rule = "for two days, only its player or the host ends a turn"
  skipped = at_stage(turn_of("ed", waited: waited))
  expect by(each("bo", "ann"), waited).saves_print(skipped) is none
  expect by("ed", waited).saves_print(skipped) == if waited < 48h { some(rule) } else { none }
  expect by("ed", waited).saves_print(at_stage(:finished(Moment.epoch() + waited))) == rule
}

test "the turn's number goes up with each turn or layer" {
  same_turn = Print { ..bos_turn(), layers: bos_turn().layers + [layer(:rose, [0])] }
  changed = each(same_turn, at_stage(turn_of("ed", 3)), at_stage(turn_of("ed", 2)))
  expect by("bo").saves_print(changed) == "the turn's number goes up with each turn or layer"
}

test "a turn's two days run from when it begins" {
  rule = "a turn's two days run from when it begins"
  expect by("bo", waited: 1h).saves_print(at_stage(turn_of("ed", waited: each(0s, 2h)))) == rule
  expect by("ann", waited: 1h).saves_print(unprinted(), "new") == rule
}

test "the turn goes to the next member in the relay" {
  expect by("ann").saves_print(at_stage(turn_of(each("ann", "bo"))))
    == "the turn goes to the next member in the relay"
}

test "a print ends with its inks or block, or by its host" {
  (rule, finished) =
    ("a print ends with its inks or block, or by its host", Stage.finished(Moment.epoch()))
  expect by("ann").saves_print(at_stage(finished)) is none
  expect by("bo").saves_print(at_stage(finished)) == rule

  cut_count = each(15, 16)
  layers = bos_turn().layers + [layer(:rose, List.filled_by(cut_count, cell => cell))]
  (due, undue) = if cut_count == 16 { (finished, turn_of("ed")) } else { (turn_of("ed"), finished) }
  expect by("bo").saves_print(Print { ..at_stage(due), layers }) is none
  expect by("bo").saves_print(Print { ..at_stage(undue), layers }) == rule

  last_ink = Print { ..one_ink_left(), layers: one_ink_left().layers + [layer(:rose, [0])] }
  expect by("bo").saves_print(Print { ..last_ink, stage: finished }, "late") is none
  expect by("bo").saves_print(Print { ..last_ink, stage: turn_of("ed") }, "late") == rule
}

test "a print that has ink only goes with its club" {
  expect by("ann").edits(current => current.prints.remove(each("meadow", "done")))
    == "a print that has ink only goes with its club"
}

test "the turn is with someone who is in the club" {
  rule = "the turn is with someone who is in the club"
  expect by("ann").saves_club(with_new_link(["ann", "bo"])) is none
  expect by("ann").saves_club(with_new_link(["ann", "ed"])) == rule
  expect by("ann").saves_print(at_stage(turn_of("di")))
    == "the turn goes to the next member in the relay"
  strangers = Print { ..unprinted(), stage: turn_of("di") }
  expect by("ann").edits(current => current.start("new", "owls", strangers)) == rule
}

// ## Pins

fn pin_by(author_id: Str) -> Pin {
  steps = [step_of(:rose, [1]), step_of(:teal, [2])]
  Pin { id: "{author_id}'s", author_id, note: "", steps, pinned_at: Moment.epoch() }
}

fn with_pins(pins: List<Pin>) -> Print { Print { ..bos_turn(), pins } }

// The club has grown by 20, whose ids are "0" to "19", and the meadow has been `saved` for an hour.
fn an_hour_after(saved: Print, user_id: Str) -> Attempt {
  var attempt = by(user_id, waited: 1h)
  attempt.before.save_club("owls", owls(["ann", "bo", "ed"] + List.filled_by(20, i => "{i}")))
  attempt.before.save_print("meadow", "owls", saved)
  attempt
}

fn new_pin_by(author_id: Str) -> Pin {
  Pin { ..pin_by(author_id), id: "new", pinned_at: Moment.epoch() + 1h }
}

// Bo has printed rose.
fn after_rose(pins: List<Pin>) -> Print {
  layers = bos_turn().layers + [layer(:rose, [0])]
  Print { ..at_stage(turn_of("ed", waited: 1h)), layers, pins }
}

test "nobody pins or edits a pin in someone else's name" {
  (rule, eds) = ("nobody pins or edits a pin in someone else's name", pin_by("ed"))
  up = with_pins([eds])
  expect an_hour_after(bos_turn(), "ed").saves_print(with_pins([new_pin_by("ed")])) is none
  expect an_hour_after(bos_turn(), "ann").saves_print(with_pins([new_pin_by("ed")])) == rule
  expect an_hour_after(bos_turn(), "ed").saves_print(with_pins([eds])) == rule

  edited = each(
    Pin { ..eds, note: "Forged" },
    Pin { ..eds, steps: eds.steps[1..] },
    Pin { ..eds, author_id: "bo" },
    Pin { ..eds, pinned_at: Moment.epoch() + 1h },
  )
  expect an_hour_after(up, "ann").saves_print(with_pins([edited])) == rule

  carried = Pin { ..eds, steps: eds.steps[1..] }
  expect an_hour_after(up, "bo").saves_print(after_rose([carried])) is none
  expect an_hour_after(up, "bo").saves_print(after_rose([Pin { ..carried, note: "Forged" }]))
    == rule
}

test "only its author or the host takes a pin down" {
  up = with_pins([pin_by("ed")])
  expect an_hour_after(up, each("ed", "ann")).saves_print(bos_turn()) is none
  expect an_hour_after(up, "bo").saves_print(after_rose([])) is none
  expect an_hour_after(up, "bo").saves_print(each(bos_turn(), at_stage(turn_of("ed", waited: 1h))))
    == "only its author or the host takes a pin down"
}

fn with_taken_down(pin: Pin, taker_id: Str, ago: Duration) -> Print {
  Print {
    ..bos_turn(),
    taken_down: [TakenDown { pin, taker_id, taken_at: Moment.epoch() + 1h - ago }],
  }
}

// Bo has printed rose, and left the pins that are down as they are in `changed`.
fn down_after_rose(changed: Print) -> Print {
  Print { ..after_rose([]), taken_down: changed.taken_down }
}

test "only its taker puts a pin back, unaltered and within ten minutes" {
  (rule, eds) = ("nobody pins or edits a pin in someone else's name", pin_by("ed"))
  down = with_taken_down(eds, "ann", 10m - 1ms)
  expect an_hour_after(down, "ann").saves_print(with_pins([eds])) is none
  expect an_hour_after(down, each("ed", "bo")).saves_print(with_pins([eds])) == rule
  expect an_hour_after(with_taken_down(eds, "ann", 10m), "ann").saves_print(with_pins([eds]))
    == rule

  edited = each(Pin { ..eds, note: "Forged" }, Pin { ..eds, steps: eds.steps[1..] })
  expect an_hour_after(down, "ann").saves_print(with_pins([edited])) == rule
}

test "a pin that's down is kept as it was, for its taker" {
  (rule, eds) = ("a pin that's down is kept as it was, for its taker", pin_by("ed"))
  (carried, forged) = (Pin { ..eds, steps: eds.steps[1..] }, Pin { ..eds, note: "Forged" })
  down = with_taken_down(eds, "ann", 0s)
  expect an_hour_after(with_pins([eds]), "ann").saves_print(down) is none
  for slip in [
    with_taken_down(forged, "ann", 0s),
    with_taken_down(eds, "ed", 0s),
    with_taken_down(eds, "ann", 1m),
    Print { ..down, pins: [eds] },
  ] {
    expect an_hour_after(with_pins([eds]), "ann").saves_print(slip) == rule
  }

  expect an_hour_after(down, "ann").saves_print(with_taken_down(carried, "ann", 0s)) == rule
  expect an_hour_after(down, "bo").saves_print(down_after_rose(with_taken_down(carried, "ann", 0s)))
    is none
  for slip in [
    with_taken_down(forged, "ann", 0s),
    with_taken_down(carried, "bo", 0s),
    with_taken_down(carried, "ann", 1m),
  ] {
    expect an_hour_after(down, "bo").saves_print(down_after_rose(slip)) == rule
  }

  ready_made = Print { ..unprinted(), taken_down: down.taken_down }
  expect by("ann").edits(current => current.start("new", "owls", ready_made)) == rule
}

test "a pin's author is in the club" {
  smaller = with_new_link(["ann", "bo"])
  expect an_hour_after(with_pins([pin_by("bo")]), "ann").saves_club(smaller) is none
  expect an_hour_after(with_pins([pin_by("ed")]), "ann").saves_club(smaller)
    == "a pin's author is in the club"
}

test "a print on the press has up to 20 printable pins, one each" {
  up = with_pins([pin_by("ed")])
  rule = "a print on the press has up to 20 printable pins, one each"
  (eds, twenty) = (new_pin_by("ed"), List.filled_by(20, i => pin_by("{i}")))
  expect an_hour_after(with_pins(twenty[1..]), "ed").saves_print(with_pins(twenty[1..] + [eds]))
    is none
  expect an_hour_after(with_pins(twenty), "ed").saves_print(with_pins(twenty + [eds])) == rule
  expect an_hour_after(up, "ed").saves_print(with_pins([pin_by("ed"), eds])) == rule
  expect an_hour_after(up, "bo").saves_print(after_rose([pin_by("ed")])) == rule

  finished = Print { ..up, stage: :finished(Moment.epoch() + 1h) }
  expect an_hour_after(up, "ann").saves_print(finished) == rule

  unprintable = Pin {
    ..eds,
    steps: each([], [step_of(:sky, [])], [step_of(:rose, all_cells(16)), step_of(:teal, [])]),
  }

  expect an_hour_after(bos_turn(), "ed").saves_print(with_pins([unprintable])) == rule
}

// ## Tallies

test "a tally counts just its account's new clubs and prints" {
  slip = each(0..8)
  broken = by("ann").edits(current => match slip {
    0 => current.save_club("larks", owls(["ann"]))
    1 => current.save_print("new", "owls", unprinted())
    2 => {
      current.start("new", "owls", unprinted())
      current.save_print("uncounted", "owls", unprinted())
    }
    3 => {
      current.save_print("new", "owls", unprinted())
      current.prints.remove("blank")
    }
    4 => {
      current.prints.remove("blank")
      current.set_tally("ann", Tally { prints: 149 })
    }
    5 => current.set_tally("ann", Tally { prints: 151 })
    6 => current.tallies.remove(("ann", time.date(Moment.epoch())))
    else => current.set_tally("di", Tally {})
  })

  expect broken == "a tally counts just its account's new clubs and prints"
}

test "an account keeps to its limits for the day" {
  extra = each(0, 1)
  rule = if extra == 1 { some("an account keeps to its limits for the day") } else { none }
  founding = by("di").edits(current => {
    for i in 0..=extra {
      current.save_club("new {i}", Club { ..owls(["di"]), host_id: "di" })
    }

    current.set_tally("di", Tally { clubs: 20 + extra, prints: 7 })
  })

  anns_turn = Print { ..unprinted(), stage: turn_of("ann") }
  starting = by("ann").edits(current => {
    for i in 0..50 + extra {
      current.start("new {i}", ["owls", "wrens"][i % 2], anns_turn)
    }
  })

  expect founding == rule and starting == rule
}
