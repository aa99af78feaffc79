// These tests break each rule in `State.rules` on purpose. The mutations never do, so nothing else
// would notice if a rule were weakened or removed.
import ../share/design { Design }
import ../share/inks { Ink }
import ../share/press { Impression, meadow }
import ../share/trial { all_cells, step_of }
import ./invitation_code { fixed_code }
import ./print { Layer, Pin, Stage, TakenDown, Turn }

// Ann hosts a club that Bo and Ed are in. It's Bo's turn at three prints, and a fourth is finished.
// Ann is alone in a second club, which Bo has left, and which has one finished print. Today Di has
// founded 19 clubs and started 7 prints, and Ann has started 150.
fn sample_state() -> State {
  var sample = State {}
  sample.save_club("owls", owls(["ann", "bo", "ed"]))
  sample.save_print("meadow", "owls", bos_turn())
  sample.save_print("late", "owls", one_ink_left())
  sample.save_print("blank", "owls", unprinted())
  sample.save_print("done", "owls", Print { ..bos_turn(), stage: :finished(Moment.epoch()) })
  sample.save_club("wrens", left_by(["bo"], owls(["ann"])))
  sample.save_print("solo", "wrens", at_stage(:finished(Moment.epoch())))
  sample.set_tally("di", Tally { clubs: 19, prints: 7 })
  sample.set_tally("ann", Tally { prints: 150 })
  sample
}

fn State.set_tally(edit self, user_id: Str, tally: Tally) {
  @save_tally(user_id, Moment.epoch(), tally)
}

// Ann starts a print, and it's counted.
fn State.start(edit self, id: Str, club_id: Str, take print: Print) {
  @save_print(id, club_id, print)
  @set_tally("ann", Tally { prints: @tally("ann", Moment.epoch()).prints + 1 })
}

// Returns the name of the rule that stops `user_id` from making this edit, if any does. Bo's turns
// have `waited` that long.
fn broken_rule(
  user_id: Str,
  role: Int = 0,
  waited: Duration = 0s,
  make_edit: fn(edit State),
) -> Text? {
  before = sample_state()
  var after = copy before, tx = saved_state.fake_tx(user_id, Moment.epoch() + waited, role)
  make_edit(edit after)
  saved_state.run_rules(before, after, edit tx)
  tx.broken_rule.map(rule => "{rule.text()}")
}

fn is_allowed(user_id: Str, role: Int = 0, make_edit: fn(edit State)) -> Bool {
  broken_rule(user_id, role, 0s, make_edit) is none
}

fn owls(relay: List<Text>) -> Club {
  Club { name: "Owls", host_id: "ann", relay, invitation_code: fixed_code("code") }
}

fn with_new_link(relay: List<Text>) -> Club {
  Club { ..owls(relay), invitation_code: fixed_code("new") }
}

fn left_by(leavers: [Text], club: Club) -> Club { Club { ..club, leavers: Set.of(leavers) } }

fn layer(ink: Ink, carved: [Int], printer_id: Str = "bo") -> Layer {
  impression = Impression { ink, carved: Set.of(carved) }
  Layer { impression, printer_id, note: "", printed_at: Moment.epoch() }
}

fn unprinted() -> Print {
  design = Design { ..meadow(), inks: [:lemon, :sky, :rose, :teal] }
  turn = Turn { member_id: "bo", number: 3, since: Moment.epoch() }
  Print { title: "Meadow", design, stage: :on_press(turn) }
}

fn bos_turn() -> Print {
  Print { ..unprinted(), layers: [layer(:lemon, [0]), layer(:sky, [0])] }
}

fn one_ink_left() -> Print {
  Print { ..bos_turn(), design: Design { ..meadow(), inks: [:lemon, :sky, :rose] } }
}

fn may_put(user_id: Str, changed: Print) -> Bool {
  is_allowed(user_id, current => current.save_print("meadow", "owls", changed))
}

fn rule_against(user_id: Str, changed: Print, waited: Duration = 0s) -> Text? {
  broken_rule(user_id, waited: waited, current => current.save_print("meadow", "owls", changed))
}

fn turn_of(member_id: Str, number: Int = 4, waited: Duration = 0s) -> Stage {
  :on_press(Turn { member_id, number, since: Moment.epoch() + waited })
}

fn at_stage(stage: Stage) -> Print { Print { ..bos_turn(), stage } }

fn rule_against_layers(user_id: Str, layers: List<Layer>) -> Text? {
  rule_against(user_id, Print { ..at_stage(turn_of("ed")), layers })
}

fn rule_against_adding(user_id: Str, added: List<Layer>) -> Text? {
  rule_against_layers(user_id, bos_turn().layers + added)
}

fn may_save(user_id: Str, changed: Club) -> Bool {
  is_allowed(user_id, current => current.save_club("owls", changed))
}

test "only staff can set someone else's name" {
  expect is_allowed("ann", current => current.names.put("ann", "Ann"))
  expect not is_allowed("bo", current => current.names.put("ann", "Ann"))
  expect is_allowed("bo", Role.staff.rank(), current => current.names.put("ann", "Ann"))
}

test "each person decides about their own mail" {
  expect is_allowed("bo", current => current.unreminded.put("bo", true))
  expect not is_allowed("ann", current => current.unreminded.put("bo", true))
}

test "nobody is put in a club by someone else" {
  expect may_save("cy", owls(["ann", "bo", "ed", "cy"]))
  expect not may_save("ann", with_new_link(["ann", "bo", "cy"]))
  expect broken_rule("ann", current => current.save_club("new", owls(["ann", "cy"])))
    == "nobody is put in a club by someone else"
}

test "only its host runs a club" {
  club = owls(["ann", "bo", "ed"])
  changed = each(
    Club { ..club, name: "Larks" },
    Club { ..club, host_id: "bo" },
    Club { ..club, invitation_code: fixed_code("other") },
  )
  expect may_save("ann", changed) and not may_save("bo", changed)
  without_ed = left_by(["ed"], owls(["ann", "bo"]))
  expect may_save("ed", without_ed)
  expect broken_rule("bo", current => current.save_club("owls", without_ed))
    == "only its host runs a club"
  expect broken_rule("bo", current => current.clubs.remove("owls")) == "only its host runs a club"
}

test "nobody but the host chooses their own place in the relay" {
  expect not may_save("ed", owls(["ann", "ed", "bo"]))
  expect not may_save("cy", owls(["cy", "ann", "bo", "ed"]))
  expect may_save("ann", owls(["ann", "ed", "bo"]))
}

test "a club only closes once its host is alone" {
  expect broken_rule("ann", current => current.clubs.remove("owls"))
    == "a club only closes once its host is alone"
}

test "a closed club leaves no prints behind" {
  expect broken_rule("ann", current => current.clubs.remove("wrens"))
    == "a closed club leaves no prints behind"
  expect is_allowed("ann", current => {
    current.clubs.remove("wrens")
    current.prints.remove("solo")
  })
}

test "removing a member replaces the invitation link" {
  expect broken_rule("ann", current => current.save_club("owls", owls(["ann", "bo"])))
    == "removing a member replaces the invitation link"
  expect may_save("ann", with_new_link(["ann", "bo"]))
}

test "a link's leavers are those who left while it was current" {
  (user_id, club_id, changed) = each(
    ("ed", "owls", owls(["ann", "bo"])),
    ("ed", "owls", left_by(["ed", "di"], owls(["ann", "bo"]))),
    ("ann", "owls", left_by(["ed"], owls(["ann", "bo", "ed"]))),
    ("ann", "wrens", owls(["ann"])),
    ("ann", "wrens", left_by(["bo"], with_new_link(["ann"]))),
    ("ann", "larks", left_by(["bo"], owls(["ann"]))),
  )
  expect broken_rule(user_id, current => current.save_club(club_id, changed))
    == "a link's leavers are those who left while it was current"
  expect is_allowed("ann", current => current.save_club("wrens", with_new_link(["ann"])))
}

test "a link's leavers don't come back by it" {
  expect is_allowed("cy", current => current.save_club("wrens", left_by(["bo"], owls([
    "ann", "cy",
  ]))))
  expect broken_rule("bo", current => current.save_club("wrens", left_by(["bo"], owls([
    "ann", "bo",
  ])))) == "a link's leavers don't come back by it"
}

test "nobody joins a club while its host is disabled" {
  is_disabled = each(true, false)
  var tx = saved_state.fake_tx("cy", Moment.epoch())
  host_id = members.add_account(edit tx, "ann", members.no_password(), database).id
  if is_disabled {
    members.disable(edit tx, host_id, members.allowed_by_app(), database)
  }

  club = Club { ..owls([host_id]), host_id }
  var before = State {}
  before.save_club("owls", club)
  var after = copy before
  after.save_club("owls", Club { ..club, relay: [host_id, "cy"] })
  saved_state.run_rules(before, after, edit tx)
  expect tx.broken_rule.map(rule => "{rule.text()}")
    == if is_disabled { some("nobody joins a club while its host is disabled") } else { none }
}

test "no club is handed to a disabled account, though one that has it keeps it" {
  (is_disabled, was_host) = (each(true, false), each(true, false))
  var tx = saved_state.fake_tx("ann", Moment.epoch())
  bo_id = members.add_account(edit tx, "bo", members.no_password(), database).id
  if is_disabled {
    members.disable(edit tx, bo_id, members.allowed_by_app(), database)
  }

  // Ann either leaves Bo's club, or hands him hers.
  (anns, bos) = (owls(["ann", bo_id]), Club { ..owls(["ann", bo_id]), host_id: bo_id })
  var before = State {}
  before.save_club("owls", if was_host { bos } else { anns })
  var after = copy before
  after.save_club("owls", if was_host { left_by(["ann"], bos.without("ann")) } else { bos })
  saved_state.run_rules(before, after, edit tx)
  expect tx.broken_rule.map(rule => "{rule.text()}")
    == if is_disabled and not was_host {
      some("no club is handed to a disabled account")
    } else {
      none
    }
}

test "a club's host is in it, and nobody is in it twice" {
  changed = with_new_link(each(["bo", "ed"], ["ann", "bo", "bo"]))
  expect broken_rule("ann", current => current.save_club("owls", changed))
    == "a club's host is in it, and nobody is in it twice"
}

test "a print stays in its club, and only members change it" {
  renamed = Print { ..bos_turn(), title: "Field" }
  expect may_put("ann", renamed) and not may_put("di", renamed)
  moving = broken_rule("ann", current => {
    current.save_club("larks", owls(["ann"]))
    current.save_print("meadow", "larks", bos_turn())
  })

  expect moving == "a print stays in its club, and only members change it"
}

test "only the host starts or deletes a print" {
  user_id = each("ann", "bo")
  rule = if user_id == "ann" { none } else { some("only the host starts or deletes a print") }
  expect broken_rule(user_id, current => current.start("new", "owls", unprinted())) == rule
  expect broken_rule(user_id, current => current.prints.remove("blank")) == rule
}

// The sample has three on the press, and one that's finished.
test "a print only starts if its club's press has room" {
  added = each(47, 48)
  broken = broken_rule("ann", current => {
    for i in 0..added { current.start("new {i}", "owls", unprinted()) }
  })

  rule = "a print only starts if its club's press has room"
  expect broken == if added == 48 { some(rule) } else { none }
}

test "a tally counts just its account's new clubs and prints" {
  slip = each(0..8)
  broken = broken_rule("ann", current => match slip {
    0 => current.save_club("larks", owls(["ann"]))
    1 => current.save_print("new", "owls", unprinted())
    2 => {
      current.start("new", "owls", unprinted())
      current.save_print("uncounted", "owls", unprinted())
    }
    3 => {
      current.save_print("new", "owls", unprinted())
      current.prints.remove("blank")
    }
    4 => {
      current.prints.remove("blank")
      current.set_tally("ann", Tally { prints: 149 })
    }
    5 => current.set_tally("ann", Tally { prints: 151 })
    6 => current.tallies.remove(("ann", time.date(Moment.epoch())))
    else => current.set_tally("di", Tally {})
  })

  expect broken == "a tally counts just its account's new clubs and prints"
}

test "an account keeps to its limits for the day" {
  extra = each(0, 1)
  rule = if extra == 1 { some("an account keeps to its limits for the day") } else { none }
  founding = broken_rule("di", current => {
    for i in 0..=extra {
      current.save_club("new {i}", Club { ..owls(["di"]), host_id: "di" })
    }

    current.set_tally("di", Tally { clubs: 20 + extra, prints: 7 })
  })

  anns_turn = Print { ..unprinted(), stage: turn_of("ann") }
  starting = broken_rule("ann", current => {
    for i in 0..50 + extra {
      current.start("new {i}", ["owls", "wrens"][i % 2], anns_turn)
    }
  })

  expect founding == rule and starting == rule
}

test "a print's target and inks never change" {
  var changed = bos_turn()
  if each(true, false) { changed.design.target[0] = 0 } else { changed.design.inks.push(:umber) }
  expect not may_put("ann", changed)
}

test "a finished print never changes" {
  expect not is_allowed("ann", current => current.save_print("done", "owls", bos_turn()))
}

test "printed layers never change or change order" {
  (lemon, sky) = (layer(:lemon, [0]), layer(:sky, [0]))
  layers: List<Layer> =
    each([sky, lemon], [lemon], [lemon, layer(:sky, [0, 1])], [layer(:rose, []), lemon, sky])
  expect rule_against_layers("bo", layers) == "printed layers never change or change order"
}

test "only the member whose turn it is can print" {
  rule = "only the member whose turn it is can print"
  expect rule_against_adding("bo", [layer(:rose, [0])]) is none
  expect rule_against_adding("ann", [layer(:rose, [0], each("ann", "bo"))]) == rule
  expect rule_against_adding("bo", [layer(:rose, [0], "ann")]) == rule
  expect rule_against_adding("bo", [layer(:rose, [0]), layer(:teal, [0])]) == rule
  expect broken_rule("ann", current => current.save_print("new", "owls", bos_turn())) == rule
}

test "a carved cell never takes ink again" {
  expect rule_against_adding("bo", [layer(:rose, [0, 1])]) is none
  expect rule_against_adding("bo", [layer(:rose, [1, 2])]) == "a carved cell never takes ink again"
}

test "only the host's inks are printed, each once" {
  added = layer(each(Ink.lemon, Ink.sky, Ink.umber), [0])
  expect rule_against_adding("bo", [added]) == "only the host's inks are printed, each once"
}

test "for two days, only its player or the host ends a turn" {
  waited = each(0s, 1h, 48h - 1ms, 48h, 1000h)
  rule = "for two days, only its player or the host ends a turn"
  skipped = at_stage(turn_of("ed", waited: waited))
  expect rule_against(each("bo", "ann"), skipped, waited) is none
  expect rule_against("ed", skipped, waited) == if waited < 48h { some(rule) } else { none }
  expect rule_against("ed", at_stage(:finished(Moment.epoch() + waited)), waited) == rule
}

test "the turn's number goes up with each turn or layer" {
  same_turn = Print { ..bos_turn(), layers: bos_turn().layers + [layer(:rose, [0])] }
  changed = each(same_turn, at_stage(turn_of("ed", 3)), at_stage(turn_of("ed", 2)))
  expect rule_against("bo", changed) == "the turn's number goes up with each turn or layer"
}

test "a turn's two days run from when it begins" {
  rule = "a turn's two days run from when it begins"
  expect rule_against("bo", at_stage(turn_of("ed", waited: each(0s, 2h))), 1h) == rule
  expect broken_rule("ann", waited: 1h, current => current.save_print("new", "owls", unprinted()))
    == rule
}

test "the turn goes to the next member in the relay" {
  expect rule_against("ann", at_stage(turn_of(each("ann", "bo"))))
    == "the turn goes to the next member in the relay"
}

test "a print ends with its inks or block, or by its host" {
  (rule, finished) =
    ("a print ends with its inks or block, or by its host", Stage.finished(Moment.epoch()))
  expect rule_against("ann", at_stage(finished)) is none
  expect rule_against("bo", at_stage(finished)) == rule

  cut_count = each(15, 16)
  layers = bos_turn().layers + [layer(:rose, List.filled_by(cut_count, cell => cell))]
  (due, undue) = if cut_count == 16 { (finished, turn_of("ed")) } else { (turn_of("ed"), finished) }
  expect rule_against("bo", Print { ..at_stage(due), layers }) is none
  expect rule_against("bo", Print { ..at_stage(undue), layers }) == rule

  expect rule_against_last_ink(finished) is none and rule_against_last_ink(turn_of("ed")) == rule
}

fn rule_against_last_ink(stage: Stage) -> Text? {
  layers = one_ink_left().layers + [layer(:rose, [0])]
  broken_rule("bo", current => current.save_print("late", "owls", Print {
    ..one_ink_left(),
    layers,
    stage,
  }))
}

test "a print that has ink only goes with its club" {
  expect not is_allowed("ann", current => current.prints.remove(each("meadow", "done")))
}

test "the turn is with someone who is in the club" {
  expect may_save("ann", with_new_link(["ann", "bo"]))
  expect not may_save("ann", with_new_link(["ann", "ed"]))
  expect not may_put("ann", at_stage(turn_of("di")))
  strangers = Print { ..unprinted(), stage: turn_of("di") }
  expect broken_rule("ann", current => current.start("new", "owls", strangers))
    == "the turn is with someone who is in the club"
}

fn pin_by(author_id: Str) -> Pin {
  steps = [step_of(:rose, [1]), step_of(:teal, [2])]
  Pin { id: "{author_id}'s", author_id, note: "", steps, pinned_at: Moment.epoch() }
}

fn with_pins(pins: List<Pin>) -> Print { Print { ..bos_turn(), pins } }

// The club has grown by 20, whose ids are "0" to "19". An hour after `pins` went up on the meadow,
// `user_id` makes an edit.
fn rule_after_pinning(pins: List<Pin>, user_id: Str, make_edit: fn(edit State)) -> Text? {
  rule_an_hour_after(with_pins(pins), user_id, make_edit)
}

fn rule_an_hour_after(saved: Print, user_id: Str, make_edit: fn(edit State)) -> Text? {
  var before = sample_state()
  before.save_club("owls", owls(["ann", "bo", "ed"] + List.filled_by(20, i => "{i}")))
  before.save_print("meadow", "owls", saved)
  var after = copy before, tx = saved_state.fake_tx(user_id, Moment.epoch() + 1h)
  make_edit(edit after)
  saved_state.run_rules(before, after, edit tx)
  tx.broken_rule.map(rule => "{rule.text()}")
}

fn rule_against_pins(pins: List<Pin>, user_id: Str, changed: Print) -> Text? {
  rule_after_pinning(pins, user_id, current => current.save_print("meadow", "owls", changed))
}

fn new_pin_by(author_id: Str) -> Pin {
  Pin { ..pin_by(author_id), id: "new", pinned_at: Moment.epoch() + 1h }
}

// Bo has printed rose.
fn after_rose(pins: List<Pin>) -> Print {
  layers = bos_turn().layers + [layer(:rose, [0])]
  Print { ..at_stage(turn_of("ed", waited: 1h)), layers, pins }
}

test "nobody pins or edits a pin in someone else's name" {
  (rule, eds) = ("nobody pins or edits a pin in someone else's name", pin_by("ed"))
  expect rule_against_pins([], "ed", with_pins([new_pin_by("ed")])) is none
  expect rule_against_pins([], "ann", with_pins([new_pin_by("ed")])) == rule
  expect rule_against_pins([], "ed", with_pins([eds])) == rule

  edited = each(
    Pin { ..eds, note: "Forged" },
    Pin { ..eds, steps: eds.steps[1..] },
    Pin { ..eds, author_id: "bo" },
    Pin { ..eds, pinned_at: Moment.epoch() + 1h },
  )
  expect rule_against_pins([eds], "ann", with_pins([edited])) == rule

  carried = Pin { ..eds, steps: eds.steps[1..] }
  expect rule_against_pins([eds], "bo", after_rose([carried])) is none
  expect rule_against_pins([eds], "bo", after_rose([Pin { ..carried, note: "Forged" }])) == rule
}

test "only its author or the host takes a pin down" {
  expect rule_against_pins([pin_by("ed")], each("ed", "ann"), bos_turn()) is none
  expect rule_against_pins([pin_by("ed")], "bo", after_rose([])) is none
  expect rule_against_pins(
    [pin_by("ed")],
    "bo",
    each(bos_turn(), at_stage(turn_of("ed", waited: 1h))),
  ) == "only its author or the host takes a pin down"
}

fn rule_against_change(saved: Print, user_id: Str, changed: Print) -> Text? {
  rule_an_hour_after(saved, user_id, current => current.save_print("meadow", "owls", changed))
}

fn with_taken_down(pin: Pin, taker_id: Str, ago: Duration) -> Print {
  Print {
    ..bos_turn(),
    taken_down: [TakenDown { pin, taker_id, taken_at: Moment.epoch() + 1h - ago }],
  }
}

// Bo prints rose, and leaves the pins that are down as they are in `changed`.
fn rule_against_layer(saved: Print, changed: Print) -> Text? {
  rule_against_change(saved, "bo", Print { ..after_rose([]), taken_down: changed.taken_down })
}

test "only its taker puts a pin back, unaltered and within ten minutes" {
  (rule, eds) = ("nobody pins or edits a pin in someone else's name", pin_by("ed"))
  down = with_taken_down(eds, "ann", 10m - 1ms)
  expect rule_against_change(down, "ann", with_pins([eds])) is none
  expect rule_against_change(down, each("ed", "bo"), with_pins([eds])) == rule
  expect rule_against_change(with_taken_down(eds, "ann", 10m), "ann", with_pins([eds])) == rule

  edited = each(Pin { ..eds, note: "Forged" }, Pin { ..eds, steps: eds.steps[1..] })
  expect rule_against_change(down, "ann", with_pins([edited])) == rule
}

test "a pin that's down is kept as it was, for its taker" {
  (rule, eds) = ("a pin that's down is kept as it was, for its taker", pin_by("ed"))
  (carried, forged) = (Pin { ..eds, steps: eds.steps[1..] }, Pin { ..eds, note: "Forged" })
  down = with_taken_down(eds, "ann", 0s)
  expect rule_against_pins([eds], "ann", down) is none
  for slip in [
    with_taken_down(forged, "ann", 0s),
    with_taken_down(eds, "ed", 0s),
    with_taken_down(eds, "ann", 1m),
    Print { ..down, pins: [eds] },
  ] {
    expect rule_against_pins([eds], "ann", slip) == rule
  }

  expect rule_against_change(down, "ann", with_taken_down(carried, "ann", 0s)) == rule
  expect rule_against_layer(down, with_taken_down(carried, "ann", 0s)) is none
  for slip in [
    with_taken_down(forged, "ann", 0s),
    with_taken_down(carried, "bo", 0s),
    with_taken_down(carried, "ann", 1m),
  ] {
    expect rule_against_layer(down, slip) == rule
  }

  ready_made = Print { ..unprinted(), taken_down: down.taken_down }
  expect broken_rule("ann", current => current.start("new", "owls", ready_made)) == rule
}

test "a pin's author is in the club" {
  smaller = with_new_link(["ann", "bo"])
  expect rule_after_pinning([pin_by("bo")], "ann", current => current.save_club("owls", smaller))
    is none
  expect rule_after_pinning([pin_by("ed")], "ann", current => current.save_club("owls", smaller))
    == "a pin's author is in the club"
}

test "a print on the press has up to 20 printable pins, one each" {
  rule = "a print on the press has up to 20 printable pins, one each"
  (eds, twenty) = (new_pin_by("ed"), List.filled_by(20, i => pin_by("{i}")))
  expect rule_against_pins(twenty[1..], "ed", with_pins(twenty[1..] + [eds])) is none
  expect rule_against_pins(twenty, "ed", with_pins(twenty + [eds])) == rule
  expect rule_against_pins([pin_by("ed")], "ed", with_pins([pin_by("ed"), eds])) == rule
  expect rule_against_pins([pin_by("ed")], "bo", after_rose([pin_by("ed")])) == rule

  finished = Print { ..with_pins([pin_by("ed")]), stage: :finished(Moment.epoch() + 1h) }
  expect rule_against_pins([pin_by("ed")], "ann", finished) == rule

  unprintable = Pin {
    ..eds,
    steps: each([], [step_of(:sky, [])], [step_of(:rose, all_cells(16)), step_of(:teal, [])]),
  }

  expect rule_against_pins([], "ed", with_pins([unprintable])) == rule
}
