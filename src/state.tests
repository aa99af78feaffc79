// These tests break each rule in `State.rules` on purpose. The mutations never do, so nothing else
// would notice if a rule were weakened or removed.
import ../share/design { Design }
import ../share/inks { Ink }
import ../share/press { Impression, meadow }
import ./print { Layer, Stage, Turn }

// Ann hosts a club that Bo and Ed are in. It's Bo's turn at two prints, and a third is finished.
fn sample_state() -> State {
  var sample = State {}
  sample.save_club("owls", owls(["ann", "bo", "ed"]))
  sample.save_print("meadow", "owls", bos_turn())
  sample.save_print("blank", "owls", unprinted())
  sample.save_print("done", "owls", Print { ..bos_turn(), stage: :finished(Moment.epoch()) })
  sample
}

// Returns the name of the rule that stops `user_id` from making this edit, if any does.
fn broken_rule(user_id: Str, role: Int = 0, make_edit: fn(edit State)) -> Text? {
  before = sample_state()
  var after = copy before, tx = saved_state.fake_tx(user_id, Moment.epoch(), role)
  make_edit(edit after)
  saved_state.run_rules(before, after, edit tx)
  tx.broken_rule.map(rule => "{rule.text()}")
}

fn is_allowed(user_id: Str, role: Int = 0, make_edit: fn(edit State)) -> Bool {
  broken_rule(user_id, role, make_edit) is none
}

fn owls(relay: List<Text>) -> Club {
  Club { name: "Owls", host_id: "ann", relay, invitation_code: "code" }
}

fn layer(ink: Ink, carved: [Int], printer_id: Str = "bo") -> Layer {
  impression = Impression { ink, carved: Set.of(carved) }
  Layer { impression, printer_id, note: "", printed_at: Moment.epoch() }
}

fn unprinted() -> Print {
  design = Design { ..meadow(), inks: [:lemon, :sky, :rose, :teal] }
  turn = Turn { member_id: "bo", number: 3, since: Moment.epoch() }
  Print { title: "Meadow", design, stage: :on_press(turn) }
}

fn bos_turn() -> Print {
  Print { ..unprinted(), layers: [layer(:lemon, [0]), layer(:sky, [0])] }
}

fn may_put(user_id: Str, changed: Print) -> Bool {
  is_allowed(user_id, current => current.save_print("meadow", "owls", changed))
}

fn rule_against_layers(user_id: Str, layers: List<Layer>) -> Text? {
  broken_rule(user_id, current => current.save_print("meadow", "owls", Print {
    ..bos_turn(),
    layers,
  }))
}

fn rule_against_adding(user_id: Str, added: List<Layer>) -> Text? {
  rule_against_layers(user_id, bos_turn().layers + added)
}

fn may_save(user_id: Str, changed: Club) -> Bool {
  is_allowed(user_id, current => current.save_club("owls", changed))
}

test "only staff can set someone else's name" {
  expect is_allowed("ann", current => current.names.put("ann", "Ann"))
  expect not is_allowed("bo", current => current.names.put("ann", "Ann"))
  expect is_allowed("bo", Role.staff.rank(), current => current.names.put("ann", "Ann"))
}

test "each person decides about their own mail" {
  expect is_allowed("bo", current => current.unreminded.put("bo", true))
  expect not is_allowed("ann", current => current.unreminded.put("bo", true))
}

test "nobody is put in a club by someone else" {
  expect may_save("cy", owls(["ann", "bo", "ed", "cy"]))
  expect not may_save("ann", owls(["ann", "bo", "cy"]))
  expect not is_allowed("ann", current => current.save_club("new", owls(["ann", "cy"])))
}

test "only its host runs a club" {
  club = owls(["ann", "bo", "ed"])
  changed = each(
    Club { ..club, name: "Larks" },
    Club { ..club, host_id: "bo" },
    Club { ..club, invitation_code: "other" },
  )
  expect may_save("ann", changed) and not may_save("bo", changed)
  expect may_save("ed", owls(["ann", "bo"])) and not may_save("bo", owls(["ann", "bo"]))
  expect not is_allowed("bo", current => current.clubs.remove("owls"))
}

test "a club's host is in it, and nobody is in it twice" {
  expect not may_save("ann", owls(each(["bo", "ed"], ["ann", "bo", "bo"])))
}

test "a print stays in its club, and only members change it" {
  renamed = Print { ..bos_turn(), title: "Field" }
  expect may_put("ann", renamed) and not may_put("di", renamed)
  expect not is_allowed("ann", current => {
    current.save_club("larks", owls(["ann"]))
    current.save_print("meadow", "larks", bos_turn())
  })
}

test "only the host starts or deletes a print" {
  user_id = each("ann", "bo")
  is_host = user_id == "ann"
  expect is_allowed(user_id, current => current.save_print("new", "owls", unprinted())) == is_host
  expect is_allowed(user_id, current => current.prints.remove("blank")) == is_host
}

test "a print's target and inks never change" {
  var changed = bos_turn()
  if each(true, false) { changed.design.target[0] = 0 } else { changed.design.inks.push(:umber) }
  expect not may_put("ann", changed)
}

test "a finished print never changes" {
  expect not is_allowed("ann", current => current.save_print("done", "owls", bos_turn()))
}

test "printed layers never change or change order" {
  (lemon, sky) = (layer(:lemon, [0]), layer(:sky, [0]))
  layers: List<Layer> =
    each([sky, lemon], [lemon], [lemon, layer(:sky, [0, 1])], [layer(:rose, []), lemon, sky])
  expect rule_against_layers("bo", layers) == "printed layers never change or change order"
}

test "only the member whose turn it is can print" {
  rule = "only the member whose turn it is can print"
  expect rule_against_adding("bo", [layer(:rose, [0])]) is none
  expect rule_against_adding("ann", [layer(:rose, [0], each("ann", "bo"))]) == rule
  expect rule_against_adding("bo", [layer(:rose, [0], "ann")]) == rule
  expect rule_against_adding("bo", [layer(:rose, [0]), layer(:teal, [0])]) == rule
  expect broken_rule("ann", current => current.save_print("new", "owls", bos_turn())) == rule
}

test "a carved cell never takes ink again" {
  expect rule_against_adding("bo", [layer(:rose, [0, 1])]) is none
  expect rule_against_adding("bo", [layer(:rose, [1, 2])]) == "a carved cell never takes ink again"
}

test "only the host's inks are printed, each once" {
  added = layer(each(Ink.lemon, Ink.sky, Ink.umber), [0])
  expect rule_against_adding("bo", [added]) == "only the host's inks are printed, each once"
}

test "for two days, only its player or the host ends a turn" {
  eds_turn = Stage.on_press(Turn { member_id: "ed", number: 4, since: Moment.epoch() })
  changed = Print { ..bos_turn(), stage: each(eds_turn, :finished(Moment.epoch())) }
  expect may_put("bo", changed) and may_put("ann", changed) and not may_put("ed", changed)
}

test "a print that has ink only goes with its club" {
  expect not is_allowed("ann", current => current.prints.remove(each("meadow", "done")))
}

test "the turn is with someone who is in the club" {
  expect may_save("ann", owls(["ann", "bo"])) and not may_save("ann", owls(["ann", "ed"]))
  strangers_turn = Turn { member_id: "di", number: 4, since: Moment.epoch() }
  expect not may_put("ann", Print { ..bos_turn(), stage: :on_press(strangers_turn) })
}
