// These tests break each rule in `State.rules` on purpose. The mutations never do, so nothing else
// would notice if a rule were weakened or removed.
import ../share/press { meadow }
import ./print { Turn }

// Returns whether the rules let `user_id` make this edit, starting from a State in which Ann hosts
// a club that Bo is in, and it's Bo's turn at its one print.
fn is_allowed(user_id: Str, role: Int = 0, make_edit: fn(edit State)) -> Bool {
  var before = State {}
  before.save_club("owls", owls(["ann", "bo"]))
  before.prints.insert("meadow", Private("owls", bos_turn()))
  var after = copy before, tx = saved_state.fake_tx(user_id, Moment.epoch(), role)
  make_edit(edit after)
  saved_state.run_rules(before, after, edit tx)
  tx.broken_rule is none  // It's an Error, whose text() is the rule's message, or else its name.
}

fn owls(relay: List<Text>) -> Club {
  Club { name: "Owls", host_id: "ann", relay, invitation_code: "code" }
}

fn bos_turn() -> Print {
  turn = Turn { member_id: "bo", number: 1, since: Moment.epoch() }
  Print { title: "Meadow", design: meadow(), stage: :on_press(turn) }
}

fn may_put(user_id: Str, changed: Print) -> Bool {
  is_allowed(user_id, current => current.prints.put("meadow", Private("owls", changed)))
}

fn may_save(user_id: Str, changed: Club) -> Bool {
  is_allowed(user_id, current => current.save_club("owls", changed))
}

test "only staff can set someone else's name" {
  expect is_allowed("ann", current => current.names.put("ann", "Ann"))
  expect not is_allowed("bo", current => current.names.put("ann", "Ann"))
  expect is_allowed("bo", Role.staff.rank(), current => current.names.put("ann", "Ann"))
}

test "nobody is put in a club by someone else" {
  expect may_save("cy", owls(["ann", "bo", "cy"]))
  expect not may_save("ann", owls(["ann", "bo", "cy"]))
  expect not is_allowed("ann", current => current.save_club("new", owls(["ann", "cy"])))
}

test "only its host runs a club" {
  club = owls(["ann", "bo"])
  changed = each(
    Club { ..club, name: "Larks" },
    Club { ..club, host_id: "bo" },
    Club { ..club, invitation_code: "other" },
  )
  expect may_save("ann", changed) and not may_save("bo", changed)
  expect may_save("bo", owls(["ann"])) and not may_save("cy", owls(["ann"]))
  expect not is_allowed("bo", current => current.clubs.remove("owls"))
}

test "a club's host is in it, and nobody is in it twice" {
  expect not may_save("ann", owls(each(["bo"], ["ann", "bo", "bo"])))
}

test "a print stays in its club, and only members change it" {
  renamed = Print { ..bos_turn(), title: "Field" }
  expect may_put("ann", renamed) and not may_put("di", renamed)
  expect not is_allowed("ann", current => {
    current.save_club("larks", owls(["ann"]))
    current.prints.put("meadow", Private("larks", bos_turn()))
  })
}

test "only the host starts or deletes a print" {
  user_id = each("ann", "bo")
  is_host = user_id == "ann"
  expect is_allowed(user_id, current => current.prints.put("new", Private("owls", bos_turn())))
    == is_host
  expect is_allowed(user_id, current => current.prints.remove("meadow")) == is_host
}

test "a print's target and inks never change" {
  var changed = bos_turn()
  if each(true, false) { changed.design.target[0] = 0 } else { changed.design.inks.push(:rose) }
  expect not may_put("ann", changed)
}
