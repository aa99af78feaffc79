// Pinning a trial up for the club, taking it down and putting it back. print_pins.stet does the
// work, and pin_claims.stet has the claims about these.
import calls
import server/backend { Now, Tx, User }
import ./access { Membership }
import ./print { Print }
import ./state { State }

pub type Proposal = print.Proposal

// A finished print has no pins, up or down, so that's the reason that each request here is given.
fn print_on_press(db: State, user: User, id: Str) -> (Membership, Print) {
  (member, saved) = access.print(db, user, id)
  if saved.stage is :finished(_) { fail calls.invalid("This print is finished.") }
  (member, saved)
}

export mutation put_up(
  user: User,
  now: Now,
  edit db: State,
  edit tx: Tx,
  id: Text,
  proposal: Proposal,
) {
  (member, saved) = print_on_press(db, user, id)
  var pinned = saved
  pinned.pin_up(tx.new_id(), user.id, proposal, now)
  db.save_print(id, member.club_id, pinned)
}

// A pin that replaces another has a new id, so nobody takes down one that they haven't seen.
export mutation take_down(user: User, now: Now, edit db: State, id: Text, pin_id: Text) {
  (member, saved) = print_on_press(db, user, id)
  pin = saved.pins.first_where(it => it.id == pin_id)
    else fail calls.invalid("That pin has been replaced or taken down since you saw it.")
  if not member.may_take_down(pin) {
    fail calls.forbidden("Only its author or the host can take a pin down.")
  }

  var unpinned = saved
  unpinned.take_down(pin, user.id, now)
  db.save_print(id, member.club_id, unpinned)
}

// The request only names the pin, so nothing about it can be altered.
export mutation put_back(user: User, now: Now, edit db: State, id: Text, pin_id: Text) {
  (member, saved) = print_on_press(db, user, id)
  not_theirs = "You can only put back the last pin that you took down, once and within ten minutes."
  taken = member.last_taken_down(saved) else fail calls.invalid(not_theirs)
  if taken.pin.id != pin_id { fail calls.invalid(not_theirs) }

  var restored = saved
  restored.put_back(taken, member.club.relay, now)
  db.save_print(id, member.club_id, restored)
}
