// Taking a turn at the press, or going without one. turn_claims.stet has the claims about these.
import calls
import server/backend { Now, Tx, User }
import ./access
import ./account
import ./print { Print }
import ./reminders
import ./state { State }

pub type Move = print.Move

export mutation play(user: User, now: Now, edit db: State, edit tx: Tx, id: Text, move: Move) {
  (member, saved) = access.print(db, user, id)
  var played = saved
  played.play(user.id, move, member.club.next_after(user.id), now)
  if played.turn() is some(next_turn) { reminders.schedule(edit tx, id, next_turn) }
  db.save_print(id, member.club_id, played)
}

// Passes one's own turn, or skips someone else's. `next_id` is whom the person was told that it
// would go to, which can change while the turn's number doesn't.
//
// The page always names someone. It's optional because it was added later, and a request that names
// nobody still works as it did. That's safe, since the name never chooses who gets the turn, and
// only keeps an answer from being applied to another question.
export mutation skip(
  user: User,
  now: Now,
  edit db: State,
  edit tx: Tx,
  id: Text,
  turn_number: Int,
  next_id: Text? = none,
) {
  (member, saved) = access.print(db, user, id)
  turn = saved.seen_turn(turn_number)
  if not member.may_skip(turn, now) {
    fail calls.forbidden("Only the host can skip someone's turn before it has waited two days.")
  }

  if member.club.relay.size == 1 { fail calls.invalid("There's nobody else to take the turn.") }

  next_turn = turn.handed_to(member.club.next_after(turn.member_id), now)
  if next_id is some(named) and named != next_turn.member_id {
    name = account.name_of(db, next_turn.member_id)
    fail calls.invalid("The relay has changed, and {name} is next now.")
  }

  db.save_print(id, member.club_id, Print { ..saved, stage: :on_press(next_turn) })
  reminders.schedule(edit tx, id, next_turn)
}

// Ends a print with the layers that it has. One that has none is discarded.
export mutation end_early(user: User, now: Now, edit db: State, id: Text, turn_number: Int) {
  (member, saved) = access.print(db, user, id)
  member.check_is_host()
  _ = saved.seen_turn(turn_number)
  if saved.layers.is_empty() {
    db.prints.remove(id)
  } else {
    finished = Print { ..saved, stage: :finished(now), pins: [], taken_down: [] }
    db.save_print(id, member.club_id, finished)
  }
}
