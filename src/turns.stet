// Taking a turn at the press, or going without one.
import calls
import server/backend { Now, Tx, User }
import ../share/press
import ./access
import ./print { Print }
import ./reminders
import ./state { State }

pub type Move = print.Move

export mutation play(user: User, now: Now, edit db: State, edit tx: Tx, id: Text, move: Move) {
  (member, saved) = access.print(db, user, id)
  var played = saved
  played.play(user.id, move, member.club.next_after(user.id), now)
  if played.turn() is some(next_turn) { reminders.schedule(edit tx, id, next_turn) }
  db.save_print(id, member.club_id, played)
}

// The rules would all hold if every move were refused, or if other cuts were saved than were sent.
// Nothing calls this. It's kept out of `play`, whose body the rules' proofs need to see.
pub fn fair_moves_are_saved(
  user: User,
  now: Now,
  edit db: State,
  edit tx: Tx,
  id: Text,
  move: Move,
) {
  spec was = (old db).saved_print(id)
  claim succeeds
    == ((old db).shows_print_to(id, user.id) and was is some(it) and it.accepts(user.id, move))
  claim if succeeds {
    was is some(earlier)
      and db.saved_print(id) is some(later)
      and later.layers.size == earlier.layers.size + 1
      and later.layers.last() is some(top)
      and top.impression == press.next_impression(earlier.impressions(), move.ink, move.cuts)
      and top.note == move.note
  }

  play(user, now, edit db, edit tx, id, move)
}

// Passes one's own turn, or skips someone else's.
export mutation skip(
  user: User,
  now: Now,
  edit db: State,
  edit tx: Tx,
  id: Text,
  turn_number: Int,
) {
  claim succeeds
    == ((old db).club_of_print(id) is some(club)
      and club.relay.has(user.id)
      and club.relay.size > 1
      and (old db).saved_print(id)?.stage is some(:on_press(due))
      and due.number == turn_number
      and (user.id == due.member_id or user.id == club.host_id or now - due.since >= 48h))
  claim if succeeds {
    db.saved_print(id)?.stage is some(:on_press(next)) and next.number == turn_number + 1
  }

  (member, saved) = access.print(db, user, id)
  turn = saved.seen_turn(turn_number)
  if not member.may_skip(turn, now) {
    fail calls.forbidden("Only the host can skip someone's turn before it has waited two days.")
  }

  if member.club.relay.size == 1 { fail calls.invalid("There's nobody else to take the turn.") }

  next_turn = turn.handed_to(member.club.next_after(turn.member_id), now)
  db.save_print(id, member.club_id, Print { ..saved, stage: :on_press(next_turn) })
  reminders.schedule(edit tx, id, next_turn)
}

// Ends a print with the layers that it has. One that has none is discarded.
export mutation end_early(user: User, now: Now, edit db: State, id: Text, turn_number: Int) {
  claim succeeds
    == ((old db).club_of_print(id) is some(club)
      and club.relay.has(user.id)
      and club.host_id == user.id
      and (old db).saved_print(id)?.stage is some(:on_press(due))
      and due.number == turn_number)
  claim if succeeds {
    db.saved_print(id) is none or db.saved_print(id)?.stage == some(:finished(now))
  }

  (member, saved) = access.print(db, user, id)
  member.check_is_host()
  _ = saved.seen_turn(turn_number)
  if saved.layers.is_empty() {
    db.prints.remove(id)
  } else {
    db.save_print(id, member.club_id, Print { ..saved, stage: :finished(now) })
  }
}
