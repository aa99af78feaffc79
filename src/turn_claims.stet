// The rules about saved prints would all hold if every request were refused, or if other cuts were
// saved than were sent. So these say exactly which requests about a turn are accepted, and what
// each one does. pin_claims.stet does the same for pins.
//
// Nothing calls this code. The claims aren't on the mutations themselves, since the rules' proofs
// then stop looking inside those.
import server/backend { Now, Tx, User }
import ../share/press
import ./print { Move }
import ./state { State }
import ./turns

pub fn play(user: User, now: Now, edit db: State, edit tx: Tx, id: Text, move: Move) {
  spec was = (old db).saved_print(id)
  claim succeeds
    == ((old db).shows_print_to(id, user.id) and was is some(it) and it.accepts(user.id, move))
  claim if succeeds {
    was is some(earlier)
      and db.saved_print(id) is some(later)
      and later.layers.size == earlier.layers.size + 1
      and later.layers.last() is some(top)
      and top.impression == press.next_impression(earlier.impressions(), move.ink, move.cuts)
      and top.note == move.note
  }

  turns.play(user, now, edit db, edit tx, id, move)
}

pub fn skip(
  user: User,
  now: Now,
  edit db: State,
  edit tx: Tx,
  id: Text,
  turn_number: Int,
  next_id: Text?,
) {
  claim succeeds
    == ((old db).club_of_print(id) is some(club)
      and club.relay.has(user.id)
      and club.relay.size > 1
      and (old db).saved_print(id)?.stage is some(:on_press(due))
      and due.number == turn_number
      and (next_id is none or next_id == club.next_after(due.member_id))
      and (user.id == due.member_id or user.id == club.host_id or now - due.since >= 48h))
  claim if succeeds {
    db.saved_print(id)?.stage is some(:on_press(next)) and next.number == turn_number + 1
  }

  // The turn never goes to anyone but the member whom the request names.
  claim if succeeds and next_id is not none { db.saved_print(id)?.turn()?.member_id == next_id }

  turns.skip(user, now, edit db, edit tx, id, turn_number, next_id)
}

pub fn end_early(user: User, now: Now, edit db: State, id: Text, turn_number: Int) {
  claim succeeds
    == ((old db).club_of_print(id) is some(club)
      and club.relay.has(user.id)
      and club.host_id == user.id
      and (old db).saved_print(id)?.stage is some(:on_press(due))
      and due.number == turn_number)
  claim if succeeds {
    db.saved_print(id) is none or db.saved_print(id)?.stage == some(:finished(now))
  }

  turns.end_early(user, now, edit db, id, turn_number)
}
