// Exactly which requests to pin, take down and put back are accepted, and what each one does.
// Nothing calls this code. turn_claims.stet says why these claims aren't on the mutations
// themselves.
import server/backend { Now, Tx, User }
import ../share/trial
import ./pins
import ./print { Print, Proposal, TakenDown, are_all_and_one }
import ./state { State }

pub fn put_up(user: User, now: Now, edit db: State, edit tx: Tx, id: Text, proposal: Proposal) {
  spec was = (old db).saved_print(id)
  claim succeeds
    == ((old db).shows_print_to(id, user.id)
      and was is some(it)
      and it.accepts_pin(user.id, proposal))
  claim if succeeds { changes_only_pins(old db, db, id) }
  claim if succeeds { identical(db.saved_print(id)?.taken_down, was?.taken_down) }
  claim if succeeds {
    was is some(earlier)
      and db.saved_print(id)?.pins.last() is some(new)
      and new.author_id == user.id
      and new.note == proposal.note
      and new.steps.size == proposal.steps.size
      and trial.is_trimmed(new.steps, earlier.impressions(), proposal.steps)
  }

  pins.put_up(user, now, edit db, edit tx, id, proposal)
  prove db.prints.differs_only_at((old db).prints, id)
}

pub fn take_down(user: User, now: Now, edit db: State, id: Text, pin_id: Text) {
  spec named = (old db).saved_print(id)?.pins.first_where(pin => pin.id == pin_id)
  claim succeeds
    == ((old db).club_of_print(id) is some(club)
      and club.relay.has(user.id)
      and (old db).saved_print(id)?.stage is some(:on_press(_))
      and named is some(pin)
      and (user.id == pin.author_id or user.id == club.host_id))
  claim if succeeds { changes_only_pins(old db, db, id) }
  claim if succeeds {
    (old db).saved_print(id) is some(earlier)
      and db.saved_print(id) is some(later)
      and named is some(pin)
      and later.is_unpinned(earlier, pin.author_id)
      and identical(
        later.taken_down_by(user.id),
        some(TakenDown { pin, taker_id: user.id, taken_at: now }),
      )
  }

  pins.take_down(user, now, edit db, id, pin_id)
}

pub fn put_back(user: User, now: Now, edit db: State, id: Text, pin_id: Text) {
  spec was = (old db).saved_print(id)
  claim succeeds
    == ((old db).club_of_print(id) is some(club)
      and club.relay.has(user.id)
      and was is some(it)
      and it.stage is :on_press(_)
      and it.taken_down_by(user.id) is some(taken)
      and taken.pin.id == pin_id
      and it.accepts_back(taken, club.relay, now))
  claim if succeeds { changes_only_pins(old db, db, id) }

  // The pin returns as it's kept, every other pin stays as it is, and the offer is used up.
  claim if succeeds {
    was is some(earlier)
      and db.saved_print(id) is some(later)
      and earlier.taken_down_by(user.id) is some(taken)
      and are_all_and_one(later.pins, earlier.pins, taken.pin)
      and later.taken_down_by(user.id) is none
  }

  pins.put_back(user, now, edit db, id, pin_id)
}

// So the block, the layers, the turn and its two days, and the day's tallies all stay as they were.
spec fn changes_only_pins(before: State, after: State, id: Str) -> Bool {
  identical(after.clubs, before.clubs)
    and identical(after.tallies, before.tallies)
    and after.prints.differs_only_at(before.prints, id)
    and before.saved_print(id) is some(earlier)
    and after.saved_print(id) is some(later)
    and identical(later, Print { ..earlier, pins: later.pins, taken_down: later.taken_down })
}
