// Changing who is in a club, who hosts it, and the order that they take turns in.
import calls
import server/backend { Now, Tx, User }
import server/private_rows { Private }
import ./access { Membership }
import ./club { Club }
import ./invitation_code { InvitationCode }
import ./print { Print, has_pin_by }
import ./reminders
import ./state { State }

// The current link stops working for them, or they could change their seat or dodge a removal.
export mutation leave(user: User, now: Now, edit db: State, edit tx: Tx, club_id: Text) {
  member = access.membership(db, user, club_id)
  if member.is_host() {
    fail calls.invalid("Make someone else the host before you leave.")
  }

  withdraw_from_prints(edit db, edit tx, member, user.id, now)
  var smaller = member.club.without(user.id)
  smaller.leavers.add(user.id)
  db.save_club(club_id, smaller)
}

// The invitation link is replaced too, or they could come straight back by it.
export mutation remove(
  user: User,
  now: Now,
  edit db: State,
  edit tx: Tx,
  club_id: Text,
  member_id: Text,
) {
  host = access.hosting(db, user, club_id)
  host.club.check_has(member_id)
  if member_id == user.id {
    fail calls.invalid("Make someone else the host before you leave.")
  }

  withdraw_from_prints(edit db, edit tx, host, member_id, now)
  db.save_club(club_id, host.club.without(member_id).with_new_link(InvitationCode(edit tx)))
}

// No print is left waiting for someone who has gone, or keeps their pin.
fn withdraw_from_prints(
  edit db: State,
  edit tx: Tx,
  member: Membership,
  leaver_id: Str,
  now: Moment,
) {
  claim every key: Text {
    is_same_but_for_leaver((old db).prints.row(key), db.prints.row(key), member, leaver_id, now)
  }

  // The exception is a club of one, which its host can't leave.
  claim every key: Text {
    if is_waiting_for(db.prints.row(key), member.club_id, leaver_id) {
      member.club.next_after(leaver_id) == leaver_id
    }
  }

  claim every key: Text {
    not has_pin_of(db.prints.row(key), member.club_id, leaver_id)
  }

  next_id = member.club.next_after(leaver_id)
  before = copy db.prints
  ids = before.all_with_key(it => it.on_press, member.club_id).keys()
  for done, id in ids {
    invariant every i in 0..done {
      if is_waiting_for(db.prints.row(ids[i]), member.club_id, leaver_id) { next_id == leaver_id }
    }

    invariant every i in 0..done {
      not has_pin_of(db.prints.row(ids[i]), member.club_id, leaver_id)
    }

    invariant every key: Text {
      is_same_but_for_leaver(before.row(key), db.prints.row(key), member, leaver_id, now)
    }

    saved = member.read(before.get(id) else continue)
    unpinned = saved.without_pin_of(leaver_id)
    if saved.stage is :on_press(turn) and turn.member_id == leaver_id {
      next_turn = turn.handed_to(next_id, now)
      db.save_print(id, member.club_id, Print { ..unpinned, stage: :on_press(next_turn) })
      prove is_same_but_for_leaver(before.row(id), db.prints.row(id), member, leaver_id, now)
      reminders.schedule(edit tx, id, next_turn)
    } else if saved.stage is :on_press(_) and saved.is_pinned_by(leaver_id) {
      db.save_print(id, member.club_id, unpinned)
      prove is_same_but_for_leaver(before.row(id), db.prints.row(id), member, leaver_id, now)
    }

    prove if is_waiting_for(db.prints.row(id), member.club_id, leaver_id) { next_id == leaver_id }
    prove not has_pin_of(db.prints.row(id), member.club_id, leaver_id)
  }

  prove every key: Text {
    if has_pin_of(db.prints.row(key), member.club_id, leaver_id) { ids.has(key) }
  }
}

spec fn is_waiting_for(row: Private<Print>?, club_id: Str, member_id: Str) -> Bool {
  row?.read(private_rows.read_as(club_id))?.stage is some(:on_press(turn))
    and turn.member_id == member_id
}

spec fn has_pin_of(row: Private<Print>?, club_id: Str, member_id: Str) -> Bool {
  row?.read(private_rows.read_as(club_id))?.stage is some(:on_press(_))
    and row?.read(private_rows.read_as(club_id))?.pins is some(pins)
    and has_pin_by(pins, member_id)
}

// The proofs of the rules about prints need to know that a print is as it was, except that the
// leaver's pin has gone, and their turn has been handed on.
spec fn is_same_but_for_leaver(
  was: Private<Print>?,
  now: Private<Print>?,
  member: Membership,
  leaver_id: Str,
  time: Moment,
) -> Bool {
  if identical(was, now) { return true }
  (some(a), some(b)) = (was, now) else return false
  a.read(private_rows.read_as(member.club_id)) is some(first)
    and b.read(private_rows.read_as(member.club_id)) is some(second)
    and identical(second, Print { ..first, stage: second.stage, pins: second.pins })
    and second.is_unpinned(first, leaver_id)
    and first.stage is :on_press(turn)
    and second.stage is :on_press(next)
    and if turn.member_id == leaver_id {
      next.member_id == member.club.next_after(leaver_id)
        and next.number == turn.number + 1
        and next.since == time
    } else {
      next == turn
    }
}

export mutation make_host(user: User, edit db: State, edit tx: Tx, club_id: Text, member_id: Text) {
  claim succeeds
    == ((old db).has_member(club_id, user.id)
      and (old db).saved_club(club_id)?.host_id == user.id
      and (old db).has_member(club_id, member_id)
      and (old tx.members).get(member_id)?.disabled != true)
  claim if succeeds { db.saved_club(club_id)?.host_id == member_id }

  host = access.hosting(db, user, club_id)
  host.club.check_has(member_id)
  if tx.members.get(member_id)?.disabled == true {
    fail calls.invalid("Their account is disabled, so they can't be the host.")
  }

  db.save_club(club_id, Club { ..host.club, host_id: member_id })
}

// Turns that have begun stay put.
export mutation move(user: User, edit db: State, club_id: Text, member_id: Text, before: Text?) {
  host = access.hosting(db, user, club_id)
  host.club.check_has(member_id)
  db.save_club(club_id, host.club.with_moved(member_id, before))
}
