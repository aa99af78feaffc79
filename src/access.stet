// Who may see and do what. Queries and mutations get their rows from these functions, and don't
// test the user themselves.
import calls
import server/backend { User }
import server/members { Members }
import server/private_rows { Private, Reader }
import ./club { Club }
import ./print { Pin, Print, TakenDown, Turn, patience }
import ./state { State }

// Shows that a user is in a club. Only this module can make one, so a query can't skip the check.
pub check Membership {
  pub readonly club_id: Text,
  pub readonly user_id: Text,
  pub readonly club: Club,
  reader: Reader,
} where reader.owner == club_id and club.relay.has(user_id)

// Whether it's this user's, and has the club as it's saved now.
pub spec fn Membership.is_as_saved(self, db: State, user: User, club_id: Str) -> Bool {
  @club_id == club_id and @user_id == user.id and identical(db.saved_club(club_id), some(@club))
}

// A stranger gets the same answer as for a club that doesn't exist.
pub fn membership(db: State, user: User, club_id: Str) -> Membership {
  claim if succeeds {
    result.club.relay.has(user.id) and result.reader.owner == club_id
  }

  claim succeeds == db.has_member(club_id, user.id)
  claim if succeeds { result.is_as_saved(db, user, club_id) }

  reader = private_rows.read_as(club_id)
  if db.clubs.get(club_id) is some(stored)
      and stored.read(reader) is some(club)
      and club.relay.has(user.id) {
    return Membership { club_id, user_id: user.id, club, reader }
  }

  fail calls.not_found("That club has closed, or you aren't in it.")
}

pub fn memberships(db: State, user: User) -> List<Membership> {
  db.clubs.all_with_key(it => it.member, user.id).keys().map(id => membership(db, user, id))
}

pub fn Membership.is_host(self) -> Bool { @club.host_id == @user_id }

pub fn Membership.invitation_code(self) -> Text? {
  claim (result is not none) == (@club.host_id == @user_id)

  if @is_host() { @club.invitation_code.expose() } else { none }
}

// For what only a club's host may do.
pub fn hosting(db: State, user: User, club_id: Str) -> Membership {
  claim succeeds == (db.has_member(club_id, user.id) and db.saved_club(club_id)?.host_id == user.id)
  claim if succeeds { result.is_as_saved(db, user, club_id) }

  member = membership(db, user, club_id)
  member.check_is_host()
  member
}

pub fn Membership.check_is_host(self) {
  if not @is_host() { fail calls.forbidden("Only the club's host can do that.") }
}

// Returns the club to someone who has its current invitation link, and hasn't left it since that
// link was made. No link works while the host is disabled, since nobody could remove a newcomer.
pub fn invited_club(db: State, accounts: Members, user: User, club_id: Str, code: Str) -> Club {
  claim succeeds == (db.saved_club(club_id) is some(club) and club.invites(user.id, code, accounts))
  claim if succeeds { identical(db.saved_club(club_id), some(result)) }

  if db.clubs.get(club_id) is some(stored)
      and stored.read(private_rows.read_as(club_id)) is some(club)
      and club.invitation_code.matches(code)
      and not club.leavers.has(user.id)
      and accounts.get(club.host_id)?.disabled == false {
    return club
  }

  fail calls.not_found("That invitation doesn't work any more. Ask the club's host for a new link.")
}

// Returns a print, and the user's membership of its club. A stranger gets the same answer as for a
// print that doesn't exist.
pub fn print(db: State, user: User, id: Str) -> (Membership, Print) {
  claim succeeds == db.shows_print_to(id, user.id)
  claim if succeeds {
    db.prints.row(id) is some(row) and result.0.is_as_saved(db, user, row.owner)
  }

  missing = calls.not_found("That print has been discarded, or you aren't in its club.")
  stored = db.prints.get(id) else fail missing
  member = membership(db, user, stored.owner) catch _ { fail missing }
  saved = member.read(stored)
  (member, saved)
}

pub fn Membership.read(self, stored: Private<Print>) -> Print {
  stored.read(@reader) else panic("that's another club's print")
}

// Whether this member may hand a turn on without a layer being printed.
pub fn Membership.may_skip(self, turn: Turn, now: Moment) -> Bool {
  claim result
    == (@user_id == turn.member_id or @user_id == @club.host_id or now - turn.since >= 48h)

  turn.member_id == @user_id or @is_host() or now - turn.since >= patience
}

pub fn Membership.may_take_down(self, pin: Pin) -> Bool {
  claim result == (@user_id == pin.author_id or @user_id == @club.host_id)

  pin.author_id == @user_id or @is_host()
}

// Nobody else may put this pin back or is offered it, not even its author or the host.
pub fn Membership.last_taken_down(self, saved: Print) -> TakenDown? {
  claim identical(result, saved.taken_down_by(@user_id))

  saved.taken_down.first_where(it => it.taker_id == @user_id)
}

// Returns a print's title, for a mail to the person who has that turn at it now.
pub fn title_for_reminder(db: State, member_id: Str, print_id: Str, turn_number: Int) -> Text? {
  claim (result is not none)
    == (db.saved_print(print_id)?.stage is some(:on_press(due))
      and due.member_id == member_id
      and due.number == turn_number)
  claim if result is some(title) { db.saved_print(print_id)?.title == title }

  // Someone who has left isn't told even that.
  claim if result is not none and db.has_sound_turns() { db.shows_print_to(print_id, member_id) }

  stored = try db.prints.get(print_id)
  waiting = try stored.read(private_rows.read_as(stored.owner))
  turn = try waiting.turn()
  if turn.member_id == member_id and turn.number == turn_number { waiting.title } else { none }
}
