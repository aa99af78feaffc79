// Who may see and do what. Queries and mutations get their rows from these functions, and don't
// test the user themselves.
import calls
import server/backend { User }
import server/private_rows { Reader }
import ./club { Club }
import ./state { State }

// Shows that a user is in a club. Only this module can make one, so a query can't skip the check.
pub check Membership {
  pub readonly club_id: Text,
  pub readonly user_id: Text,
  pub readonly club: Club,
  reader: Reader,
}

// A stranger gets the same answer as for a club that doesn't exist.
pub fn membership(db: State, user: User, club_id: Str) -> Membership {
  claim if succeeds {
    result.club.relay.has(user.id) and result.reader.owner == club_id
  }

  reader = private_rows.read_as(club_id)
  if db.clubs.get(club_id) is some(stored)
      and stored.read(reader) is some(club)
      and club.relay.has(user.id) {
    return Membership { club_id, user_id: user.id, club, reader }
  }

  fail calls.not_found("That club has closed, or you aren't in it.")
}

pub fn memberships(db: State, user: User) -> List<Membership> {
  db.clubs.all_with_key(it => it.member, user.id).keys().map(id => membership(db, user, id))
}

pub fn Membership.is_host(self) -> Bool { @club.host_id == @user_id }
