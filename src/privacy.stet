// Proves that a club's secrets make no difference to a reply, whether it's an answer or a refusal.
// Each proof asks, changes the secret, and asks again. Nothing calls this code.
//
// These cover the queries that they name. access.tests tries the other routes.
import server/backend { Now, User }
import ./club { Club }
import ./clubs
import ./gallery
import ./invitation_code { InvitationCode }
import ./prints
import ./state { State }

type Outcome<T, E> = replied(T) | refused(E)

fn outcome<T, E>(ask: fn() -> T fails E) -> Outcome<T, E> {
  :replied(ask() catch failure { return :refused(failure) })
}

// Someone who isn't in a print's club is told just what they would be if it didn't exist.
pub fn outsiders_cant_tell_a_print_exists(
  user: User,
  now: Now,
  edit db: State,
  id: Text,
) -> ProofOnly<Bool> fails nothing {
  claim if not (old db).shows_print_to(id, user.id) { result }

  before = outcome(() => prints.one(user, now, db, id))
  db.prints.remove(id)
  after = outcome(() => prints.one(user, now, db, id))
  proof_only(identical(before, after))
}

// The same goes for a club, here and in the next.
pub fn outsiders_cant_tell_a_club_exists(user: User, edit db: State, id: Text) -> ProofOnly<Bool>
    fails nothing {
  claim if not (old db).has_member(id, user.id) { result }

  before = outcome(() => clubs.one(user, db, id))
  db.clubs.remove(id)
  after = outcome(() => clubs.one(user, db, id))
  proof_only(identical(before, after))
}

pub fn outsiders_cant_tell_by_a_clubs_lists(
  user: User,
  edit db: State,
  id: Text,
  page: Text?,
) -> ProofOnly<Bool> fails nothing {
  claim if not (old db).has_member(id, user.id) { result }

  before = (
    outcome(() => gallery.on_press(user, db, id)),
    outcome(() => gallery.finished(user, db, id, page)),
  )
  db.clubs.remove(id)
  after = (
    outcome(() => gallery.on_press(user, db, id)),
    outcome(() => gallery.finished(user, db, id, page)),
  )
  proof_only(identical(before, after))
}

// Anyone but a club's host is sent the same, whatever its invitation code is.
pub fn only_the_host_learns_the_link(
  user: User,
  edit db: State,
  asked_id: Text,
  club_id: Text,
  club: Club,
  other_code: InvitationCode,
) -> ProofOnly<Bool> fails nothing {
  claim result

  if club.host_id == user.id { return proof_only(true) }
  db.save_club(club_id, club)
  before = outcome(() => clubs.one(user, db, asked_id))
  db.save_club(club_id, Club { ..club, invitation_code: other_code })
  after = outcome(() => clubs.one(user, db, asked_id))
  proof_only(identical(before, after))
}
