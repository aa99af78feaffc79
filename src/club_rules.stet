// How a saved club may change. State.rules asks each of these about every club that a change
// touches. `before` is none for a club that's being founded, and `after` for one that's closing.
import ./club { Club }

pub fn has_its_host_and_no_repeats(after: Club?) -> Bool {
  club = after else return true
  club.relay.has(club.host_id) and Set.of(club.relay).size == club.relay.size
}

pub fn adds_nobody_else(before: Club?, after: Club?, user_id: Str) -> Bool {
  changed = after else return true
  changed.relay.all(id => id == user_id or (before is some(club) and club.relay.has(id)))
}

// All that anyone but the host can do to a club is join it or leave it.
pub fn is_hosts_change_or_own_seat(before: Club?, after: Club?, user_id: Str) -> Bool {
  club = before else return true
  if club.host_id == user_id { return true }
  changed = after else return false
  changed.name == club.name
    and changed.host_id == club.host_id
    and changed.invitation_code == club.invitation_code
    and changed.relay.filter(id => id != user_id) == club.relay.filter(id => id != user_id)
}
