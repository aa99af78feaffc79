// How a saved club may change. State.rules asks each of these about every club that a change
// touches. `before` is none for a club that's being founded, and `after` for one that's closing.
import server/members { Members }
import ./club { Club }

pub fn has_its_host_and_no_repeats(after: Club?) -> Bool {
  club = after else return true
  club.relay.has(club.host_id) and Set.of(club.relay).size == club.relay.size
}

pub fn adds_nobody_else(before: Club?, after: Club?, user_id: Str) -> Bool {
  changed = after else return true
  changed.relay.all(id => id == user_id or (before is some(club) and club.relay.has(id)))
}

// All that anyone but the host can do to a club is join the end of its relay, or leave it.
pub fn is_hosts_change_or_own_seat(before: Club?, after: Club?, user_id: Str) -> Bool {
  club = before else return true
  if club.host_id == user_id { return true }
  changed = after else return false
  changed.name == club.name
    and changed.host_id == club.host_id
    and changed.invitation_code == club.invitation_code
    and (changed.relay == club.relay
      or changed.relay == club.relay.filter(id => id != user_id)
      or (changed.relay == club.relay + [user_id] and not club.relay.has(user_id)))
}

pub fn closes_only_when_alone(before: Club?, after: Club?) -> Bool {
  (some(club), none) = (before, after) else return true
  club.relay.size <= 1
}

pub fn replaces_link_on_removal(before: Club?, after: Club?, user_id: Str) -> Bool {
  (some(club), some(changed)) = (before, after) else return true
  if changed.invitation_code != club.invitation_code { return true }
  staying = Set.of(changed.relay)
  club.relay.all(id => id == user_id or staying.has(id))
}

// A new link has no leavers. An old one keeps those it had, and gains just those who go.
pub fn lists_the_links_leavers(before: Club?, after: Club?) -> Bool {
  changed = after else return true
  club = before else return changed.leavers.is_empty()
  if changed.invitation_code != club.invitation_code { return changed.leavers.is_empty() }
  staying = Set.of(changed.relay)
  changed.leavers.has_all(club.leavers)
    and club.relay.all(id => staying.has(id) or changed.leavers.has(id))
    and changed.leavers.all(
      id => club.leavers.has(id) or (club.relay.has(id) and not staying.has(id))
    )
}

pub fn keeps_leavers_out(before: Club?, after: Club?) -> Bool {
  (some(club), some(changed)) = (before, after) else return true
  changed.relay.all(id => not club.leavers.has(id) or club.relay.has(id))
}

// A disabled host couldn't remove a newcomer.
pub fn grows_only_under_a_host(before: Club?, after: Club?, accounts: Members) -> Bool {
  (some(club), some(changed)) = (before, after) else return true
  accounts.get(club.host_id)?.disabled != true or changed.relay.all(id => club.relay.has(id))
}

// Nobody could run the club then, or take it back.
pub fn passes_only_to_enabled(before: Club?, after: Club?, accounts: Members) -> Bool {
  (some(club), some(changed)) = (before, after) else return true
  changed.host_id == club.host_id or accounts.get(changed.host_id)?.disabled != true
}
