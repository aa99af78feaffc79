// How a saved print may change. State.rules asks each of these about every print that a change
// touches. They don't share the mutations' helpers, so that a slip there is caught here.
import ./club { Club }
import ./print { Print }

// `before` is none for a print that's starting, and `after` for one that's being deleted. `club` is
// the print's club, as it was before.
pub data PrintChange { before: Print?, after: Print?, club: Club?, user_id: Text }

pub fn PrintChange.is_by_member(self) -> Bool { @club is some(club) and club.relay.has(@user_id) }

fn PrintChange.is_by_host(self) -> Bool { @club is some(club) and club.host_id == @user_id }

pub fn PrintChange.starts_or_deletes_as_host(self) -> Bool {
  (@before is not none and @after is not none) or @is_by_host()
}

pub fn PrintChange.keeps_design(self) -> Bool {
  (some(was), some(now)) = (@before, @after) else return true
  now.design == was.design
}
