// How a saved print may change. State.rules asks each of these about every print that a change
// touches. They don't share the mutations' helpers, so that a slip there is caught here.
import ./club { Club }
import ./print { Print, patience }

// `before` is none for a print that's starting, and `after` for one that's being deleted. `club` is
// the print's club, as it was before.
pub data PrintChange { before: Print?, after: Print?, club: Club?, user_id: Text, time: Moment }

pub fn PrintChange.is_by_member(self) -> Bool { @club is some(club) and club.relay.has(@user_id) }

fn PrintChange.is_by_host(self) -> Bool { @club is some(club) and club.host_id == @user_id }

pub fn PrintChange.starts_or_deletes_as_host(self) -> Bool {
  (@before is not none and @after is not none) or @is_by_host()
}

pub fn PrintChange.keeps_design(self) -> Bool {
  (some(was), some(now)) = (@before, @after) else return true
  now.design == was.design
}

pub fn PrintChange.leaves_finished_alone(self) -> Bool {
  (some(was), some(now)) = (@before, @after) else return true
  was.stage is :on_press(_) or now == was
}

pub fn PrintChange.keeps_layers_in_order(self) -> Bool {
  (some(was), some(now)) = (@before, @after) else return true
  was.layers.size <= now.layers.size and now.layers[..was.layers.size] == was.layers
}

fn PrintChange.layers_before(self) -> Int { @before?.layers.size else 0 }

pub fn PrintChange.prints_only_in_turn(self) -> Bool {
  now = @after else return true
  if now.layers.size <= @layers_before() { return true }
  @before?.stage is some(:on_press(turn))
    and turn.member_id == @user_id
    and now.layers.size == @layers_before() + 1
    and now.layers.last()?.printer_id == @user_id
}

// Each layer is tested against the one under it as it's added, and so against all of them.
pub fn PrintChange.keeps_carved_cells_bare(self) -> Bool {
  now = @after else return true
  every new in max(@layers_before(), 1)..now.layers.size {
    now.layers[new].impression.carved.has_all(now.layers[new - 1].impression.carved)
  }
}

pub fn PrintChange.uses_each_ink_once(self) -> Bool {
  now = @after else return true
  every new in @layers_before()..now.layers.size {
    ink = now.layers[new].impression.ink
    now.design.inks.has(ink) and not now.layers[..new].any(layer => layer.impression.ink == ink)
  }
}

// Otherwise anyone could take the turn for themselves, and then print.
pub fn PrintChange.moves_turn_by_right(self) -> Bool {
  (some(:on_press(turn)), some(stage)) = (@before?.stage, @after?.stage) else return true
  if stage == :on_press(turn) or turn.member_id == @user_id or @is_by_host() { return true }
  stage is :on_press(_) and @time - turn.since >= patience
}
