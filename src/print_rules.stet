// How a saved print may change. State.rules asks each of these about every print that a change
// touches. They don't share the mutations' helpers, so that a slip there is caught here.
import ../share/trial
import ./club { Club, max_on_press }
import ./print { Pin, Print, max_pins, patience, time_to_put_back }

// `before` is none for a print that's starting, and `after` for one that's being deleted. `club` is
// the print's club, as it was before.
pub data PrintChange { before: Print?, after: Print?, club: Club?, user_id: Text, time: Moment }

// Each of these is the id of the print's club, or none if there's no print then.
pub fn stays_in_its_club(before: Text?, after: Text?) -> Bool {
  before is none or after is none or before == after
}

pub fn PrintChange.is_by_member(self) -> Bool { @club is some(club) and club.relay.has(@user_id) }

fn PrintChange.is_by_host(self) -> Bool { @club is some(club) and club.host_id == @user_id }

pub fn PrintChange.starts_or_deletes_as_host(self) -> Bool {
  (@before is not none and @after is not none) or @is_by_host()
}

// `print_count` is how many a club has on its press, once it has started another.
pub fn fit_on_press(print_count: Int) -> Bool { print_count <= max_on_press }

pub fn PrintChange.keeps_design(self) -> Bool {
  (some(was), some(now)) = (@before, @after) else return true
  now.design == was.design
}

pub fn PrintChange.leaves_finished_alone(self) -> Bool {
  (some(was), some(now)) = (@before, @after) else return true
  was.stage is :on_press(_) or now == was
}

pub fn may_be_deleted(deleted: Print?, club_remains: Bool) -> Bool {
  deleted?.layers.size == 0 or not club_remains
}

pub fn PrintChange.keeps_layers_in_order(self) -> Bool {
  (some(was), some(now)) = (@before, @after) else return true
  was.layers.size <= now.layers.size and now.layers[..was.layers.size] == was.layers
}

fn PrintChange.layers_before(self) -> Int { @before?.layers.size else 0 }

pub fn PrintChange.prints_only_in_turn(self) -> Bool {
  now = @after else return true
  if now.layers.size <= @layers_before() { return true }
  @before?.stage is some(:on_press(turn))
    and turn.member_id == @user_id
    and now.layers.size == @layers_before() + 1
    and now.layers.last()?.printer_id == @user_id
}

// Each layer is tested against the one under it as it's added, and so against all of them.
pub fn PrintChange.keeps_carved_cells_bare(self) -> Bool {
  now = @after else return true
  every new in max(@layers_before(), 1)..now.layers.size {
    now.layers[new].impression.carved.has_all(now.layers[new - 1].impression.carved)
  }
}

pub fn PrintChange.uses_each_ink_once(self) -> Bool {
  now = @after else return true
  every new in @layers_before()..now.layers.size {
    ink = now.layers[new].impression.ink
    now.design.inks.has(ink) and not now.layers[..new].any(layer => layer.impression.ink == ink)
  }
}

// Otherwise anyone could take the turn for themselves, and then print.
pub fn PrintChange.moves_turn_by_right(self) -> Bool {
  // A rule that allowed too much would be proved of every mutation too, so this says what it has to
  // stop: another member can't cut a player's two days short, and can never finish the print.
  claim if result and @before?.stage is some(:on_press(due)) and @after is some(now) {
    due.member_id == @user_id
      or @club?.host_id == @user_id
      or now.stage == :on_press(due)
      or (now.stage is :on_press(_) and @time - due.since >= 48h)
  }

  (some(:on_press(turn)), some(stage)) = (@before?.stage, @after?.stage) else return true
  if stage == :on_press(turn) or turn.member_id == @user_id or @is_by_host() { return true }
  stage is :on_press(_) and @time - turn.since >= patience
}

// A move names the turn that its screen showed, so this is what makes an old screen's move fail.
pub fn PrintChange.numbers_each_turn(self) -> Bool {
  (some(was), some(now)) = (@before, @after) else return true
  (:on_press(turn), :on_press(next)) = (was.stage, now.stage) else return true
  next.number > turn.number or (next == turn and now.layers.size == was.layers.size)
}

// Otherwise a player's two days could be over before their turn began.
pub fn PrintChange.times_turn_from_now(self) -> Bool {
  some(:on_press(next)) = @after?.stage else return true
  @before?.stage == some(:on_press(next)) or next.since == @time
}

pub fn PrintChange.follows_the_relay(self) -> Bool {
  (some(:on_press(turn)), some(:on_press(next))) = (@before?.stage, @after?.stage) else return true
  if next == turn { return true }
  relay = @club?.relay else return false
  seat = relay.find(turn.member_id) else return false
  next.member_id == if seat + 1 < relay.size { relay[seat + 1] } else { relay[0] }
}

// A new layer finishes a print exactly when it uses up the inks or the block. With no new layer,
// only the host can.
pub fn PrintChange.finishes_when_due(self) -> Bool {
  now = @after else return true
  if @before?.stage is some(:finished(_)) { return true }
  is_finished = now.stage is :finished(_)
  if now.layers.size <= @layers_before() { return not is_finished or @is_by_host() }
  is_finished
    == (now.layers.size == now.design.inks.size
      or now.layers.last()?.impression.carved.size == now.design.target.size)
}

// A pin that isn't the user's own, put up now, was there before or is being put back. Only a layer
// changes its steps.
pub fn PrintChange.pins_in_own_name(self) -> Bool {
  now = @after else return true
  has_new_layer = now.layers.size > @layers_before()
  every i in 0..now.pins.size {
    pin = now.pins[i]
    (pin.author_id == @user_id and pin.pinned_at == @time)
      or (@before is some(was)
        and (was.pins.has(pin)
          or (has_new_layer and was.pins.any(it => is_same_pin(it, pin)))
          or @may_put_back(was, pin)))
  }
}

fn PrintChange.may_put_back(self, was: Print, pin: Pin) -> Bool {
  was.taken_down.first_where(it => it.taker_id == @user_id) is some(taken)
    and taken.pin == pin
    and @time - taken.taken_at < time_to_put_back
}

// Otherwise a pin could be forged or altered while it's down, and then put back. Only a layer
// changes its steps.
pub fn PrintChange.keeps_pins_as_taken_down(self) -> Bool {
  now = @after else return true
  was = @before else return now.taken_down.is_empty()
  every i in 0..now.taken_down.size {
    kept = now.taken_down[i]
    was.taken_down.has(kept)
      or (kept.taker_id == @user_id
        and kept.taken_at == @time
        and was.pins.has(kept.pin)
        and not now.pins.has(kept.pin))
      or (now.layers.size > was.layers.size and was.taken_down.any(it => {
        it.taker_id == kept.taker_id
          and it.taken_at == kept.taken_at
          and is_same_pin(it.pin, kept.pin)
      }))
  }
}

fn is_same_pin(a: Pin, b: Pin) -> Bool {
  a.id == b.id and a.author_id == b.author_id and a.note == b.note and a.pinned_at == b.pinned_at
}

// A layer, or the end of the print, may bring down anyone's pin.
pub fn PrintChange.unpins_by_right(self) -> Bool {
  (some(was), some(now)) = (@before, @after) else return true
  if now.layers.size > was.layers.size or now.stage is :finished(_) or @is_by_host() { return true }
  was.pins.all(pin => pin.author_id == @user_id or now.pins.has(pin))
}

// This is about one print, and does share a helper with the mutations. Print.has_sound_pins says
// the same for proofs, without it.
pub fn has_printable_pins_one_each(after: Print?) -> Bool {
  now = after else return true
  printed = now.impressions()
  room = if now.stage is :on_press(_) { max_pins } else { 0 }
  now.pins.size <= room
    and Set.of(now.pins.map(pin => pin.author_id)).size == now.pins.size
    and now.pins.all(
      pin => not pin.steps.is_empty() and trial.is_printable(now.design, printed, pin.steps)
    )
}
