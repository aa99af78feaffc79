// The rules that every change to the saved data has to pass. Each that has a `proved require` is
// also proved for every mutation. club_rules and print_rules say what they mean for one row.
part of state

pub State is saved_state.Stored {
  keeps_members = true
  keeps_jobs = true
  staff_role = Role.staff.rank()  // The lowest rank for an export that takes `Staff`.

  // This runs after every change, whichever mutation, job or sign-up made it. If a rule is broken,
  // nothing is saved, and the first that's broken is reported. state.tests breaks each one on
  // purpose.
  fn rules(before: State, after: State, edit tx: saved_state.Tx) {
    // A new table won't compile until it's listed here, so that it isn't left without rules.
    State { names: _, unreminded: _, clubs: _, prints: _, tallies: _ } = after

    check_accounts(before, after, edit tx)
    check_clubs(before, after, edit tx)
    check_prints(before, after, edit tx)
    check_pins(before, after, edit tx)
    check_tallies(before, after, edit tx)

    // The invariants below test this of whatever is saved. Here it's proved of every mutation.
    if not tx.skips_proof {
      proved require if before.has_sound_clubs() { after.has_sound_clubs() }
      proved require if before.has_sound_clubs() and before.has_sound_turns() {
        after.has_sound_turns()
      }

      proved require if before.has_sound_pins() { after.has_sound_pins() }
    }
  }

  // These are also tested on all the saved rows when a new release starts.
  fn invariants(before: State, after: State, edit checks: saved_state.Checks) {
    well_formed =
      all_club_changes(before, after, (_, now) => club_rules.has_its_host_and_no_repeats(now))
    checks.guard_rule("a club's host is in it, and nobody is in it twice", well_formed)

    has_players = all_touched_prints(before, after, row => after.has_player_for(row))
    checks.guard_rule("the turn is with someone who is in the club", has_players)

    has_authors = all_touched_prints(before, after, row => after.has_authors_for(row))
    checks.guard_rule("a pin's author is in the club", has_authors)

    sound_pins = after.prints.all_changes(
      before.prints,
      (_, _, row) => print_rules.has_printable_pins_one_each(inside(row)),
    )
    checks.guard_rule("a print on the press has up to 20 printable pins, one each", sound_pins)

    has_clubs = after.prints.all_new_values(
      before.prints,
      row => row.owner,
      id => after.clubs.has(id),
    )
      and after.clubs.all_changes(before.clubs, (id, _, row) => {
        row is not none or not after.has_finished_prints(id)
      })

    checks.guard_rule("a closed club leaves no prints behind", has_clubs)
  }
}

fn check_accounts(before: State, after: State, edit tx: saved_state.Tx) {
  only_own_name =
    after.names.all_changes(before.names, (member_id, _, _) => member_id == tx.user_id)
  tx.guard_rule(
    "only staff can set someone else's name",
    only_own_name or tx.role >= Role.staff.rank(),
  )

  only_own_choice = after.unreminded.all_changes(before.unreminded, (id, _, _) => id == tx.user_id)
  tx.guard_rule("each person decides about their own mail", only_own_choice)
}

fn check_clubs(before: State, after: State, edit tx: saved_state.Tx) {
  by_consent =
    all_club_changes(before, after, (was, now) => club_rules.adds_nobody_else(was, now, tx.user_id))
  kept_by_consent = tx.keeps_rule("nobody is put in a club by someone else", by_consent)
  proved require kept_by_consent

  by_host = all_club_changes(
    before,
    after,
    (was, now) => club_rules.is_hosts_change_or_own_seat(was, now, tx.user_id),
  )
  kept_by_host = tx.keeps_rule("only its host runs a club", by_host)
  proved require kept_by_host

  alone = all_club_changes(before, after, club_rules.closes_only_when_alone)
  kept_alone = tx.keeps_rule("a club only closes once its host is alone", alone)
  proved require kept_alone

  shut_out = all_club_changes(
    before,
    after,
    (was, now) => club_rules.replaces_link_on_removal(was, now, tx.user_id),
  )
  kept_shut_out = tx.keeps_rule("removing a member replaces the invitation link", shut_out)
  proved require kept_shut_out

  listed = all_club_changes(before, after, club_rules.lists_the_links_leavers)
  kept_listed = tx.keeps_rule("a link's leavers are those who left while it was current", listed)
  proved require kept_listed

  stay_out = all_club_changes(before, after, club_rules.keeps_leavers_out)
  kept_stay_out = tx.keeps_rule("a link's leavers don't come back by it", stay_out)
  proved require kept_stay_out

  has_host = all_club_changes(
    before,
    after,
    (was, now) => club_rules.grows_only_under_a_host(was, now, tx.members),
  )
  kept_has_host = tx.keeps_rule("nobody joins a club while its host is disabled", has_host)
  proved require kept_has_host

  to_enabled = all_club_changes(
    before,
    after,
    (was, now) => club_rules.passes_only_to_enabled(was, now, tx.members),
  )
  kept_to_enabled = tx.keeps_rule("no club is handed to a disabled account", to_enabled)
  proved require kept_to_enabled
}

fn check_prints(before: State, after: State, edit tx: saved_state.Tx) {
  by_member = all_print_changes(before, after, tx, it => it.is_by_member())
    and after.prints.all_changes(
      before.prints,
      (_, was, now) => was is none or now is none or was?.owner == now?.owner,
    )
  kept_by_member = tx.keeps_rule("a print stays in its club, and only members change it", by_member)
  proved require kept_by_member

  hosted = all_print_changes(before, after, tx, it => it.starts_or_deletes_as_host())
  kept_hosted = tx.keeps_rule("only the host starts or deletes a print", hosted)
  proved require kept_hosted

  has_room = after.prints.all_new_values(
    before.prints,
    row => row.owner,
    club_id => after.prints.count_by(it => it.on_press, club_id) <= max_on_press,
  )
  kept_has_room = tx.keeps_rule("a print only starts if its club's press has room", has_room)
  proved require kept_has_room

  same_design = all_print_changes(before, after, tx, it => it.keeps_design())
  kept_same_design = tx.keeps_rule("a print's target and inks never change", same_design)
  proved require kept_same_design

  stays_done = all_print_changes(before, after, tx, it => it.leaves_finished_alone())
  kept_stays_done = tx.keeps_rule("a finished print never changes", stays_done)
  proved require kept_stays_done

  in_order = all_print_changes(before, after, tx, it => it.keeps_layers_in_order())
  kept_in_order = tx.keeps_rule("printed layers never change or change order", in_order)
  proved require kept_in_order

  in_turn = all_print_changes(before, after, tx, it => it.prints_only_in_turn())
  kept_in_turn = tx.keeps_rule("only the member whose turn it is can print", in_turn)
  proved require kept_in_turn

  stays_bare = all_print_changes(before, after, tx, it => it.keeps_carved_cells_bare())
  kept_stays_bare = tx.keeps_rule("a carved cell never takes ink again", stays_bare)
  proved require kept_stays_bare

  fresh_ink = all_print_changes(before, after, tx, it => it.uses_each_ink_once())
  kept_fresh_ink = tx.keeps_rule("only the host's inks are printed, each once", fresh_ink)
  proved require kept_fresh_ink

  by_right = all_print_changes(before, after, tx, it => it.moves_turn_by_right())
  kept_by_right = tx.keeps_rule("for two days, only its player or the host ends a turn", by_right)
  proved require kept_by_right

  numbered = all_print_changes(before, after, tx, it => it.numbers_each_turn())
  kept_numbered = tx.keeps_rule("the turn's number goes up with each turn or layer", numbered)
  proved require kept_numbered

  timed = all_print_changes(before, after, tx, it => it.times_turn_from_now())
  kept_timed = tx.keeps_rule("a turn's two days run from when it begins", timed)
  proved require kept_timed

  in_relay = all_print_changes(before, after, tx, it => it.follows_the_relay())
  kept_in_relay = tx.keeps_rule("the turn goes to the next member in the relay", in_relay)
  proved require kept_in_relay

  when_due = all_print_changes(before, after, tx, it => it.finishes_when_due())
  kept_when_due = tx.keeps_rule("a print ends with its inks or block, or by its host", when_due)
  proved require kept_when_due

  ink_stays = after.prints.all_changes(before.prints, (_, was, now) => {
    now is not none or inside(was)?.layers.size == 0 or not after.clubs.has(was?.owner else "")
  })

  kept_ink_stays = tx.keeps_rule("a print that has ink only goes with its club", ink_stays)
  proved require kept_ink_stays
}

fn check_pins(before: State, after: State, edit tx: saved_state.Tx) {
  own_name = all_print_changes(before, after, tx, it => it.pins_in_own_name())
  kept_own_name = tx.keeps_rule("nobody pins or edits a pin in someone else's name", own_name)
  proved require kept_own_name

  unpinned = all_print_changes(before, after, tx, it => it.unpins_by_right())
  kept_unpinned = tx.keeps_rule("only its author or the host takes a pin down", unpinned)
  proved require kept_unpinned

  as_taken = all_print_changes(before, after, tx, it => it.keeps_pins_as_taken_down())
  kept_as_taken = tx.keeps_rule("a pin that's down is kept as it was, for its taker", as_taken)
  proved require kept_as_taken
}

fn check_tallies(before: State, after: State, edit tx: saved_state.Tx) {
  (so_far, today) = (before.tally(tx.user_id, tx.now), after.tally(tx.user_id, tx.now))
  (founded, started) = (today.clubs - so_far.clubs, today.prints - so_far.prints)
  counted = gains_rows(before.clubs, after.clubs, founded)
    and gains_rows(before.prints, after.prints, started)
    and after.tallies.all_changes(
      before.tallies,
      (key, _, _) => key == (tx.user_id, time.date(tx.now)),
    )
  kept_counted = tx.keeps_rule("a tally counts just its account's new clubs and prints", counted)
  proved require kept_counted

  allowed = (founded == 0 or today.clubs <= allowance.max_clubs)
    and (started == 0 or today.prints <= allowance.max_prints)
  kept_allowed = tx.keeps_rule("an account keeps to its limits for the day", allowed)
  proved require kept_allowed
}

// A club's host is in it, and nobody is in it twice.
spec fn State.has_sound_clubs(self) -> Bool {
  every id: Text {
    if @saved_club(id) is some(club) { club.is_sound() }
  }
}

// Each turn is with someone who is in that print's club.
pub spec fn State.has_sound_turns(self) -> Bool {
  every id: Text {
    if @prints.row(id) is some(row) and @saved_print(id)?.stage is some(:on_press(turn)) {
      @saved_club(row.owner) is some(club) and club.relay.has(turn.member_id)
    }
  }
}

pub spec fn State.has_sound_pins(self) -> Bool {
  every id: Text {
    if @saved_print(id) is some(it) { it.has_sound_pins() }
  }
}

pub proof fn new_state_is_sound() {
  claim State {}.has_sound_clubs() and State {}.has_sound_turns()
  claim State {}.has_sound_pins()
}

fn State.has_player_for(self, row: Private<Print>?) -> Bool {
  (some(stored), some(:on_press(turn))) = (row, inside(row)?.stage) else return true
  inside(@clubs.get(stored.owner)) is some(club) and club.relay.has(turn.member_id)
}

fn State.has_authors_for(self, row: Private<Print>?) -> Bool {
  (some(stored), some(pins)) = (row, inside(row)?.pins) else return true
  if pins.is_empty() { return true }
  inside(@clubs.get(stored.owner)) is some(club) and pins.all(pin => club.relay.has(pin.author_id))
}

// For a rule that can be broken by changing a print, or by changing its club.
fn all_touched_prints(before: State, after: State, is_sound: fn(Private<Print>?) -> Bool) -> Bool {
  after.prints.all_changes(before.prints, (_, _, row) => is_sound(row))
    and after.clubs.all_changes(before.clubs, (id, _, _) => {
      after.prints.all_with_key(it => it.on_press, id).values().all(row => is_sound(row))
    })
}

fn State.has_finished_prints(self, club_id: Str) -> Bool {
  @prints.all_by(it => it.finished).under(club_id).limit(1).count() > 0
}

// Whether a change adds exactly this many rows. It mustn't hide one by removing another.
fn gains_rows<V: Copy + Owned + Equal, By: store.Indexes<Text, V>>(
  before: store.Table<Text, V, store.InMemory, By>,
  after: store.Table<Text, V, store.InMemory, By>,
  count: Int,
) -> Bool {
  if after.all_changes(before, (_, was, _) => was is not none) { return count == 0 }
  after.all_changes(before, (_, _, now) => now is not none)
    and count == after.size() - before.size()
}

fn all_club_changes(before: State, after: State, is_allowed: fn(Club?, Club?) -> Bool) -> Bool {
  after.clubs.all_changes(before.clubs, (_, was, now) => is_allowed(inside(was), inside(now)))
}

fn all_print_changes(
  before: State,
  after: State,
  tx: saved_state.Tx,
  is_allowed: fn(PrintChange) -> Bool,
) -> Bool {
  after.prints.all_changes(before.prints, (_, was, now) => {
    club_id = was?.owner else now?.owner else return true
    club = inside(before.clubs.get(club_id))
    is_allowed(PrintChange {
      before: inside(was),
      after: inside(now),
      club,
      user_id: tx.user_id,
      time: tx.now,
    })
  })
}

// Only the rules may call this, since it reads any club's row.
fn inside<T: Copy>(row: Private<T>?) -> T? {
  stored = try row
  stored.read(private_rows.read_as(stored.owner))
}
