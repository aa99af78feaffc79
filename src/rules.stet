// The rules that every change to the saved data has to pass, each with its name and the rows that
// it's asked about. club_rules, print_rules and tally_rules say what they mean. Only the two about
// accounts, and the invariants that compare one table with another, are spelled out here.
//
// A rule that's proved for every mutation takes two lines. The first tests it as each change is
// saved. The second, `proved require`, never runs, so it can't hold that test itself, and each rule
// has its own so that a proof that fails says which rule is at fault.
part of state

pub State is saved_state.Stored {
  keeps_members = true
  keeps_jobs = true
  staff_role = Role.staff.rank()  // The lowest rank for an export that takes `Staff`.

  // This runs after every change, whichever mutation, job or sign-up made it. If a rule is broken,
  // nothing is saved, and the first that's broken is reported. state.tests breaks each one on
  // purpose.
  fn rules(before: State, after: State, edit tx: saved_state.Tx) {
    // A new table won't compile until it's listed here, so that it isn't left without rules.
    State { names: _, unreminded: _, clubs: _, prints: _, tallies: _ } = after

    check_accounts(before, after, edit tx)
    check_clubs(before, after, edit tx)
    check_prints(before, after, edit tx)
    check_layers(before, after, edit tx)
    check_turns(before, after, edit tx)
    check_pins(before, after, edit tx)
    check_tallies(before, after, edit tx)

    // The invariants below test this of whatever is saved. Here it's proved of every mutation.
    if not tx.skips_proof {
      proved require if before.has_sound_clubs() { after.has_sound_clubs() }
      proved require if before.has_sound_clubs() and before.has_sound_turns() {
        after.has_sound_turns()
      }

      proved require if before.has_sound_pins() { after.has_sound_pins() }
    }
  }

  // These are also tested on all the saved rows when a new release starts.
  fn invariants(before: State, after: State, edit checks: saved_state.Checks) {
    well_formed =
      all_club_changes(before, after, (_, now) => club_rules.has_its_host_and_no_repeats(now))
    checks.guard_rule("a club's host is in it, and nobody is in it twice", well_formed)

    has_players = all_touched_prints(before, after, row => after.has_player_for(row))
    checks.guard_rule("the turn is with someone who is in the club", has_players)

    has_authors = all_touched_prints(before, after, row => after.has_authors_for(row))
    checks.guard_rule("a pin's author is in the club", has_authors)

    sound_pins = after.prints.all_changes(
      before.prints,
      (_, _, row) => print_rules.has_printable_pins_one_each(inside(row)),
    )
    checks.guard_rule("a print on the press has up to 20 printable pins, one each", sound_pins)

    has_clubs = after.prints.all_new_values(
      before.prints,
      row => row.owner,
      id => after.clubs.has(id),
    )
      and after.clubs.all_changes(before.clubs, (id, _, row) => {
        row is not none or not after.has_finished_prints(id)
      })

    checks.guard_rule("a closed club leaves no prints behind", has_clubs)
  }
}

fn check_accounts(before: State, after: State, edit tx: saved_state.Tx) {
  only_own_name =
    after.names.all_changes(before.names, (member_id, _, _) => member_id == tx.user_id)
  tx.guard_rule(
    "only staff can set someone else's name",
    only_own_name or tx.role >= Role.staff.rank(),
  )

  only_own_choice = after.unreminded.all_changes(before.unreminded, (id, _, _) => id == tx.user_id)
  tx.guard_rule("each person decides about their own mail", only_own_choice)
}

fn check_clubs(before: State, after: State, edit tx: saved_state.Tx) {
  joins_by_consent = tx.keeps_rule(
    "nobody is put in a club by someone else",
    all_club_changes(
      before,
      after,
      (was, now) => club_rules.adds_nobody_else(was, now, tx.user_id),
    ),
  )
  proved require joins_by_consent

  host_runs_club = tx.keeps_rule(
    "only its host runs a club",
    all_club_changes(
      before,
      after,
      (was, now) => club_rules.is_hosts_change_or_own_seat(was, now, tx.user_id),
    ),
  )
  proved require host_runs_club

  closes_when_alone = tx.keeps_rule(
    "a club only closes once its host is alone",
    all_club_changes(before, after, club_rules.closes_only_when_alone),
  )
  proved require closes_when_alone

  removal_replaces_link = tx.keeps_rule(
    "removing a member replaces the invitation link",
    all_club_changes(
      before,
      after,
      (was, now) => club_rules.replaces_link_on_removal(was, now, tx.user_id),
    ),
  )
  proved require removal_replaces_link

  leavers_are_listed = tx.keeps_rule(
    "a link's leavers are those who left while it was current",
    all_club_changes(before, after, club_rules.lists_the_links_leavers),
  )
  proved require leavers_are_listed

  leavers_stay_out = tx.keeps_rule(
    "a link's leavers don't come back by it",
    all_club_changes(before, after, club_rules.keeps_leavers_out),
  )
  proved require leavers_stay_out

  joins_under_enabled_host = tx.keeps_rule(
    "nobody joins a club while its host is disabled",
    all_club_changes(
      before,
      after,
      (was, now) => club_rules.grows_only_under_a_host(was, now, tx.members),
    ),
  )
  proved require joins_under_enabled_host

  new_host_is_enabled = tx.keeps_rule(
    "no club is handed to a disabled account",
    all_club_changes(
      before,
      after,
      (was, now) => club_rules.passes_only_to_enabled(was, now, tx.members),
    ),
  )
  proved require new_host_is_enabled
}

// Who may start and change a print, and what never changes.
fn check_prints(before: State, after: State, edit tx: saved_state.Tx) {
  only_members_change = tx.keeps_rule(
    "a print stays in its club, and only members change it",
    all_print_changes(before, after, tx, it => it.is_by_member())
      and after.prints.all_changes(
        before.prints,
        (_, was, now) => print_rules.stays_in_its_club(was?.owner, now?.owner),
      ),
  )
  proved require only_members_change

  host_starts_and_deletes = tx.keeps_rule(
    "only the host starts or deletes a print",
    all_print_changes(before, after, tx, it => it.starts_or_deletes_as_host()),
  )
  proved require host_starts_and_deletes

  press_has_room = tx.keeps_rule(
    "a print only starts if its club's press has room",
    after.prints.all_new_values(
      before.prints,
      row => row.owner,
      club_id => print_rules.fit_on_press(after.prints.count_by(it => it.on_press, club_id)),
    ),
  )
  proved require press_has_room

  design_is_fixed = tx.keeps_rule(
    "a print's target and inks never change",
    all_print_changes(before, after, tx, it => it.keeps_design()),
  )
  proved require design_is_fixed

  finished_is_fixed = tx.keeps_rule(
    "a finished print never changes",
    all_print_changes(before, after, tx, it => it.leaves_finished_alone()),
  )
  proved require finished_is_fixed

  ink_goes_with_club = tx.keeps_rule(
    "a print that has ink only goes with its club",
    after.prints.all_changes(before.prints, (_, was, now) => {
      now is not none
        or print_rules.may_be_deleted(inside(was), after.clubs.has(was?.owner else ""))
    }),
  )
  proved require ink_goes_with_club
}

fn check_layers(before: State, after: State, edit tx: saved_state.Tx) {
  layers_keep_order = tx.keeps_rule(
    "printed layers never change or change order",
    all_print_changes(before, after, tx, it => it.keeps_layers_in_order()),
  )
  proved require layers_keep_order

  prints_in_turn = tx.keeps_rule(
    "only the member whose turn it is can print",
    all_print_changes(before, after, tx, it => it.prints_only_in_turn()),
  )
  proved require prints_in_turn

  carved_stays_bare = tx.keeps_rule(
    "a carved cell never takes ink again",
    all_print_changes(before, after, tx, it => it.keeps_carved_cells_bare()),
  )
  proved require carved_stays_bare

  each_ink_once = tx.keeps_rule(
    "only the host's inks are printed, each once",
    all_print_changes(before, after, tx, it => it.uses_each_ink_once()),
  )
  proved require each_ink_once
}

fn check_turns(before: State, after: State, edit tx: saved_state.Tx) {
  player_has_two_days = tx.keeps_rule(
    "for two days, only its player or the host ends a turn",
    all_print_changes(before, after, tx, it => it.moves_turn_by_right()),
  )
  proved require player_has_two_days

  number_goes_up = tx.keeps_rule(
    "the turn's number goes up with each turn or layer",
    all_print_changes(before, after, tx, it => it.numbers_each_turn()),
  )
  proved require number_goes_up

  time_runs_from_now = tx.keeps_rule(
    "a turn's two days run from when it begins",
    all_print_changes(before, after, tx, it => it.times_turn_from_now()),
  )
  proved require time_runs_from_now

  turn_follows_relay = tx.keeps_rule(
    "the turn goes to the next member in the relay",
    all_print_changes(before, after, tx, it => it.follows_the_relay()),
  )
  proved require turn_follows_relay

  ends_when_due = tx.keeps_rule(
    "a print ends with its inks or block, or by its host",
    all_print_changes(before, after, tx, it => it.finishes_when_due()),
  )
  proved require ends_when_due
}

fn check_pins(before: State, after: State, edit tx: saved_state.Tx) {
  pins_in_own_name = tx.keeps_rule(
    "nobody pins or edits a pin in someone else's name",
    all_print_changes(before, after, tx, it => it.pins_in_own_name()),
  )
  proved require pins_in_own_name

  author_or_host_unpins = tx.keeps_rule(
    "only its author or the host takes a pin down",
    all_print_changes(before, after, tx, it => it.unpins_by_right()),
  )
  proved require author_or_host_unpins

  down_pin_is_unaltered = tx.keeps_rule(
    "a pin that's down is kept as it was, for its taker",
    all_print_changes(before, after, tx, it => it.keeps_pins_as_taken_down()),
  )
  proved require down_pin_is_unaltered
}

fn check_tallies(before: State, after: State, edit tx: saved_state.Tx) {
  (so_far, today) = (before.tally(tx.user_id, tx.now), after.tally(tx.user_id, tx.now))

  counts_are_right = tx.keeps_rule(
    "a tally counts just its account's new clubs and prints",
    tally_rules.gains_rows(before.clubs, after.clubs, today.clubs - so_far.clubs)
      and tally_rules.gains_rows(before.prints, after.prints, today.prints - so_far.prints)
      and after.tallies.all_changes(
        before.tallies,
        (key, _, _) => tally_rules.is_own_for_today(key, tx.user_id, tx.now),
      ),
  )
  proved require counts_are_right

  within_limits = tx.keeps_rule(
    "an account keeps to its limits for the day",
    tally_rules.keeps_to_limits(so_far, today),
  )
  proved require within_limits
}

// A club's host is in it, and nobody is in it twice.
spec fn State.has_sound_clubs(self) -> Bool {
  every id: Text {
    if @saved_club(id) is some(club) { club.is_sound() }
  }
}

// Each turn is with someone who is in that print's club.
pub spec fn State.has_sound_turns(self) -> Bool {
  every id: Text {
    if @prints.row(id) is some(row) and @saved_print(id)?.stage is some(:on_press(turn)) {
      @saved_club(row.owner) is some(club) and club.relay.has(turn.member_id)
    }
  }
}

pub spec fn State.has_sound_pins(self) -> Bool {
  every id: Text {
    if @saved_print(id) is some(it) { it.has_sound_pins() }
  }
}

pub proof fn new_state_is_sound() {
  claim State {}.has_sound_clubs() and State {}.has_sound_turns()
  claim State {}.has_sound_pins()
}

fn State.has_player_for(self, row: Private<Print>?) -> Bool {
  (some(stored), some(:on_press(turn))) = (row, inside(row)?.stage) else return true
  inside(@clubs.get(stored.owner)) is some(club) and club.relay.has(turn.member_id)
}

fn State.has_authors_for(self, row: Private<Print>?) -> Bool {
  (some(stored), some(pins)) = (row, inside(row)?.pins) else return true
  if pins.is_empty() { return true }
  inside(@clubs.get(stored.owner)) is some(club) and pins.all(pin => club.relay.has(pin.author_id))
}

// For a rule that can be broken by changing a print, or by changing its club.
fn all_touched_prints(before: State, after: State, is_sound: fn(Private<Print>?) -> Bool) -> Bool {
  after.prints.all_changes(before.prints, (_, _, row) => is_sound(row))
    and after.clubs.all_changes(before.clubs, (id, _, _) => {
      after.prints.all_with_key(it => it.on_press, id).values().all(row => is_sound(row))
    })
}

fn State.has_finished_prints(self, club_id: Str) -> Bool {
  @prints.all_by(it => it.finished).under(club_id).limit(1).count() > 0
}

fn all_club_changes(before: State, after: State, is_allowed: fn(Club?, Club?) -> Bool) -> Bool {
  after.clubs.all_changes(before.clubs, (_, was, now) => is_allowed(inside(was), inside(now)))
}

fn all_print_changes(
  before: State,
  after: State,
  tx: saved_state.Tx,
  is_allowed: fn(PrintChange) -> Bool,
) -> Bool {
  after.prints.all_changes(before.prints, (_, was, now) => {
    club_id = was?.owner else now?.owner else return true
    club = inside(before.clubs.get(club_id))
    is_allowed(PrintChange {
      before: inside(was),
      after: inside(now),
      club,
      user_id: tx.user_id,
      time: tx.now,
    })
  })
}

// Only the rules may call this, since it reads any club's row.
fn inside<T: Copy>(row: Private<T>?) -> T? {
  stored = try row
  stored.read(private_rows.read_as(stored.owner))
}
