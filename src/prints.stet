// Starting a print, and looking at one.
import calls
import server/backend { Now, Tx, User }
import server/private_rows { Private }
import ../share/design { Design }
import ../share/press { Impression }
import ../share/scoring
import ../share/trial { TrialStep }
import ./access { Membership }
import ./account
import ./club { max_on_press }
import ./print { Pin, Print, Turn }
import ./reminders
import ./state { State }

pub type Title = print.Title

pub data ShownLayer { impression: Impression, printer: Text, note: Text, printed_at: Moment }

pub data NextPlayer { id: Text, name: Text }

// `next_player` is none in a club of one.
pub data ShownTurn {
  number: Int,
  player: Text,
  next_player: NextPlayer?,
  since: Moment,
  is_mine: Bool,
  may_skip: Bool,
}

// `likeness` is what the print would have after all of the steps.
pub data ShownPin {
  key id: Text,
  author: Text,
  note: Text,
  steps: List<TrialStep>,
  likeness: Int,
  pinned_at: Moment,
  may_take_down: Bool,
}

// A pin that the user took down, and could put back now. Its note and steps aren't sent.
pub data PutBackOffer { pin_id: Text, author: Text }

// `turn` is none once it's finished. The best pin comes first, and among equals the earliest.
pub data ShownPrint {
  id: Text,
  club_id: Text,
  club_name: Text,
  title: Text,
  design: Design,
  layers: List<ShownLayer>,
  turn: ShownTurn?,
  pins: List<ShownPin>,
  offer: PutBackOffer?,
  is_host: Bool,
}

export query one(user: User, now: Now, db: State, id: Text) -> ShownPrint {
  claim succeeds == db.shows_print_to(id, user.id)

  // The page draws and scores these, and its moves name this turn.
  claim if succeeds {
    db.saved_print(id) is some(it)
      and result.design == it.design
      and result.layers.size == it.layers.size
      and every i, layer in it.layers { result.layers[i].impression == layer.impression }
      and result.turn?.number == it.turn()?.number
      and result.turn?.is_mine == it.turn().map(turn => turn.member_id == user.id)
  }

  // Each pin is shown with its saved steps, and the likeness that they lead to. The best is first.
  claim if succeeds {
    db.saved_print(id) is some(it)
      and result.pins.size == it.pins.size
      and every shown in result.pins {
        any pin in it.pins { is_shown_as(it, pin, shown) }
      }
      and every i in 1..result.pins.size { result.pins[i - 1].likeness >= result.pins[i].likeness }
  }

  // Nobody is offered a pin that someone else took down, or after ten minutes.
  claim if succeeds and result.offer is some(offer) {
    db.saved_print(id)?.taken_down_by(user.id) is some(taken)
      and taken.pin.id == offer.pin_id
      and now - taken.taken_at < 10m
  }

  (member, saved) = access.print(db, user, id)
  ShownPrint {
    id,
    club_id: member.club_id,
    club_name: member.club.name,
    title: saved.title,
    design: saved.design,
    layers: saved.layers.map(layer => ShownLayer {
      impression: layer.impression,
      printer: account.name_of(db, layer.printer_id),
      note: layer.note,
      printed_at: layer.printed_at,
    }),
    turn: saved.turn().map(turn => shown_turn(db, member, turn, now)),
    pins: saved.pins.map(pin => shown_pin(db, member, saved, pin)).sorted_by(pin => -pin.likeness),
    offer: put_back_offer(db, member, saved, now),
    is_host: member.is_host(),
  }
}

fn shown_turn(db: State, member: Membership, turn: Turn, now: Moment) -> ShownTurn {
  next_id = member.club.next_after(turn.member_id)
  next = NextPlayer { id: next_id, name: account.name_of(db, next_id) }
  ShownTurn {
    number: turn.number,
    player: account.name_of(db, turn.member_id),
    next_player: if next_id != turn.member_id { next } else { none },
    since: turn.since,
    is_mine: turn.member_id == member.user_id,
    may_skip: member.may_skip(turn, now),
  }
}

spec fn is_shown_as(saved: Print, pin: Pin, shown: ShownPin) -> Bool {
  shown.id == pin.id
    and identical(shown.steps, pin.steps)
    and shown.likeness
      == scoring.assess(saved.design, trial.pulled(saved.impressions(), pin.steps)).likeness
}

fn shown_pin(db: State, member: Membership, saved: Print, pin: Pin) -> ShownPin {
  claim is_shown_as(saved, pin, result)

  ShownPin {
    id: pin.id,
    author: account.name_of(db, pin.author_id),
    note: pin.note,
    steps: pin.steps,
    likeness: scoring.assess(saved.design, trial.pulled(saved.impressions(), pin.steps)).likeness,
    pinned_at: pin.pinned_at,
    may_take_down: member.may_take_down(pin),
  }
}

fn put_back_offer(db: State, member: Membership, saved: Print, now: Moment) -> PutBackOffer? {
  taken = try member.last_taken_down(saved)
  if saved.why_not_put_back(taken, member.club.relay, now) is not none { return none }
  PutBackOffer { pin_id: taken.pin.id, author: account.name_of(db, taken.pin.author_id) }
}

// Returns the new print's id.
export mutation start(
  user: User,
  now: Now,
  edit db: State,
  edit tx: Tx,
  club_id: Text,
  design: Design,
  title: Title,
  first_player: Text,
) -> Text {
  host = access.hosting(db, user, club_id)
  if not host.club.relay.has(first_player) {
    fail calls.invalid("They aren't in the club. Choose someone else.", field: "first_player")
  }

  if design.is_blank() {
    fail calls.invalid("The target is blank, so there's nothing to print.")
  }

  if db.prints.count_by(it => it.on_press, club_id) >= max_on_press {
    fail calls.invalid(
      "The press is full, with {max_on_press} prints. Finish or discard one first."
    )
  }

  db.save_tally(user.id, now, db.tally(user.id, now).with_print())
  id = tx.new_id()
  first_turn = Turn { member_id: first_player, number: 1, since: now }
  db.prints.insert(id, Private(club_id, Print { title, design, stage: :on_press(first_turn) }))
  reminders.schedule(edit tx, id, first_turn)
  id
}

// Starts a print that has the same target and inks as another, and returns its id.
export mutation start_again(user: User, now: Now, edit db: State, edit tx: Tx, id: Text) -> Text {
  (member, earlier) = access.print(db, user, id)
  member.check_is_host()
  if earlier.turn() is not none { fail calls.invalid("This print isn't finished yet.") }

  // The relay goes on from where it stopped, or from the top if that printer has left.
  relay = member.club.relay
  first_player = match earlier.layers.last()?.printer_id {
    some(last) if relay.has(last) => member.club.next_after(last)
    else => relay[0]
  }

  start(user, now, edit db, edit tx, member.club_id, earlier.design, earlier.title, first_player)
}
