// A print, as it's saved, and what a turn does to it.
part print_pins

import calls
import ../share/design { Design }
import ../share/inks { Ink }
import ../share/press { Impression }
import ../share/trial { TrialStep }

pub type Title = Text
  where not it.is_blank() and it.char_count() <= 60, "Enter a title of up to 60 characters."

pub type Note = Text where it.char_count() <= 200, "Keep the note to 200 characters."

pub data Layer { impression: Impression, printer_id: Text, note: Note, printed_at: Moment }

// `number` goes up whenever the turn moves, so it tells whether a screen is out of date.
pub data Turn { member_id: Text, number: Int, since: Moment }

// After this long, any member may skip a turn.
pub const patience = 48h

pub type Stage = on_press(Turn) | finished(Moment)

// A trial that's up for the club to see. Its steps start from the block as it stands.
pub data Pin { id: Text, author_id: Text, note: Note, steps: List<TrialStep>, pinned_at: Moment }

pub const max_pins = 20

// The last pin that someone took down. Its steps follow each layer as if it were still up, and
// there are none left once it would have come down.
pub data TakenDown { pin: Pin, taker_id: Text, taken_at: Moment }

pub const time_to_put_back = 10m

// The first layer is the one on the paper, and the last is on top. The pins are in the order that
// they were pinned, which is that of their ids.
pub data Print {
  title: Title,
  design: Design,
  layers: List<Layer> = [],
  stage: Stage,
  pins: List<Pin> = [],
  taken_down: List<TakenDown> = [],
}

pub fn Print.turn(self) -> Turn? {
  if @stage is :on_press(turn) { turn } else { none }
}

pub fn Print.impressions(self) -> List<Impression> {
  claim result.size == @layers.size
  claim every i, layer in @layers { identical(result[i], layer.impression) }

  @layers.map(layer => layer.impression)
}

// Whether there are as many layers as inks, or as many carved cells as the block had.
pub spec fn Print.is_spent(self) -> Bool {
  @layers.size == @design.inks.size
    or (@layers.last() is some(top) and top.impression.carved.size == @design.side * @design.side)
}

// What a player sends to the press. `turn_number` is that of the turn that they were shown.
pub data Move { turn_number: Int, ink: Ink, cuts: Set<Int>, note: Note = "" }

pub spec fn Print.accepts(self, player_id: Str, move: Move) -> Bool {
  @stage is :on_press(due)
    and due.member_id == player_id
    and due.number == move.turn_number
    and @design.inks.has(move.ink)
    and every layer in @layers { layer.impression.ink != move.ink }
    and every cut in move.cuts { 0 <= cut < @design.target.size }
}

// Returns the turn, if it's still the one that the person was shown.
pub fn Print.seen_turn(self, turn_number: Int) -> Turn {
  :on_press(turn) = @stage else fail calls.invalid("This print is finished.")
  if turn.number != turn_number {
    fail calls.invalid("The turn has moved on since you saw it. Have another look at the block.")
  }

  turn
}

// Carves the block, prints a layer from what's left, and hands the turn to `next_id`.
pub fn Print.play(edit self, player_id: Str, move: Move, next_id: Str, now: Moment) {
  claim succeeds == (old self).accepts(player_id, move)
  claim if fails { identical(self, old self) }
  claim identical(self, Print {
    ..old self,
    layers: @layers,
    stage: @stage,
    pins: @pins,
    taken_down: @taken_down,
  })

  // One layer goes on top. It's the block as it stood, less the cuts.
  claim if succeeds {
    @layers.size == (old @layers).size + 1
      and identical(@layers[..@layers.size - 1], old @layers)
      and @layers.last() is some(top)
      and top.impression == press.next_impression((old self).impressions(), move.ink, move.cuts)
      and (top.printer_id, top.note, top.printed_at) == (player_id, move.note, now)
  }

  // The next player gets a turn that no screen has shown yet, and all of their two days.
  claim if succeeds and @stage is :on_press(next) {
    next.member_id == next_id and next.number == move.turn_number + 1 and next.since == now
  }

  claim if succeeds { (@stage == :finished(now)) == @is_spent() }
  claim if succeeds { @stage is :on_press(_) or @stage == :finished(now) }

  claim @has_same_pins_but_for_steps(old self)
  claim if succeeds and (old self).has_sound_pins() { @has_sound_pins() }

  turn = @seen_turn(move.turn_number)
  if turn.member_id != player_id { fail calls.forbidden("It isn't your turn.") }
  @check_ink(move.ink)
  if not move.cuts.all(cut => 0 <= cut < @design.target.size) {
    fail calls.invalid("That cell isn't on the block.")
  }

  impression = press.next_impression(@impressions(), move.ink, move.cuts)
  is_last = @layers.size + 1 == @design.inks.size or impression.carved.size == @design.target.size
  @layers.push(Layer { impression, printer_id: player_id, note: move.note, printed_at: now })
  @stage = if is_last { :finished(now) } else { :on_press(turn.handed_to(next_id, now)) }
  @carry_pins_on()
}

fn Print.check_ink(self, ink: Ink) {
  if not @design.inks.has(ink) {
    fail calls.invalid("{ink.label} isn't one of this print's inks.")
  }

  if @layers.any(layer => layer.impression.ink == ink) {
    fail calls.invalid("{ink.label} has been printed already.")
  }
}

pub fn Turn.handed_to(self, member_id: Str, now: Moment) -> Turn {
  Turn { member_id, number: @number + 1, since: now }
}
