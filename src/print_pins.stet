// How a print's pins are put up, carried on, taken down and put back.
part of print

const no_room = "This print has {max_pins} pins, and there's no room for another."

// What a member sends to be pinned up. `layer_count` is how many layers they were shown.
pub data Proposal { layer_count: Int, steps: List<TrialStep>, note: Note = "" }

pub spec fn Print.accepts_pin(self, author_id: Str, proposal: Proposal) -> Bool {
  @stage is :on_press(_)
    and proposal.layer_count == @layers.size
    and can_print(@design, @layers, proposal.steps)
    and @pins.count(pin => pin.author_id != author_id) < 20
}

// Adds a pin after all the others, in place of any that its author had.
pub fn Print.pin_up(edit self, id: Str, author_id: Str, proposal: Proposal, now: Moment) {
  proved require @stage is :on_press(_)
  claim succeeds == (old self).accepts_pin(author_id, proposal)
  claim identical(self, Print { ..old self, pins: @pins })
  claim every pin in @pins {
    (pin.author_id == author_id and pin.pinned_at == now) or (old @pins).has(pin)
  }

  claim every was in old @pins { was.author_id == author_id or @pins.has(was) }

  claim if succeeds {
    @pins.last() is some(new)
      and new.author_id == author_id
      and new.note == proposal.note
      and new.pinned_at == now
      and new.steps.size == proposal.steps.size
      and trial.is_trimmed(new.steps, @impressions(), proposal.steps)
  }

  claim if succeeds and (old self).has_sound_pins() { @has_sound_pins() }

  if proposal.layer_count != @layers.size {
    fail calls.invalid("A layer has been printed since you saw the block. Have another look at it.")
  }

  printed = @impressions()
  proof printable_means_can_print(@design, @layers, printed, proposal.steps)
  if proposal.steps.is_empty() { fail calls.invalid("A pin needs at least one step.") }
  if not trial.is_printable(@design, printed, proposal.steps) {
    fail calls.invalid("That trial can't be printed from the block as it stands.")
  }

  others = @pins.filter(pin => pin.author_id != author_id)
  if others.size >= max_pins { fail calls.invalid(no_room) }

  steps = trial.fitted(@design, printed, proposal.steps)
  proof printable_means_can_print(@design, @layers, printed, steps)
  @pins = others + [Pin { id, author_id, note: proposal.note, steps, pinned_at: now }]
}

pub fn Print.is_pinned_by(self, author_id: Str) -> Bool {
  claim result == has_pin_by(@pins, author_id)

  @pins.any(pin => pin.author_id == author_id)
}

// Whether it has the pins that `earlier` had, but for this author's.
pub spec fn Print.is_unpinned(self, earlier: Print, author_id: Str) -> Bool {
  are_all_but_one(@pins, earlier.pins, author_id)
    and not has_pin_by(@pins, author_id)
    and if are_sound(earlier.design, earlier.layers, earlier.pins) {
      are_sound(earlier.design, earlier.layers, @pins)
    }
}

spec fn are_all_but_one(kept: [Pin], pins: [Pin], author_id: Str) -> Bool {
  opaque

  every pin in kept { pins.has(pin) }
    and every pin in pins { pin.author_id == author_id or kept.has(pin) }
}

pub fn Print.without_pin_of(self, author_id: Str) -> Print {
  claim identical(result, Print { ..self, pins: result.pins })
  claim result.is_unpinned(self, author_id)
  claim every pin in @pins { pin.author_id == author_id or result.pins.has(pin) }

  Print { ..self, pins: @pins.filter(pin => pin.author_id != author_id) }
}

// Keeps the pin for `taker_id` to put back, in place of any that they took down before. Those that
// it's too late to put back are dropped.
pub fn Print.take_down(edit self, pin: Pin, taker_id: Str, now: Moment) {
  proved require @stage is :on_press(_)
  claim identical(self, Print { ..old self, pins: @pins, taken_down: @taken_down })
  claim @is_unpinned(old self, pin.author_id) and not @pins.has(pin)
  claim every was in old @pins { was.author_id == pin.author_id or @pins.has(was) }
  claim identical(@taken_down_by(taker_id), some(TakenDown { pin, taker_id, taken_at: now }))
  claim every kept in @taken_down {
    (old @taken_down).has(kept) or identical(kept, TakenDown { pin, taker_id, taken_at: now })
  }

  @pins = @without_pin_of(pin.author_id).pins
  others = @taken_down.filter(it => it.taker_id != taker_id and not it.is_too_late(now))
  @taken_down = others + [TakenDown { pin, taker_id, taken_at: now }]
}

pub spec fn Print.taken_down_by(self, taker_id: Str) -> TakenDown? {
  @taken_down.first_where(it => it.taker_id == taker_id)
}

fn TakenDown.is_too_late(self, now: Moment) -> Bool { now - @taken_at >= time_to_put_back }

fn TakenDown.carried_on(self, design: Design, printed: [Impression]) -> TakenDown {
  TakenDown { ..self, pin: Pin { ..@pin, steps: trial.carried_on(design, printed, @pin.steps) } }
}

pub spec fn Print.accepts_back(self, taken: TakenDown, relay: [Text], now: Moment) -> Bool {
  now - taken.taken_at < 10m
    and relay.has(taken.pin.author_id)
    and can_print(@design, @layers, taken.pin.steps)
    and not has_pin_by(@pins, taken.pin.author_id)
    and @pins.size < 20
}

// Says why a pin can't be put back, or is none if it can. `relay` is the club's.
pub fn Print.why_not_put_back(self, taken: TakenDown, relay: [Text], now: Moment) -> Text? {
  claim (result is none) == @accepts_back(taken, relay, now)

  (pin, printed) = (taken.pin, @impressions())
  proof printable_means_can_print(@design, @layers, printed, pin.steps)
  if taken.is_too_late(now) { return "A pin can only be put back within ten minutes." }
  if not relay.has(pin.author_id) { return "That pin's author isn't in the club any more." }
  if pin.steps.is_empty() or not trial.is_printable(@design, printed, pin.steps) {
    return "A layer has been printed since, and that pin doesn't carry on from it."
  }

  if @is_pinned_by(pin.author_id) { return "That pin's author has put up another since." }
  if @pins.size >= max_pins { return no_room }
  none
}

// Returns a pin to its old place, which uses up its taker's offer.
pub fn Print.put_back(edit self, taken: TakenDown, relay: [Text], now: Moment) {
  proved require @stage is :on_press(_)
  claim succeeds == (old self).accepts_back(taken, relay, now)
  claim identical(self, Print { ..old self, pins: @pins, taken_down: @taken_down })
  claim if succeeds { are_all_and_one(@pins, old @pins, taken.pin) }
  claim if succeeds { @taken_down_by(taken.taker_id) is none }
  claim every kept in @taken_down { (old @taken_down).has(kept) }
  claim if succeeds and (old self).has_sound_pins() { @has_sound_pins() }

  if @why_not_put_back(taken, relay, now) is some(reason) { fail calls.invalid(reason) }
  place = @pins.find_where(it => it.id > taken.pin.id) else @pins.size
  @pins.insert(place, taken.pin)
  @taken_down = @taken_down.filter(it => it.taker_id != taken.taker_id)
}

pub spec fn are_all_and_one(more: [Pin], pins: [Pin], added: Pin) -> Bool {
  more.has(added)
    and every pin in pins { more.has(pin) }
    and every pin in more { added == pin or pins.has(pin) }
}

// Brings each pin, up or down, into line with the layer that has just been printed.
fn Print.carry_pins_on(edit self) {
  proved require @layers.size > 0
  claim identical(self, Print { ..old self, pins: @pins, taken_down: @taken_down })
  claim @has_same_pins_but_for_steps(old self)
  claim if is_carved_on_grid(@design, @layers)
      and are_sound(@design, @layers[..@layers.size - 1], old @pins) {
    @has_sound_pins()
  }

  (printed, under) = (@impressions(), @layers.size - 1)
  is_finished = @stage is :finished(_)
  @pins = if is_finished { [] } else { carried_pins(@design, printed, @pins) }
  @taken_down = if is_finished {
    []
  } else {
    @taken_down.map(it => it.carried_on(@design, printed))
  }

  prove every pin in old @pins {
    can_print(@design, @layers[..under], pin.steps)
      == (pin.steps.size >= 1 and trial.is_printable(@design, printed[..under], pin.steps))
  } by {
    printable_means_can_print(@design, @layers[..under], printed[..under], pin.steps)
  }

  prove every pin in @pins {
    can_print(@design, @layers, pin.steps) == trial.is_printable(@design, printed, pin.steps)
  } by {
    printable_means_can_print(@design, @layers, printed, pin.steps)
  }
}

// Whether each pin, up or down, is one that `earlier` had, and differs only in its steps.
pub spec fn Print.has_same_pins_but_for_steps(self, earlier: Print) -> Bool {
  every kept in @pins {
    any pin in earlier.pins { identical(kept, Pin { ..pin, steps: kept.steps }) }
  }
    and every kept in @taken_down {
      any was in earlier.taken_down {
        identical(kept, TakenDown { ..was, pin: Pin { ..was.pin, steps: kept.pin.steps } })
      }
    }
}

// The pins that stay up after the last of `printed`, with the steps that they have left.
fn carried_pins(design: Design, printed: [Impression], pins: [Pin]) -> List<Pin> {
  claim result.size <= pins.size
  claim every kept in result {
    not kept.steps.is_empty() and any pin in pins {
      identical(kept, Pin { ..pin, steps: trial.carried_on(design, printed, pin.steps) })
    }
  }

  claim if pins.all_distinct(pin => pin.author_id) { result.all_distinct(pin => pin.author_id) }

  pins
    .map(pin => Pin { ..pin, steps: trial.carried_on(design, printed, pin.steps) })
    .filter(pin => not pin.steps.is_empty())
}

// Whether the steps could be printed, one after another, on top of these layers.
pub spec fn can_print(design: Design, layers: [Layer], steps: [TrialStep]) -> Bool {
  opaque

  steps.size >= 1 and layers.size + steps.size <= design.inks.size and every i, step in steps {
    design.inks.has(step.ink)
      and every layer in layers { layer.impression.ink != step.ink }
      and every j in 0..i { steps[j].ink != step.ink }
      and every cut in step.cuts { 0 <= cut < design.target.size }
      and any cell in 0..design.target.size {
        layers.last()?.impression.carved.has(cell) != true
          and every j in 0..i { not steps[j].cuts.has(cell) }
      }
  }
}

pub proof fn printable_means_can_print(
  design: Design,
  layers: [Layer],
  printed: [Impression],
  steps: [TrialStep],
) {
  require printed.size == layers.size
  require every i, layer in layers { identical(printed[i], layer.impression) }
  claim can_print(design, layers, steps)
    == (steps.size >= 1 and trial.is_printable(design, printed, steps))
}

pub spec fn is_carved_on_grid(design: Design, layers: [Layer]) -> Bool {
  if layers.last() is some(top) {
    every cell in top.impression.carved { 0 <= cell < design.target.size }
  }
}

// The last of these is what lets the club print a pin. pin_promise.stet shows that it's enough.
pub spec fn are_sound(design: Design, layers: [Layer], pins: [Pin]) -> Bool {
  opaque

  is_carved_on_grid(design, layers)
    and pins.size <= 20
    and pins.all_distinct(pin => pin.author_id)
    and every pin in pins { can_print(design, layers, pin.steps) }
}

pub spec fn has_pin_by(pins: [Pin], author_id: Str) -> Bool {
  opaque

  any pin in pins { pin.author_id == author_id }
}

pub spec fn Print.has_sound_pins(self) -> Bool {
  if @stage is :on_press(_) { are_sound(@design, @layers, @pins) } else { @pins.is_empty() }
}
