// A trial is layers that might be printed next, worked out from the block as it stands.
import json { Json }
import ./design { Design }
import ./inks { Ink }
import ./press { Impression }

// The cells to carve, and the ink to print from what's left.
pub data TrialStep { ink: Ink, cuts: Set<Int> }
pub TrialStep is Json

// Whether a cell would be gone from the block after the first `count` of the steps.
pub fn is_carved_by(printed: [Impression], steps: [TrialStep], count: Int, cell: Int) -> Bool {
  (printed.last() is some(top) and top.carved.has(cell))
    or any i in 0..count { steps[i].cuts.has(cell) }
}

// Whether any of the block would be left by then.
pub fn block_lasts(design: Design, printed: [Impression], steps: [TrialStep], count: Int) -> Bool {
  any cell in 0..design.target.size { not is_carved_by(printed, steps, count, cell) }
}

// Whether the inks and the block would both last for another step.
pub fn has_room(design: Design, printed: [Impression], steps: [TrialStep]) -> Bool {
  printed.size + steps.size < design.inks.size and block_lasts(design, printed, steps, steps.size)
}

// Whether each step follows a real layer's rules, given those before it.
pub fn is_printable(design: Design, printed: [Impression], steps: [TrialStep]) -> Bool {
  has_valid_choices(design, printed, steps)
    and every i in 0..steps.size { block_lasts(design, printed, steps, i) }
}

// Whether each step has an ink that's left, and cuts that are on the grid.
fn has_valid_choices(design: Design, printed: [Impression], steps: [TrialStep]) -> Bool {
  every i, step in steps {
    printed.size + i < design.inks.size
      and design.inks.has(step.ink)
      and printed.all(layer => layer.ink != step.ink)
      and every j in 0..i { steps[j].ink != step.ink }
      and step.cuts.all(cut => 0 <= cut < design.target.size)
  }
}

// The layers that there would be if `steps` were printed on top of `printed`.
pub fn pulled(printed: [Impression], steps: [TrialStep]) -> List<Impression> {
  claim is_pulled(result, printed, steps, steps.size)

  var impressions: List<Impression> = printed
  for done, step in steps {
    invariant is_pulled(impressions, printed, steps, done)

    impressions.push(press.next_impression(impressions, step.ink, step.cuts))
  }

  impressions
}

// Whether `layers` are those that were printed, and then one for each of the first `count` steps.
pub spec fn is_pulled(
  layers: [Impression],
  printed: [Impression],
  steps: [TrialStep],
  count: Int,
) -> Bool {
  layers.size == printed.size + count
    and every i, layer in printed { identical(layers[i], layer) }
    and every i in 0..count {
      layers[printed.size + i].ink == steps[i].ink and every cell: Int {
        layers[printed.size + i].carved.has(cell) == is_carved_by(printed, steps, i + 1, cell)
      }
    }
}

// The steps, less any cuts that would be gone by then, and as far as the block lasts.
pub fn fitted(design: Design, printed: [Impression], steps: [TrialStep]) -> List<TrialStep> {
  claim is_trimmed(result, printed, steps)
  claim every i in 0..result.size { block_lasts(design, printed, result, i) }
  claim result.size == steps.size or not block_lasts(design, printed, result, result.size)
  claim if is_printable(design, printed, steps) { result.size == steps.size }
  claim if has_valid_choices(design, printed, steps) { is_printable(design, printed, result) }

  var kept = List<TrialStep>()
  for i, step in steps {
    if not block_lasts(design, printed, steps, i) { break }
    cuts = step.cuts.filter(cell => not is_carved_by(printed, steps, i, cell))
    kept.push(TrialStep { ink: step.ink, cuts })
  }

  proof trimming_carves_the_same(kept, printed, steps, kept.size)
  kept
}

// Whether `kept` has the first so many of the steps, each with just the cuts that are still to
// make.
pub spec fn is_trimmed(kept: [TrialStep], printed: [Impression], steps: [TrialStep]) -> Bool {
  opaque

  kept.size <= steps.size and every i, step in kept {
    step.ink == steps[i].ink and every cell: Int {
      step.cuts.has(cell) == (steps[i].cuts.has(cell) and not is_carved_by(printed, steps, i, cell))
    }
  }
}

proof fn trimming_carves_the_same(
  kept: [TrialStep],
  printed: [Impression],
  steps: [TrialStep],
  count: Int,
) {
  require is_trimmed(kept, printed, steps) and 0 <= count <= kept.size
  claim every i in 0..=count {
    every cell: Int {
      is_carved_by(printed, kept, i, cell) == is_carved_by(printed, steps, i, cell)
    }
  }

  if count > 0 { trimming_carves_the_same(kept, printed, steps, count - 1) }
}

// What's left of a trial once a real layer has taken the place of its first step. That layer is the
// last of `printed`. Nothing is left if it's in another ink.
pub fn carried_on(design: Design, printed: [Impression], steps: [TrialStep]) -> List<TrialStep> {
  claim if printed.size > 0 and is_printable(design, printed[..printed.size - 1], steps) {
    is_printable(design, printed, result)
  }

  // It loses its first step, and the later ones only go once the block is used up.
  claim if steps.size < 2 or printed.last()?.ink != steps[0].ink {
    result.is_empty()
  } else {
    result.size == steps.size - 1 or not block_lasts(design, printed, result, result.size)
  }

  // The first step's cuts move to the next, and no step has a cell that's gone by then.
  claim every i, step in result {
    i + 1 < steps.size and step.ink == steps[i + 1].ink and every cell: Int {
      step.cuts.has(cell)
        == ((steps[i + 1].cuts.has(cell) or (i == 0 and steps[0].cuts.has(cell)))
          and not is_carved_by(printed, result, i, cell))
    }
  }

  if steps.size < 2 or printed.last()?.ink != steps[0].ink { return [] }
  var rest: List<TrialStep> = steps[1..]
  rest[0].cuts.add_all(steps[0].cuts)
  prove if is_printable(design, printed[..printed.size - 1], steps) {
    has_valid_choices(design, printed, rest)
  }

  kept = fitted(design, printed, rest)
  proof trimming_carves_the_same(kept, printed, rest, kept.size)
  kept
}
