// A trial is layers that might be printed next, worked out from the block as it stands.
import json { Json }
import ./design { Design }
import ./inks { Ink }
import ./press { Impression }

// The cells to carve, and the ink to print from what's left.
pub data TrialStep { ink: Ink, cuts: Set<Int> }
pub TrialStep is Json

// The layers that there would be if `steps` were printed on top of `printed`.
pub fn pulled(printed: [Impression], steps: [TrialStep]) -> List<Impression> {
  var impressions: List<Impression> = printed
  for step in steps {
    impressions.push(press.next_impression(impressions, step.ink, step.cuts))
  }

  impressions
}

// The cells that would be gone from the block by then.
pub fn carved_by(printed: [Impression], steps: [TrialStep]) -> Set<Int> {
  var carved = press.carved_after(printed)
  for step in steps { carved.add_all(step.cuts) }

  carved
}

// Whether the inks and the block would both last for another step.
pub fn has_room(design: Design, printed: [Impression], steps: [TrialStep]) -> Bool {
  printed.size + steps.size < design.inks.size
    and carved_by(printed, steps).size != design.target.size
}

// Whether each step follows a real layer's rules, given those before it.
pub fn is_printable(design: Design, printed: [Impression], steps: [TrialStep]) -> Bool {
  every i, step in steps {
    has_room(design, printed, steps[..i])
      and design.inks.has(step.ink)
      and printed.all(layer => layer.ink != step.ink)
      and steps[..i].all(earlier => earlier.ink != step.ink)
      and step.cuts.all(cut => 0 <= cut < design.target.size)
  }
}

// The steps, less any cuts that would be gone by then, and as far as the block lasts.
pub fn fitted(design: Design, printed: [Impression], steps: [TrialStep]) -> List<TrialStep> {
  var kept = List<TrialStep>()
  for i, step in steps {
    carved = carved_by(printed, steps[..i])
    if carved.size == design.target.size { break }
    kept.push(TrialStep { ink: step.ink, cuts: step.cuts.difference(carved) })
  }

  kept
}

// What's left of a trial once a real layer has taken the place of its first step. That layer is the
// last of `printed`. Nothing is left if it's in another ink.
pub fn carried_on(design: Design, printed: [Impression], steps: [TrialStep]) -> List<TrialStep> {
  if steps.size < 2 or printed.last()?.ink != steps[0].ink { return [] }
  var rest: List<TrialStep> = steps[1..]
  rest[0].cuts.add_all(steps[0].cuts)
  fitted(design, printed, rest)
}
