import ./press { OwlColor, meadow, night_owl, owl_cells, printed }
import ./scoring

pub fn step_of(ink: Ink, cuts: [Int]) -> TrialStep { TrialStep { ink, cuts: Set.of(cuts) } }

// This prints the Night owl exactly.
pub fn good_trial() -> List<TrialStep> {
  [
    step_of(:marigold, owl_cells(:paper)),
    step_of(:umber, owl_cells(:gold)),
    step_of(:ultramarine, owl_cells(:brown)),
  ]
}

// This skips Marigold, and leaves the Night owl at 30%.
pub fn rash_trial() -> List<TrialStep> { [step_of(:umber, owl_cells(:paper))] }

pub fn all_cells(count: Int) -> List<Int> { List.filled_by(count, cell => cell) }

fn owl_likeness(steps: [TrialStep]) -> Int {
  scoring.assess(night_owl(), pulled([], steps)).likeness
}

test "each step is printed over those before it" {
  expect [1, 2, 3].map(count => owl_likeness(good_trial()[..count])) == [17, 56, 100]
  expect owl_likeness(rash_trial()) == 30
  expect pulled(printed([(:lemon, [0])]), [step_of(:sky, [1])])
    == printed([(:lemon, [0]), (:sky, [1])])
}

test "no step follows once the inks or the block are used up" {
  lemon = printed([(:lemon, [0])])
  expect has_room(meadow(), lemon, []) and not has_room(meadow(), lemon, [step_of(:sky, [])])
  expect has_room(meadow(), [], [step_of(:sky, all_cells(15))])
  expect not has_room(meadow(), [], [step_of(:sky, all_cells(16))])
}

test "each step follows a real layer's rules" {
  marigold = printed([(:marigold, [0])])
  expect is_printable(night_owl(), [], good_trial())
  expect is_printable(night_owl(), marigold, [step_of(:umber, all_cells(256))])
  refused: List<TrialStep> = each(
    [step_of(:marigold, [])],
    [step_of(:teal, [])],
    [step_of(:umber, []), step_of(:umber, [])],
    [step_of(:umber, [256])],
    [step_of(:umber, []), step_of(:ultramarine, [-1])],
    [step_of(:umber, all_cells(256)[1..]), step_of(:ultramarine, [])],
  )
  expect not is_printable(night_owl(), marigold, refused)
}

test "a trial carries on only after a layer in its first ink, and only if it has another step" {
  after = printed([(:marigold, owl_cells(:paper))])
  expect carried_on(night_owl(), after, good_trial()) == good_trial()[1..]
  expect carried_on(night_owl(), after, good_trial()[..1]).is_empty()
  expect carried_on(night_owl(), after, good_trial().reversed()).is_empty()
}

test "cuts that weren't made move to the next step, and carved cells drop out of every step" {
  steps = [step_of(:marigold, [0, 1]), step_of(:umber, [2, 3]), step_of(:ultramarine, [4, 5])]
  expect carried_on(night_owl(), printed([(:marigold, [0, 2, 4, 6])]), steps)
    == [step_of(:umber, [1, 3]), step_of(:ultramarine, [5])]
}
