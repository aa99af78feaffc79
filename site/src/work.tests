// src/undo.tests compares the page with a model. With no page, this can try far longer sessions.
import ../../share/trial { step_of }

type Cell = Int where 0 <= it < 4
type Steps = List<TrialStep> where it.size <= 3

type Change =
  | stroke(Cell, Bool)
  | clear
  | choose(Ink)
  | add_step(Ink)
  | take_back
  | replace(Steps)
  | go(Direction)

fn Work.make(edit self, change: Change) {
  match change {
    :add_step(ink) => @add_step(ink)
    :replace(steps) => @replace(steps)
    :go(direction) => @go(direction)
    _ if @steps().is_empty() => {}
    :stroke(cell, is_ticked) => {
      @begin_stroke()
      @mark(cell, is_ticked)
    }
    :clear => @clear_ticks()
    :choose(ink) => @choose(ink)
    :take_back => @keep_steps(@steps().size - 1)
  }
}

test "whatever is done after work is replaced, Undo can still reach all of that work" (
  before: List<Change>,
  steps: Steps,
  after: List<Change>,
) {
  var work = Work([step_of(:lemon, [0])])
  for change in before { work.make(change) }
  replaced: List<TrialStep> = copy work.steps()
  work.replace(steps)
  for change in after.filter(it => it is not :go(_)) { work.make(change) }
  while work.can_undo() and work.steps() != replaced { work.go(:undo) }
  expect work.steps() == replaced
}
