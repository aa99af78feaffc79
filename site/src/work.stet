// The ticks and inks of a turn or a trial, with what Undo and Redo would bring back. Only this
// module can change them, so nothing replaces them without Undo knowing.
import extra/undo { History }
import ../../share/inks { Ink }
import ../../share/trial { TrialStep }
import ./toolbar { Direction }

// `replacements` counts the times that all the steps have been replaced. Two versions in a row have
// the same count if only a stroke came between them.
data Version { steps: List<TrialStep>, replacements: Int = 0 }

// A turn has one step. The tools work on the last.
pub type Work { now: Version, history: History<Version> = History.new() }
  claim @history.max_steps > 0

pub fn Work.new(steps: [TrialStep]) -> Work { Work { now: Version { steps } } }

pub fn Work.steps(self) -> [TrialStep] { @now.steps }

pub fn Work.last(self) -> read TrialStep { @now.steps[@now.steps.size - 1] }

fn Version.last(self) -> edit TrialStep { @steps[@steps.size - 1] }

pub fn Work.choose(edit self, ink: Ink) { @now.last().ink = ink }

// All that's marked until the next stroke begins is one change.
pub fn Work.begin_stroke(edit self) { @history.record(@now) }

pub fn Work.mark(edit self, cell: Int, is_ticked: Bool) {
  edit cuts = @now.last().cuts
  if is_ticked { cuts.add(cell) } else { cuts.swap_remove(cell) }
}

pub fn Work.clear_ticks(edit self) { @history.change(edit @now, it => it.last().cuts.clear()) }

// This is one change, whatever it replaces.
pub fn Work.replace(edit self, steps: [TrialStep]) {
  @history.record(@now)
  @now = Version { steps, replacements: @now.replacements + 1 }
}

pub fn Work.add_step(edit self, ink: Ink) {
  @forget_strokes()
  @now.steps.push(TrialStep { ink, cuts: Set() })
}

pub fn Work.keep_steps(edit self, count: Int) {
  @forget_strokes()
  @now.steps.truncate(count)
}

// Undo mustn't bring one step's ticks into another, but can still bring back what was replaced.
fn Work.forget_strokes(edit self) {
  var earlier = copy @now
  while @history.undo(edit earlier) {
    if earlier.replacements != @now.replacements { return @history.record(earlier) }
  }

  @history.clear()
}

pub fn Work.can_undo(self) -> Bool { @history.can_undo() }

pub fn Work.can_redo(self) -> Bool { @history.can_redo() }

// Undoing or redoing a stroke leaves the ink that's chosen now.
pub fn Work.go(edit self, direction: Direction) {
  (ink, replacements) = (@now.steps.last()?.ink, @now.replacements)
  direction.apply(edit @history, edit @now)
  if @now.replacements == replacements and ink is some(chosen) { @choose(chosen) }
}

// The page never calls these two. They let the claim below follow one change after another.
fn Work.after_replacing(self, steps: [TrialStep]) -> Work {
  var work = copy self
  work.replace(steps)
  work
}

fn Work.after_going(self, direction: Direction) -> Work {
  var work = copy self
  work.go(direction)
  work
}

// Undo brings back every step's ticks and ink, and Redo replaces them again.
pub proof fn replacing_is_one_change(work: Work, steps: [TrialStep]) {
  claim if work.after_replacing(steps) returns replaced {
    identical(replaced.steps(), steps)
      and identical(replaced.after_going(:undo).steps(), work.steps())
      and identical(replaced.after_going(:undo).after_going(:redo).steps(), steps)
  }
}
