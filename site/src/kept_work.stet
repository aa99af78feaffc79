// What a tab keeps of a turn or a trial. It outlasts a reload or a look at another screen, until
// the block changes.
import json { Json }
import storage
import ../../share/inks { Ink }
import ../../share/trial { TrialStep }
import ./work { Work }

// The steps and their note, on a block that has had this many layers. A turn has one step.
data Snapshot { layer_count: Int = 0, steps: List<TrialStep> = [], note: Text = "" }
Snapshot is Json

// `key` is what it's stored under, and `blank` is the steps that each new block begins with.
// Nothing is stored until it `is_shown`, so someone who only watches stores nothing.
pub helper kept_work(key: Str, layer_count: Int, blank: [TrialStep], is_shown: Bool) {
  live slot = storage.slot(key, Snapshot {}, text => read_snapshot(text, blank), area: :session)

  live saved = if @slot.found is some(found) and found.layer_count == layer_count {
    found
  } else {
    Snapshot { layer_count, steps: blank }
  }

  pub var work = Work(@saved.steps)
  pub var note = @saved.note

  // How many layers the block had when the work began. The helper starts over by this, since a key
  // on the view that holds it would also rebuild the tabs, and take the keyboard off them.
  var begun_after = layer_count

  task keep {
    restart on (layer_count, is_shown, @work.steps(), @note)

    if @begun_after != layer_count {
      (@work, @note, @begun_after) = (Work(blank), "", layer_count)
    }

    if is_shown {
      @slot.set(Snapshot { layer_count, steps: @work.steps(), note: @note })
    }
  }

  pub fn change(make_change: fn(edit Work)) { make_change(edit @work) }

  pub fn set_note(text: Str) { @note = text }
}

// How earlier releases stored a turn. The first of them stored no ink.
data EarlierTicks {
  layer_count: Int = 0,
  cuts: Set<Int> = Set(),
  ink: Ink? = none,
  note: Text = "",
}

EarlierTicks is Json { is_saved = true }

// What has no steps is either an earlier release's turn, or an empty trial, whose `blank` has none.
fn read_snapshot(text: Str, blank: [TrialStep]) -> Snapshot? {
  snapshot = try json.try_decode<Snapshot>(text)
  if not snapshot.steps.is_empty() { return snapshot }
  ticks = try json.try_decode<EarlierTicks>(text)
  steps = blank.map(step => TrialStep { ink: ticks.ink else step.ink, cuts: ticks.cuts })
  Snapshot { layer_count: ticks.layer_count, steps, note: ticks.note }
}
