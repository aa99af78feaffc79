// Where a player takes their turn. Nothing leaves the page until they print.
import icons { Icon }
import json { Json }
import storage
import widgets/dialog
import ../../share/inks { Ink }
import ../../share/press
import ../../share/scoring
import ../../share/trial { TrialStep }
import ../../src/prints { ShownPrint }
import ../../src/turns { Move }
import ./scores { ink_warning }
import ./shown_print { impressions_of }
import ./step_editor { StepEditor }
import ./work { Work }

// The cells that a player has ticked, with their ink and note, on a block that has had this many
// layers.
data Ticks { layer_count: Int = 0, cuts: Set<Int> = Set(), ink: Ink? = none, note: Text = "" }
Ticks is Json

fn Ticks.step(self, inks_left: [Ink]) -> TrialStep {
  ink = @ink else inks_left.first() else panic("a print on the press has an ink left")
  TrialStep { ink, cuts: @cuts }
}

// Give this a new key when a layer is printed, and until then hide it by `is_shown`, so that Undo
// lasts. A step that's put in `used` is taken out again, and replaces the ticks and the ink.
pub view Workbench(print: ShownPrint, turn_number: Int, is_shown: Bool, edit used: TrialStep?) {
  live inks_left = press.inks_left(print.design, impressions_of(print))

  // The choices outlast a reload or a look at another screen, until the block itself changes.
  live kept = storage.slot("ticks {print.id}", Ticks {}, area: :session)
  live saved = if @kept.value.layer_count == print.layers.size { @kept.value } else { Ticks {} }
  var work = Work([@saved.step(@inks_left)])

  task take_up {
    restart on @used

    if @used.take() is some(step) { @work.replace([step]) }
  }

  if is_shown {
    <TurnBench
      key={turn_number}
      print={print}
      turn_number={turn_number}
      first_note={@saved.note}
      work={edit @work}
      on.keep={@kept.set(value)}
    />
  }
}

// The note is a var of this view, so that the page quotes it if the turn is taken away.
view TurnBench(
  print: ShownPrint,
  turn_number: Int,
  first_note: Text,
  edit work: Work,
  on.keep: Ticks,
) {
  var note = first_note

  live design = print.design
  live printed = impressions_of(print)
  live inks_left = press.inks_left(@design, @printed)
  live cuts = @work.last().cuts
  live ink = @work.last().ink
  live so_far = scoring.assess(@design, @printed)
  live preview = scoring.assess(@design, @printed + [press.next_impression(@printed, @ink, @cuts)])
  live outcome = describe(
    @cuts.size,
    @preview.stuck.size - @so_far.stuck.size,
    @design.target.size - @preview.carved.size,
  )
  live warning = ink_warning(@design, @so_far, @preview)

  task keep {
    restart on (@cuts, @ink, @note)

    on.keep(Ticks { layer_count: @printed.size, cuts: @cuts, ink: @ink, note: @note })
  }

  fn pull_the_press() {
    move = Move { turn_number, ink: @ink, cuts: @cuts, note: @note.trim() }
    effects = if @warning is some(warning) { "{@outcome} {warning}" } else { @outcome }
    detail = "{effects} This can't be undone."
    if await dialog.confirm(
      "Print in {@ink.label}?",
      detail,
      accept: "Carve and print",
      decline: "Not yet",
    ) {
      await Server.turns.play(print.id, move)
    }
  }

  <StepEditor
    heading="Tick the cells to carve away"
    design={@design}
    so_far={@so_far}
    preview={@preview}
    inks_left={@inks_left}
    work={edit @work}
  >
    <h2><span class="step">"3"</span>"Pull the press"</h2>
    // The page would otherwise keep its own copy of the note on the device, past a closed tab.
    <form data-never-store="" on.submit={await pull_the_press()}>
      <p class="outcome" role="status">{@outcome}</p>
      <div class="row">
        <input
          aria-label="Note"
          placeholder="A note for the club"
          maxlength="200"
          value={edit @note}
        />
        <button class="primary"><Icon name={icons.stamp}/>"Print in {@ink.label}"</button>
      </div>
    </form>
  </StepEditor>
}

fn describe(cut_count: Int, newly_stuck: Int, cells_left: Int) -> Text {
  if cut_count == 0 {
    return "Nothing is ticked, so all that's on the block takes the ink."
  }

  carving = "You'll carve away {cut_count.with_noun("cell", "cells")}"
  harm = if newly_stuck == 0 { "." } else { ", and leave {newly_stuck} stuck at the wrong color." }
  ending = if cells_left == 0 {
    " Nothing will be left to take ink, so the print ends here."
  } else {
    ""
  }

  "{carving}{harm}{ending}"
}
