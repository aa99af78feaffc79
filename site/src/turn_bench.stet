// Where a player takes their turn. Nothing leaves the page until they print.
import icons { Icon }
import widgets/dialog
import ../../share/press
import ../../share/scoring
import ../../share/trial { TrialStep }
import ../../src/prints { ShownPrint }
import ../../src/turns { Move }
import ./kept_work { kept_work }
import ./note_form { NoteForm }
import ./scores { ink_warning }
import ./shown_print { impressions_of }
import ./step_editor { StepEditor }

// The step that a turn begins with.
pub fn blank_turn(print: ShownPrint) -> List<TrialStep> {
  ink = press.inks_left(print.design, impressions_of(print)).first()
    else panic("a print on the press has an ink left")
  [TrialStep { ink, cuts: Set() }]
}

// Give this a new key with each turn.
pub view TurnBench(print: ShownPrint, turn_number: Int, kept: kept_work) {
  live design = print.design
  live printed = impressions_of(print)
  live inks_left = press.inks_left(@design, @printed)
  live cuts = kept.work.last().cuts
  live ink = kept.work.last().ink
  live so_far = scoring.assess(@design, @printed)
  live preview = scoring.assess(@design, @printed + [press.next_impression(@printed, @ink, @cuts)])
  live outcome = describe(
    @cuts.size,
    @preview.stuck.size - @so_far.stuck.size,
    @design.target.size - @preview.carved.size,
  )
  live warning = ink_warning(@design, @so_far, @preview)

  fn pull_the_press(note: Str) {
    move = Move { turn_number, ink: @ink, cuts: @cuts, note }
    effects = if @warning is some(warning) { "{@outcome} {warning}" } else { @outcome }
    detail = "{effects} This can't be undone."
    if await dialog.confirm(
      "Print in {@ink.label}?",
      detail,
      accept: "Carve and print",
      decline: "Not yet",
    ) {
      await Server.turns.play(print.id, move)
    }
  }

  <StepEditor
    heading="Tick the cells to carve away"
    design={@design}
    so_far={@so_far}
    preview={@preview}
    inks_left={@inks_left}
    kept={kept}
  >
    <h2><span class="step">"3"</span>"Pull the press"</h2>
    <NoteForm kept={kept} label="Note" outcome={@outcome} on.send={await pull_the_press(value)}>
      <Icon name={icons.stamp}/>"Print in {@ink.label}"
    </NoteForm>
  </StepEditor>
}

fn describe(cut_count: Int, newly_stuck: Int, cells_left: Int) -> Text {
  if cut_count == 0 {
    return "Nothing is ticked, so all that's on the block takes the ink."
  }

  carving = "You'll carve away {cut_count.with_noun("cell", "cells")}"
  harm = if newly_stuck == 0 { "." } else { ", and leave {newly_stuck} stuck at the wrong color." }
  ending = if cells_left == 0 {
    " Nothing will be left to take ink, so the print ends here."
  } else {
    ""
  }

  "{carving}{harm}{ending}"
}
