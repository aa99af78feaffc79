// Where any member tries out the layers that are still to come. Nothing leaves the page until they
// pin it up.
import icons { Icon }
import json { Json }
import storage
import widgets/shortcuts
import widgets/toasts
import ../../share/press
import ../../share/scoring
import ../../share/trial { TrialStep }
import ../../src/pins { Proposal }
import ../../src/prints { ShownPrint }
import ./shown_print { impressions_of }
import ./step_card { StepCard }
import ./step_editor { StepEditor }
import ./toolbar { UndoButtons }
import ./work { Work }

// A member's trial and its note, from a block that has had this many layers.
data KeptTrial { layer_count: Int = 0, steps: List<TrialStep> = [], note: Text = "" }
KeptTrial is Json

// Give this a new key when a layer is printed, and until then hide it by `is_shown`, so that Undo
// lasts. Steps that are put in `borrowed` are taken out again, and replace the trial's.
pub view TrialBench(
  print: ShownPrint,
  is_shown: Bool,
  edit borrowed: List<TrialStep>?,
  on.use: TrialStep,
) {
  live design = print.design
  live printed = impressions_of(print)

  // It's kept just as a player's ticks are.
  live kept = storage.slot("trial {print.id}", KeptTrial {}, area: :session)
  live saved = if @kept.value.layer_count == @printed.size { @kept.value } else { KeptTrial {} }
  var work = Work(@saved.steps)
  var note = @saved.note

  live steps = @work.steps()
  live pulled = trial.pulled(@printed, @steps)
  live has_room = trial.has_room(@design, @printed, @steps)

  task keep {
    run while is_shown
    restart on (@steps, @note)

    @kept.set(KeptTrial { layer_count: @printed.size, steps: @steps, note: @note })
  }

  task take_up {
    restart on @borrowed

    if @borrowed.take() is some(others) { @work.replace(others) }
  }

  fn pin_up() {
    proposal = Proposal { layer_count: @printed.size, steps: @steps, note: @note.trim() }
    await Server.pins.put_up(print.id, proposal)
    toasts.show("Your trial is pinned up.", kind: :success)
  }

  fn add_step() {
    if not @has_room { return }
    ink = press.inks_left(@design, @pulled).first() else panic("there's room, so an ink is left")
    @work.add_step(ink)
    Window.scroll_into_view("block-side")
  }

  if not is_shown { return }

  if @steps.is_empty() {
    <EmptyTrial work={edit @work} on.add={add_step()}/>
    return
  }

  under = @pulled[..@pulled.size - 1]

  <StepEditor
    heading="Tick the cells for step {@steps.size}"
    design={@design}
    so_far={scoring.assess(@design, under)}
    preview={scoring.assess(@design, @pulled)}
    inks_left={press.inks_left(@design, under)}
    work={edit @work}
    // The block goes with the last step, and the keys should still reach Redo.
    on.empty={Window.focus("empty-trial")}
  >
    <h2><span class="step">"3"</span>"Go on, or pin it up"</h2>
    <div class="row trial-controls">
      <button disabled={not @has_room} on.click={add_step()}>
        <Icon name={icons.plus}/>"Add a step"
      </button>
      <button class="ghost" on.click={@work.keep_steps(@steps.size - 1)}>
        "Take back the last step"
      </button>
      <button class="ghost" on.click={@work.keep_steps(0)}>"Start afresh"</button>
    </div>
    // The page would otherwise keep its own copy of the note on the device, past a closed tab.
    <form data-never-store="" on.submit={await pin_up()}>
      <div class="row">
        <input
          aria-label="Note for the pin"
          placeholder="A note for the club"
          maxlength="200"
          value={edit @note}
        />
        <button class="primary"><Icon name={icons.pin}/>"Pin it up"</button>
      </div>
      <p class="muted">"The club will see it, in place of any pin that you have on this print."</p>
    </form>
  </StepEditor>
  <section>
    <header>
      <h2>"Your trial, step by step"</h2>
      if print.turn?.is_mine == true {
        <button on.click={on.use(@steps[0])}>"Use its first step"</button>
      }
    </header>
    <ol class="trial-steps">
      for number in 1..=@steps.size {
        <li><StepCard design={@design} printed={@printed} steps={@steps} number={number}/></li>
      }
    </ol>
  </section>
}

// Undo can end here, if a pin was copied into an empty trial.
view EmptyTrial(edit work: Work, on.add) {
  var listener = shortcuts.Listener()

  <div
    id="empty-trial"
    class="empty stack"
    tabindex="-1"
    on.keydown={
      if @listener.press(event, toolbar.undo_keys) is some(direction) { @work.go(direction) }
    }
  >
    <p>
      "Try the remaining inks from the block as it stands, a step at a time. Nothing is carved or printed."
    </p>
    <button class="primary" on.click={on.add()}><Icon name={icons.plus}/>"Add a step"</button>
    if @work.can_undo() or @work.can_redo() {
      <div class="row toolbar">
        <UndoButtons
          can_undo={@work.can_undo()}
          can_redo={@work.can_redo()}
          on.go={@work.go(value)}
        />
      </div>
    }
  </div>
}
