// Where any member tries out the layers that are still to come. Nothing leaves the page until they
// pin it up.
import icons { Icon }
import widgets/shortcuts
import widgets/toasts
import ../../share/press
import ../../share/scoring
import ../../share/trial { TrialStep }
import ../../src/pins { Proposal }
import ../../src/prints { ShownPrint }
import ./kept_work { kept_work }
import ./note_form { NoteForm }
import ./shown_print { impressions_of }
import ./step_card { StepCard }
import ./step_editor { StepEditor }
import ./toolbar { UndoButtons }

// Give this a new key when a layer is printed. `on.use` gets the step that a player wants to print.
pub view TrialBench(print: ShownPrint, kept: kept_work, on.use: TrialStep) {
  live design = print.design
  live printed = impressions_of(print)
  live steps = kept.work.steps()
  live pulled = trial.pulled(@printed, @steps)
  live has_room = trial.has_room(@design, @printed, @steps)

  fn pin_up(note: Str) {
    proposal = Proposal { layer_count: @printed.size, steps: @steps, note }
    await Server.pins.put_up(print.id, proposal)
    toasts.show("Your trial is pinned up.", kind: :success)
  }

  fn add_step() {
    if not @has_room { return }
    ink = press.inks_left(@design, @pulled).first() else panic("there's room, so an ink is left")
    kept.change(it => it.add_step(ink))
    Window.scroll_into_view("block-side")
  }

  if @steps.is_empty() {
    <EmptyTrial kept={kept} on.add={add_step()}/>
    return
  }

  under = @pulled[..@pulled.size - 1]

  <StepEditor
    heading="Tick the cells for step {@steps.size}"
    design={@design}
    so_far={scoring.assess(@design, under)}
    preview={scoring.assess(@design, @pulled)}
    inks_left={press.inks_left(@design, under)}
    kept={kept}
    // The block goes with the last step, and the keys should still reach Redo.
    on.empty={Window.focus("empty-trial")}
  >
    <h2><span class="step">"3"</span>"Go on, or pin it up"</h2>
    <div class="row trial-controls">
      <button disabled={not @has_room} on.click={add_step()}>
        <Icon name={icons.plus}/>"Add a step"
      </button>
      <button class="ghost" on.click={kept.change(it => it.keep_steps(it.steps().size - 1))}>
        "Take back the last step"
      </button>
      <button class="ghost" on.click={kept.change(it => it.keep_steps(0))}>"Start afresh"</button>
    </div>
    <NoteForm
      kept={kept}
      label="Note for the pin"
      hint="The club will see it, in place of any pin that you have on this print."
      on.send={await pin_up(value)}
    >
      <Icon name={icons.pin}/>"Pin it up"
    </NoteForm>
  </StepEditor>
  <section>
    <header>
      <h2>"Your trial, step by step"</h2>
      if print.turn?.is_mine == true {
        <button on.click={on.use(@steps[0])}>"Use its first step"</button>
      }
    </header>
    <ol class="trial-steps">
      for number in 1..=@steps.size {
        <li><StepCard design={@design} printed={@printed} steps={@steps} number={number}/></li>
      }
    </ol>
  </section>
}

// Undo can end here, if a pin was copied into an empty trial.
view EmptyTrial(kept: kept_work, on.add) {
  var listener = shortcuts.Listener()

  <div
    id="empty-trial"
    class="empty stack"
    tabindex="-1"
    on.keydown={
      if @listener.press(event, toolbar.undo_keys) is some(direction) {
        kept.change(it => it.go(direction))
      }
    }
  >
    <p>
      "Try the remaining inks from the block as it stands, a step at a time. Nothing is carved or printed."
    </p>
    <button class="primary" on.click={on.add()}><Icon name={icons.plus}/>"Add a step"</button>
    if kept.work.can_undo() or kept.work.can_redo() {
      <div class="row toolbar">
        <UndoButtons
          can_undo={kept.work.can_undo()}
          can_redo={kept.work.can_redo()}
          on.go={kept.change(it => it.go(value))}
        />
      </div>
    }
  </div>
}
