// One step of a trial, and the picture that it leaves.
import ../../share/design { Design }
import ../../share/press { Impression }
import ../../share/scoring
import ../../share/trial { TrialStep }
import ./drawings { InkDab, Sheet }
import ./scores { ink_warning }

// The first step's `number` is 1.
pub view StepCard(design: Design, printed: [Impression], steps: [TrialStep], number: Int) {
  live before = scoring.assess(design, trial.pulled(printed, steps[..number - 1]))
  live after = scoring.assess(design, trial.pulled(printed, steps[..number]))
  live step = steps[number - 1]

  <div class="step-card">
    <Sheet
      side={design.side}
      picture={@after.picture}
      stuck={@after.stuck}
      label="The picture after step {number}"
    />
    <div>
      <h3 class="ink"><InkDab ink={@step.ink}/>"{number}. {@step.ink.label}"</h3>
      <p class="work">"Carves {@step.cuts.size.with_noun("cell", "cells")}"</p>
      <p class="result">"{@after.likeness}% · {@after.stuck.size} stuck"</p>
      if ink_warning(design, @before, @after) is some(warning) { <p class="danger">{warning}</p> }
    </div>
  </div>
}
