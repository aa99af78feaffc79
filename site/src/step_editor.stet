// The tools for choosing one step's cuts and ink, and the preview of what they'd print. TurnBench
// and TrialBench each draw one, for the last step of their work.
import ../../share/design { Design }
import ../../share/inks { Ink }
import ../../share/scoring { Assessment }
import ./carving { Carving }
import ./drawings { InkDab, Sheet }
import ./kept_work { kept_work }
import ./scores { Scores, ink_warning }

// `so_far` is the print before this step, and `preview` is after it. The children come last.
// `on.empty` comes when Undo or Redo leaves no step to work on.
pub view StepEditor(
  heading: Str,
  design: Design,
  so_far: Assessment,
  preview: Assessment,
  inks_left: [Ink],
  kept: kept_work,
  children: view(),
  on.empty,
) {
  live ink = kept.work.last().ink
  live warning = ink_warning(design, so_far, preview) else ""

  <div class="bench">
    <div id="block-side" class="stack block-side">
      // On a narrow screen the full preview is far below the block, so this has a small one.
      <div class="glance">
        <h2><span class="step">"1"</span>{heading}</h2>
        <Sheet
          side={design.side}
          picture={preview.picture}
          stuck={preview.stuck}
          label="The small preview"
        />
        <p class="likeness">
          "{@ink.label} · likeness " <strong>"{preview.likeness}%"</strong>
          " · {preview.stuck.size} stuck"
        </p>
        <p class="danger">{@warning}</p>
      </div>
      <Carving
        design={design}
        so_far={so_far}
        stuck={preview.stuck}
        kept={kept}
        on.empty={on.empty()}
      />
    </div>
    <div class="stack">
      <h2><span class="step">"2"</span>"Choose an ink, and see how it prints"</h2>
      <div class="row ink-choices" role="group" aria-label="Ink">
        for choice in inks_left {
          <button aria-pressed={choice == @ink} on.click={kept.change(it => it.choose(choice))}>
            <InkDab ink={choice}/>{choice.label}
          </button>
        }
      </div>
      <div class="trio">
        <figure class="print">
          <Sheet
            side={design.side}
            picture={so_far.picture}
            stuck={so_far.stuck}
            label="The print so far"
          />
          <figcaption>"So far · {so_far.likeness}%"</figcaption>
        </figure>
        <figure class="preview">
          <Sheet
            side={design.side}
            picture={preview.picture}
            stuck={preview.stuck}
            label="The preview"
          />
          <figcaption>"Preview"</figcaption>
        </figure>
        <figure class="target">
          <Sheet side={design.side} picture={design.target} label="The target"/>
          <figcaption>"The target"</figcaption>
        </figure>
      </div>
      <Scores of={preview}/>
      <p class="danger ink-warning" role="status">{@warning}</p>
      children()
    </div>
  </div>
}
