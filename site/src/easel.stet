// A print for those who are watching it, or looking at it once it's finished.
import ../../share/press
import ../../share/scoring
import ../../src/prints { ShownPrint }
import ./drawings { Block, InkDab, Sheet }
import ./scores { Scores }
import ./shown_print { impressions_of }

pub view Easel(print: ShownPrint) {
  // It's counted from the top, so that the easel follows a new layer as it's printed.
  var peeled = 0
  var marks_stuck = true
  live side = print.design.side
  live printed = impressions_of(print)
  live depth = @printed.size - @peeled
  live shown = scoring.assess(print.design, @printed[..@depth])

  <div class="bench">
    <figure class="print">
      <Sheet
        side={@side}
        picture={@shown.picture}
        stuck={if @marks_stuck { @shown.stuck } else { Set() }}
        label="The print"
      />
      <figcaption>
        if @peeled == 0 {
          "The print"
        } else {
          "The print as it was after {@depth.with_noun("layer", "layers")}"
        }
      </figcaption>
    </figure>
    <div class="stack">
      <div class="pair">
        <figure class="target">
          <Sheet side={@side} picture={print.design.target} label="The target"/>
          <figcaption>"The target"</figcaption>
        </figure>
        <figure>
          <Block side={@side} carved={@shown.carved}/>
          <figcaption>"The block"</figcaption>
        </figure>
      </div>
      <Scores of={@shown}/>
      if not @printed.is_empty() {
        <div class="row easel-controls">
          <label>
            "Layers shown"
            <input
              type="range"
              min="0"
              max={@printed.size}
              value={@depth}
              on.input={@peeled = @printed.size - value}
            />
          </label>
          <label>
            <input type="checkbox" role="switch" checked={edit @marks_stuck}/>
            "Cross the stuck cells"
          </label>
        </div>
      }
      if print.turn is not none {
        <p class="row inks-left">
          <span class="muted">"Still to print"</span>
          for ink in press.inks_left(print.design, @printed) {
            <span class="ink"><InkDab ink={ink}/>{ink.label}</span>
          }
        </p>
      }
    </div>
  </div>
}
