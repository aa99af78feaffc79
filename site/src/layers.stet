// The story of a print: each layer, who printed it, and what it did.
import widgets/relative_time { RelativeTime }
import ../../share/scoring { Assessment }
import ../../src/prints { ShownLayer, ShownPrint }
import ./drawings { InkDab, Sheet }
import ./shown_print { impressions_of }

pub view Layers(print: ShownPrint) {
  live printed = impressions_of(print)

  // The first stage is the bare paper.
  live stages =
    List.filled_by(@printed.size + 1, depth => scoring.assess(print.design, @printed[..depth]))

  <section>
    <h2>"Layer by layer"</h2>
    <ol class="layers">
      for i, layer in print.layers key i {
        <LayerCard
          number={i + 1}
          layer={layer}
          side={print.design.side}
          before={@stages[i]}
          after={@stages[i + 1]}
        />
      }
    </ol>
  </section>
}

view LayerCard(number: Int, layer: ShownLayer, side: Int, before: Assessment, after: Assessment) {
  live cut_count = after.carved.size - before.carved.size
  live newly_stuck = after.stuck.size - before.stuck.size

  <li>
    <Sheet side={side} picture={after.picture} label="The print after layer {number}"/>
    <div>
      <h3 class="ink">
        <InkDab ink={layer.impression.ink}/>"{number}. {layer.impression.ink.label}"
      </h3>
      <p class="work">
        "{layer.printer} carved {@cut_count.with_noun("cell", "cells")}"
        if @newly_stuck > 0 { <span class="danger">", {@newly_stuck} stuck"</span> }
      </p>
      <p class="muted">
        <span class="gain">"{before.likeness}% → {after.likeness}%"</span>
        " · "
        <RelativeTime at={layer.printed_at} is_past={true}/>
      </p>
      if not layer.note.is_blank() { <q>{layer.note}</q> }
    </div>
  </li>
}
