// Where the host chooses the inks, and tries them in different orders.
import extra/sortable { Sortable }
import ../../share/inks { Ink }
import ./drawings { InkDab }
import ./sketch { Sketch }

// `on.begin` comes just before each change.
pub view InkShelf(edit sketch: Sketch, on.begin) {
  fn toggle(ink: Ink) {
    on.begin()
    @sketch.toggle(ink)
  }

  fn reorder(move: sortable.Move<Ink>) {
    on.begin()
    var order: List<Ink> = @sketch.order
    move.apply(edit order, ink => ink)
    @sketch.order = order
  }

  <div class="ink-choices shelf" role="group" aria-label="Inks">
    for ink in Ink.all {
      <button
        aria-pressed={@sketch.order.has(ink)}
        disabled={not @sketch.can_toggle(ink)}
        on.click={toggle(ink)}
      >
        <InkDab ink={ink}/>{ink.label}
      </button>
    }
  </div>
  <p class="muted">
    "Your paints are what these make, printed in this order. Drag them to try another. The club isn't told the order, and has to find it."
  </p>
  <Sortable
    class="ink-order"
    items={@sketch.order}
    id={ink => ink}
    name={ink => Text(ink.label)}
    label="Order of inks"
    flow={:across}
    on.move={reorder(value)}
  >
    view row(ink) { <InkDab ink={ink}/>{ink.label} }
  </Sortable>
}
