// A design that the host is still working on.
import json { Json }
import ../../share/color { Rgb }
import ../../share/design { Design, InkSet, Side }
import ../../share/inks { Ink }

// A cell that's painted with `layers` has the color that the first so many inks make. So it follows
// any change to the inks, and can always be printed exactly. A host's `own` color may not be.
pub type Paint = layers(Size) | own(Rgb)
pub Paint is Json

// `order` has the inks in the order that the host imagines them printed.
pub data Sketch { side: Side, cells: List<Paint>, order: InkSet } where cells.size == side * side
pub Sketch is Json

pub fn blank(side: Side, order: InkSet) -> Sketch {
  Sketch { side, cells: List.filled(side * side, :layers(0)), order }
}

// `shades` is the inks' ramp. If an ink has been put back, the deepest cells take the last shade.
pub fn Paint.shade(self, shades: [Rgb]) -> Rgb {
  match self {
    :layers(count) => shades[min(count, shades.size - 1)]
    :own(shade) => shade
  }
}

pub fn Sketch.picture(self) -> List<Rgb> {
  shades = inks.ramp(@order)
  @cells.map(paint => paint.shade(shades))
}

// The host's order is left out, since it's the answer to the puzzle.
pub fn Sketch.design(self) -> Design {
  Design { side: @side, target: @picture(), inks: Ink.all.filter(ink => @order.has(ink)) }
}

// The same picture on another grid. Each new cell takes the paint that was at its middle.
pub fn Sketch.resized(self, side: Side) -> Sketch {
  cells = List.filled_by(side * side, cell => {
    row = (2 * (cell / side) + 1) * @side / (2 * side)
    column = (2 * (cell % side) + 1) * @side / (2 * side)
    @cells[row * @side + column]
  })

  Sketch { side, cells, order: @order }
}

// Adds an ink or puts it back, unless that would make too many or too few.
pub fn Sketch.toggle(edit self, ink: Ink) {
  if not @can_toggle(ink) { return }
  if @order.has(ink) { @order.retain(other => other != ink) } else { @order.push(ink) }
}

pub fn Sketch.can_toggle(self, ink: Ink) -> Bool {
  if @order.has(ink) { @order.size > design.min_inks } else { @order.size < design.max_inks }
}
