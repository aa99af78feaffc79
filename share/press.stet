// What happens to the block and the paper as layers are printed.
import ./color { Rgb }
import ./design { Design }
import ./inks { Ink }

// One pull of the press. `carved` is every cell that was gone from the block by then, and all the
// others took the ink.
pub data Impression { ink: Ink, carved: Set<Int> }

// The cells that are gone from the block as it stands.
pub fn carved_after(impressions: [Impression]) -> Set<Int> {
  claim every cell: Int {
    result.has(cell)
      == (impressions.size > 0 and impressions[impressions.size - 1].carved.has(cell))
  }

  if impressions.last() is some(latest) { latest.carved } else { Set() }
}

// Carves `cuts` from the block as it stands, and prints `ink` from what's left.
pub fn next_impression(impressions: [Impression], ink: Ink, cuts: Set<Int>) -> Impression {
  claim result.ink == ink
  claim every cell: Int {
    result.carved.has(cell) == (carved_after(impressions).has(cell) or cuts.has(cell))
  }

  Impression { ink, carved: carved_after(impressions).union(cuts) }
}

pub fn color_at(impressions: [Impression], cell: Int) -> Rgb {
  claim terminates
  claim if impressions.is_empty() { result == color.paper }

  latest = impressions.last() else return color.paper

  // allow(deep-input): A print has at most one layer for each of its few inks.
  under = color_at(impressions[..impressions.size - 1], cell)
  if latest.carved.has(cell) { under } else { color.overprint(under, latest.ink.color) }
}

// The color of each cell of the paper.
pub fn picture(design: Design, impressions: [Impression]) -> List<Rgb> {
  claim result.size == design.target.size
  claim every cell in 0..result.size { result[cell] == color_at(impressions, cell) }

  List.filled_by(design.target.size, cell => color_at(impressions, cell))
}

// The inks that haven't been printed yet. They're by name, which gives no hint of a good order.
pub fn inks_left(design: Design, impressions: [Impression]) -> List<Ink> {
  claim every ink: Ink {
    result.has(ink) == (design.inks.has(ink) and every it in impressions { it.ink != ink })
  }

  design.inks.filter(ink => not impressions.any(it => it.ink == ink)).sorted_by(ink => ink.label)
}

// Whatever the next player cuts and whichever ink they choose, a carved cell stays carved and keeps
// its color. Any cell that's still on the block takes the ink.
pub proof fn carved_cells_take_no_ink(
  before: [Impression],
  after: [Impression],
  ink: Ink,
  cuts: Set<Int>,
  cell: Int,
) {
  require after.size == before.size + 1 and identical(after[..before.size], before)
  require after[before.size] == next_impression(before, ink, cuts)
  claim if carved_after(before).has(cell) or cuts.has(cell) {
    carved_after(after).has(cell) and color_at(after, cell) == color_at(before, cell)
  } else {
    color_at(after, cell) == color.overprint(color_at(before, cell), ink.color)
  }
}

// The server's rules keep each layer's cuts in the next. This is why that's enough: once a cell is
// carved, it's the same color after any number of further layers.
pub proof fn carved_cells_keep_their_color(impressions: [Impression], carved_at: Int, cell: Int) {
  require 0 <= carved_at < impressions.size and impressions[carved_at].carved.has(cell)
  require every i in 1..impressions.size {
    impressions[i].carved.has_all(impressions[i - 1].carved)
  }

  claim carved_after(impressions).has(cell)
  claim color_at(impressions, cell) == color_at(impressions[..carved_at], cell)

  if carved_at < impressions.size - 1 {
    carved_cells_keep_their_color(impressions[..impressions.size - 1], carved_at, cell)
  }
}
