// Takes each turn in order, as its ink and its cuts.
pub fn printed(turns: [(Ink, List<Int>)]) -> List<Impression> {
  var impressions = List<Impression>()
  for (ink, cuts) in turns {
    impressions.push(next_impression(impressions, ink, Set.of(cuts)))
  }

  impressions
}

// Lemon and then sky print this exactly. Its rows are paper, yellow, green and green.
pub fn meadow() -> Design {
  rows: List<Rgb> = [color.paper, 0xfbe668, 0x9dca82, 0x9dca82]
  Design { side: 4, target: rows.flat_map(shade => List.filled(4, shade)), inks: [:sky, :lemon] }
}

// The meadow, for a game that needs a third turn.
pub fn three_inks() -> Design { Design { ..meadow(), inks: [:lemon, :rose, :sky] } }

// Each digit is how many layers a cell of the page's Night owl has.
const owl_depths = """
  3333333333333333
  3033333333333313
  3332333333332333
  3332233333322333
  3332222222222333
  3322000220002233
  3322030220302233
  3322000110002233
  3322222112222233
  3322222222222233
  3322121111212233
  1322112112112233
  3332211111122333
  3333222222223330
  2222211221122222
  3333333333333333
  """

fn owl_depth(cell: Int) -> Int { owl_depths.lines()[cell / 16][cell % 16] - '0' }

// Marigold, umber and then ultramarine print this exactly.
pub fn night_owl() -> Design {
  shades = inks.ramp([:marigold, :umber, :ultramarine])
  target = List.filled_by(256, cell => shades[owl_depth(cell)])
  Design { side: 16, target, inks: [:marigold, :ultramarine, :umber] }
}

pub type OwlColor = paper | gold | brown | dark

pub fn owl_cells(shade: OwlColor) -> List<Int> {
  List.filled_by(256, cell => cell).filter(cell => owl_depth(cell) == Int(shade))
}

expect OwlColor.all.map(shade => owl_cells(shade).size) == [18, 28, 90, 120]

test "each cell keeps the color that it had when it was carved" {
  expect picture(meadow(), []) == List.filled(16, color.paper)
  expect picture(meadow(), printed([(:lemon, [0, 1, 2, 3]), (:sky, [4, 5, 6, 7])]))
    == meadow().target
}

test "an ink is left until it's printed" {
  expect inks_left(meadow(), []) == [:lemon, :sky]
  expect inks_left(meadow(), printed([(:lemon, [])])) == [:sky]
}

type Cell = Int where 0 <= it < 16

test "it agrees with inking a real block, a layer at a time" (turns: List<(Ink, List<Cell>)>) {
  var is_raised = [true; 16], sheet: List<Rgb> = List.filled(16, color.paper)
  for (ink, cuts) in turns {
    for cell in cuts { is_raised[cell] = false }
    for cell in 0..16 {
      if is_raised[cell] { sheet[cell] = color.overprint(sheet[cell], ink.color) }
    }
  }

  expect picture(meadow(), printed(turns.map(((ink, cuts)) => (ink, cuts.map(it => Int(it))))))
    == sheet
}
