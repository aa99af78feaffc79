// Takes each turn in order, as its ink and its cuts.
pub fn printed(turns: [(Ink, List<Int>)]) -> List<Impression> {
  var impressions = List<Impression>()
  for (ink, cuts) in turns {
    impressions.push(next_impression(impressions, ink, Set.of(cuts)))
  }

  impressions
}

// Lemon and then sky print this exactly. Its rows are paper, yellow, green and green.
pub fn meadow() -> Design {
  rows: List<Rgb> = [color.paper, 0xfbe668, 0x9dca82, 0x9dca82]
  Design { side: 4, target: rows.flat_map(shade => List.filled(4, shade)), inks: [:sky, :lemon] }
}

test "each cell keeps the color that it had when it was carved" {
  expect picture(meadow(), []) == List.filled(16, color.paper)
  expect picture(meadow(), printed([(:lemon, [0, 1, 2, 3]), (:sky, [4, 5, 6, 7])]))
    == meadow().target
}

test "an ink is left until it's printed" {
  expect inks_left(meadow(), []) == [:lemon, :sky]
  expect inks_left(meadow(), printed([(:lemon, [])])) == [:sky]
}

type Cell = Int where 0 <= it < 16

test "it agrees with inking a real block, a layer at a time" (turns: List<(Ink, List<Cell>)>) {
  var is_raised = [true; 16], sheet: List<Rgb> = List.filled(16, color.paper)
  for (ink, cuts) in turns {
    for cell in cuts { is_raised[cell] = false }
    for cell in 0..16 {
      if is_raised[cell] { sheet[cell] = color.overprint(sheet[cell], ink.color) }
    }
  }

  expect picture(meadow(), printed(turns.map(((ink, cuts)) => (ink, cuts.map(it => Int(it))))))
    == sheet
}
