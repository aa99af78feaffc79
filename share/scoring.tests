import ./press { meadow, printed }

test "a perfect print has nothing stuck" {
  perfect = assess(meadow(), printed([(:lemon, [0, 1, 2, 3]), (:sky, [4, 5, 6, 7])]))
  expect perfect.likeness == 100 and perfect.right_count == 16 and perfect.stuck.is_empty()
}

test "a wrong cell is only stuck once it's carved" {
  // Cell 3 should have been carved, and cell 15 shouldn't. The last two rows still wait for blue.
  first = assess(meadow(), printed([(:lemon, [0, 1, 2, 15])]))
  expect first.stuck == Set.of([15]) and first.right_count == 7

  // Seven cells score 100, and seven yellow ones are 94 short of green in red. The others score 0.
  expect first.likeness == (7 * 100 + 7 * 6) / 16

  second = assess(meadow(), printed([(:lemon, [0, 1, 2, 15]), (:sky, [3, 4, 5, 6, 7])]))
  expect second.stuck == Set.of([3, 15]) and second.likeness == 87
}

test "a cell is only spoiled if it was right, and the ink takes it out of the match" {
  target: List<Rgb> = List.filled(5, 0)
  expect spoiled_count(target, [0, 12, 0, 13, 13], [13, 13, 12, 0, 99]) == 2
}

test "one cell that's barely wrong keeps the largest picture under 100" {
  var picture: List<Rgb> = List.filled(256, 0)
  picture[255] = 13
  expect likeness(List.filled(256, 0), picture) == 99
}

test "the best likeness allows for any order of inks, and for colors that they can't make" {
  expect best_likeness(meadow()) == 100
  var with_black = meadow()
  with_black.target[0] = 0x000000
  expect best_likeness(with_black) == 1500 / 16
  expect orders_of([:lemon, :rose, :sky, :teal, :umber]).size == 120
}

type Cell = Int where 0 <= it < 16

test "no club beats the best likeness" (corner: Rgb, first: List<Cell>, second: List<Cell>) {
  var design = meadow()
  design.target[0] = corner
  order: [Ink] = each([:lemon, :sky], [:sky, :lemon])
  played = printed([(order[0], first.map(it => Int(it))), (order[1], second.map(it => Int(it)))])
  expect assess(design, played).likeness <= best_likeness(design)
}

test "a club can reach the best likeness" (corner: Rgb, edge: Rgb) {
  var design = Design { ..meadow(), inks: [:lemon, :rose, :sky] }
  (design.target[0], design.target[1], design.target[7]) = (corner, edge, edge)
  orders: List<List<Ink>> = [
    [:lemon, :rose, :sky],
    [:lemon, :sky, :rose],
    [:rose, :lemon, :sky],
    [:rose, :sky, :lemon],
    [:sky, :lemon, :rose],
    [:sky, :rose, :lemon],
  ]
  expect orders.map(order => assess(design, played_well(design, order)).likeness).max()
    == best_likeness(design)
}

// Prints the inks in this order, and carves each cell when it's nearest to its target.
fn played_well(design: Design, order: [Ink]) -> List<Impression> {
  uncarved = order.map(ink => Impression { ink, carved: Set() })
  var turns = order.map(ink => (ink, List<Int>()))
  for cell, wanted in design.target {
    marks = List.filled_by(order.size + 1, depth => {
      color.closeness(wanted, press.color_at(uncarved[..depth], cell))
    })

    best_depth = marks.find_where(mark => mark == marks.max()) else panic("one mark is highest")
    if best_depth < order.size { turns[best_depth].1.push(cell) }
  }

  printed(turns)
}
