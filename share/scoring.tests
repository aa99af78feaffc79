import ./press { meadow, printed }

test "a perfect print has nothing stuck" {
  perfect = assess(meadow(), printed([(:lemon, [0, 1, 2, 3]), (:sky, [4, 5, 6, 7])]))
  expect perfect.likeness == 100 and perfect.right_count == 16 and perfect.stuck.is_empty()
}

test "a wrong cell is only stuck once it's carved" {
  // Cell 3 should have been carved, and cell 15 shouldn't. The last two rows still wait for blue.
  first = assess(meadow(), printed([(:lemon, [0, 1, 2, 15])]))
  expect first.stuck == Set.of([15]) and first.right_count == 7

  // Seven cells score 100, and seven yellow ones are 94 short of green in red. The others score 0.
  expect first.likeness == (7 * 100 + 7 * 6) / 16

  second = assess(meadow(), printed([(:lemon, [0, 1, 2, 15]), (:sky, [3, 4, 5, 6, 7])]))
  expect second.stuck == Set.of([3, 15]) and second.likeness == 87
}

test "one cell that's barely wrong keeps the largest picture under 100" {
  var picture: List<Rgb> = List.filled(256, 0)
  picture[255] = 13
  expect likeness(List.filled(256, 0), picture) == 99
}

test "the best likeness allows for any order of inks, and for colors that they can't make" {
  expect best_likeness(meadow()) == 100
  var with_black = meadow()
  with_black.target[0] = 0x000000
  expect best_likeness(with_black) == 1500 / 16
  expect orders_of([:lemon, :rose, :sky, :teal, :umber]).size == 120
}

type Cell = Int where 0 <= it < 16

test "no club beats the best likeness" (corner: Rgb, first: List<Cell>, second: List<Cell>) {
  var design = meadow()
  design.target[0] = corner
  order: [Ink] = each([:lemon, :sky], [:sky, :lemon])
  played = printed([(order[0], first.map(it => Int(it))), (order[1], second.map(it => Int(it)))])
  expect assess(design, played).likeness <= best_likeness(design)
}
