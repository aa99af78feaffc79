import ../../share/scoring
import ./examples { Example }

test "each example can be printed exactly, at any size" {
  example = Example.all[each(0..Example.all.size)]
  expect scoring.best_likeness(example.sketch().resized(each(8, 12, 16)).design()) == 100
}

test "a design doesn't give away the host's order" {
  expect blank(4, [:sky, :umber, :lemon]).design().inks == [:lemon, :sky, :umber]
}

test "doubling a sketch and halving it again gives it back" {
  boat = Example.sailboat.sketch()
  expect boat.resized(16).cells[8] == boat.cells[4] and boat.resized(16).resized(8) == boat
}

test "the deepest cells outlast the ink that they were painted with" {
  var drawing = blank(4, [:lemon, :sky, :rose])
  drawing.cells[0] = :layers(3)
  drawing.toggle(:rose)
  drawing.toggle(:sky)
  expect drawing.order == [:lemon, :sky] and drawing.picture()[0] == 0x9dca82
}
