// Geometry on a square grid, whose cells are numbered a row at a time.
import ../../share/color { Rgb }

// Where a pointer is. Beyond the grid's edge, the columns and rows go on being counted.
pub data Spot { column: Int, row: Int }

pub fn spot_of(side: Int, cell: Int) -> Spot { Spot { column: cell % side, row: cell / side } }

// The point is given as fractions of the grid's width and height.
pub fn spot_at(side: Int, x: F64, y: F64) -> Spot {
  Spot { column: lane(side, x), row: lane(side, y) }
}

// No screen is a thousand cells wide.
fn lane(side: Int, fraction: F64) -> Int {
  (fraction * F64(side)).floor().to_int_clamped(-1000, 1000)
}

// The cells that a straight stroke enters on its way to `to`. A quick hand jumps several at once.
pub fn stroke(side: Int, from: Spot, to: Spot) -> List<Int> {
  (across, down) = (to.column - from.column, to.row - from.row)
  steps = max(across.abs(), down.abs())
  var entered = List<Int>()
  for step in 1..=steps {
    column = from.column + rounded(across * step, steps)
    row = from.row + rounded(down * step, steps)
    if 0 <= column < side and 0 <= row < side { entered.push(row * side + column) }
  }

  entered
}

fn rounded(amount: Int, divisor: Int) -> Int { (2 * amount + divisor).floor_div(2 * divisor) }

// The cells of one color that are joined to `start`, edge to edge.
pub fn patch(side: Int, picture: [Rgb], start: Int) -> List<Int> {
  var found = Set.of([start]), waiting: List<Int> = [start]
  while waiting.pop() is some(cell) {
    for next in neighbors(side, cell) {
      if picture[next] == picture[start] and found.add(next) { waiting.push(next) }
    }
  }

  found.into_list()
}

fn neighbors(side: Int, cell: Int) -> List<Int> {
  var beside = List<Int>()
  if cell % side > 0 { beside.push(cell - 1) }
  if cell % side < side - 1 { beside.push(cell + 1) }
  if cell / side > 0 { beside.push(cell - side) }
  if cell / side < side - 1 { beside.push(cell + side) }
  beside
}

pub fn cell_name(side: Int, cell: Int) -> Text { "Row {cell / side + 1}, column {cell % side + 1}" }

expect spot_at(4, 0.3, 0.99) == spot_of(4, 13)
expect spot_at(4, 1.0, -0.01) == Spot { column: 4, row: -1 }
expect stroke(4, spot_of(4, 0), spot_of(4, 3)) == [1, 2, 3]
expect stroke(4, spot_of(4, 15), spot_of(4, 0)) == [10, 5, 0]
expect stroke(4, spot_of(4, 6), spot_of(4, 6)) == []

// A flick off the edge still gets the cells on its way.
expect stroke(4, spot_of(4, 5), Spot { column: 9, row: 1 }) == [6, 7]

// A patch doesn't wrap round an edge or cross a corner.
expect patch(3, [0, 1, 1, 1, 0, 1, 0, 1, 0], 2).sorted() == [1, 2, 5]
