// Geometry on a square grid, whose cells are numbered a row at a time.
import ../../share/color { Rgb }

// The cell at a point, which is given as fractions of the grid's width and height.
pub fn cell_at(side: Int, x: F64, y: F64) -> Int? {
  if not (0.0 <= x < 1.0 and 0.0 <= y < 1.0) { return none }
  column = (x * F64(side)).floor().to_int_clamped(0, side - 1)
  row = (y * F64(side)).floor().to_int_clamped(0, side - 1)
  row * side + column
}

// The cells that a straight stroke enters on its way to `to`. A quick hand jumps several at once.
pub fn stroke(side: Int, from: Int, to: Int) -> List<Int> {
  (across, down) = (to % side - from % side, to / side - from / side)
  steps = max(across.abs(), down.abs())
  List.filled_by(steps, i => {
    from + rounded(down * (i + 1), steps) * side + rounded(across * (i + 1), steps)
  })
}

fn rounded(amount: Int, divisor: Int) -> Int { (2 * amount + divisor).floor_div(2 * divisor) }

// The cells of one color that are joined to `start`, edge to edge.
pub fn patch(side: Int, picture: [Rgb], start: Int) -> List<Int> {
  var found = Set.of([start]), waiting: List<Int> = [start]
  while waiting.pop() is some(cell) {
    for next in neighbors(side, cell) {
      if picture[next] == picture[start] and found.add(next) { waiting.push(next) }
    }
  }

  found.into_list()
}

fn neighbors(side: Int, cell: Int) -> List<Int> {
  var beside = List<Int>()
  if cell % side > 0 { beside.push(cell - 1) }
  if cell % side < side - 1 { beside.push(cell + 1) }
  if cell / side > 0 { beside.push(cell - side) }
  if cell / side < side - 1 { beside.push(cell + side) }
  beside
}

pub fn cell_name(side: Int, cell: Int) -> Text { "Row {cell / side + 1}, column {cell % side + 1}" }

expect cell_at(4, 0.3, 0.99) == 13 and cell_at(4, 1.0, 0.5) is none
expect stroke(4, 0, 3) == [1, 2, 3] and stroke(4, 15, 0) == [10, 5, 0] and stroke(4, 6, 6) == []

// A patch doesn't wrap round an edge or cross a corner.
expect patch(3, [0, 1, 1, 1, 0, 1, 0, 1, 0], 2).sorted() == [1, 2, 5]
