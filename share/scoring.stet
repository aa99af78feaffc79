// How a print compares with its target.
import ./color { Percent, Rgb }
import ./design { Design }
import ./inks { Ink }
import ./press { Impression }

spec fn total_closeness(target: [Rgb], picture: [Rgb], cell_count: Int) -> Int {
  range_list(0, cell_count).sum(cell => color.closeness(target[cell], picture[cell]))
}

// The average of the cells' closeness. It's rounded down, so one wrong cell keeps it under 100.
pub fn likeness(target: [Rgb], picture: [Rgb]) -> Percent {
  require target.size == picture.size and target.size > 0
  claim (result == 100)
    == every cell in 0..target.size { color.is_match(target[cell], picture[cell]) }
  claim result == total_closeness(target, picture, target.size) / target.size

  var total = 0
  for cell in 0..target.size {
    invariant 0 <= total <= 100 * cell and total == total_closeness(target, picture, cell)
    invariant (total == 100 * cell)
      == every done in 0..cell { color.is_match(target[done], picture[done]) }

    total += color.closeness(target[cell], picture[cell])
  }

  total / target.size
}

// The carved cells that are the wrong color. No more ink can reach them.
pub fn stuck_cells(target: [Rgb], picture: [Rgb], carved: Set<Int>) -> Set<Int> {
  require target.size == picture.size
  claim every cell: Int {
    result.has(cell)
      == (carved.has(cell)
        and 0 <= cell < target.size
        and not color.is_match(target[cell], picture[cell]))
  }

  carved.filter(cell => 0 <= cell < target.size and not color.is_match(target[cell], picture[cell]))
}

spec fn is_right(design: Design, impressions: [Impression], cell: Int) -> Bool {
  color.is_match(design.target[cell], press.color_at(impressions, cell))
}

// A print as it is after some layers. `right_count` is how many cells match, carved or not.
pub data Assessment {
  picture: List<Rgb>,
  carved: Set<Int>,
  stuck: Set<Int>,
  right_count: Int,
  likeness: Percent,
}

// Every picture and figure that people see of a print comes from here.
pub fn assess(design: Design, impressions: [Impression]) -> Assessment {
  spec cell_count = design.target.size
  claim result.picture.size == cell_count
  claim every cell in 0..cell_count { result.picture[cell] == press.color_at(impressions, cell) }
  claim result.carved == press.carved_after(impressions)
  claim result.likeness == total_closeness(design.target, result.picture, cell_count) / cell_count
  claim (result.likeness == 100)
    == every cell in 0..cell_count { is_right(design, impressions, cell) }
  claim result.right_count
    == range_list(0, cell_count).count(cell => is_right(design, impressions, cell))
  claim every cell: Int {
    result.stuck.has(cell)
      == (result.carved.has(cell)
        and 0 <= cell < cell_count
        and not is_right(design, impressions, cell))
  }

  (target, picture) = (design.target, press.picture(design, impressions))
  carved = press.carved_after(impressions)
  var right_count = 0
  for cell, wanted in target {
    if color.is_match(wanted, picture[cell]) { right_count += 1 }
  }

  Assessment {
    picture,
    carved,
    stuck: stuck_cells(target, picture, carved),
    right_count,
    likeness: likeness(target, picture),
  }
}

// How many cells are the right color in `before`, and no longer are in `after`.
pub fn spoiled_count(target: [Rgb], before: [Rgb], after: [Rgb]) -> Int {
  require target.size == before.size and target.size == after.size
  claim result == range_list(0, target.size).count(cell => {
    color.is_match(target[cell], before[cell]) and not color.is_match(target[cell], after[cell])
  })

  var count = 0
  for cell, wanted in target {
    if color.is_match(wanted, before[cell]) and not color.is_match(wanted, after[cell]) {
      count += 1
    }
  }

  count
}

// The likeness that a club would reach with the best order of inks, and each cell carved at its
// best moment.
pub fn best_likeness(design: Design) -> Percent {
  var cell_counts = Map<Rgb, Int>()
  for wanted in design.target { cell_counts.get_or_insert(wanted, 0) += 1 }

  var best = 0
  for order in orders_of(design.inks) {
    shades = inks.ramp(order)
    var total = 0
    for wanted, count in cell_counts { total += count * nearest(shades, wanted) }
    best = max(best, total)
  }

  best / design.target.size
}

fn nearest(shades: [Rgb], wanted: Rgb) -> Percent {
  shades.map(shade => color.closeness(shade, wanted)).max() else panic("a ramp has the paper")
}

// Every order that the inks could be printed in.
fn orders_of(choices: [Ink]) -> List<List<Ink>> {
  var orders: List<List<Ink>> = [[]]
  for _ in choices {
    orders =
      orders.flat_map(begun => choices.filter(ink => not begun.has(ink)).map(ink => begun + [ink]))
  }

  orders
}
