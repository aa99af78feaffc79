// Ticking the block's cells with a pointer, fingers and the keys.
import test_tabs { BrowserTab, css }
import server/scenarios
import ./main { play }
import ./page_helpers { drawn, tick, ticked }
import ./server_helpers { night_owls, start_meadow }

with scenarios, test_tabs

test "cells are ticked by the patch, by dragging and by the keys, and undone" {
  play(() => {
    owls = night_owls()
    tab = owls.bo.open_tab("/prints/{start_meadow(owls)}")
    tab.click("Dot the cells that are right already")
    expect tab.count(css(".cell.hint")) == 4 and tab.is_visible(css("#cell-3.hint"))

    tab.drag("Row 1, column 1", "Row 4, column 4")
    expect drawn(tab, ".preview") == "PYYY YPYY YYPY YYYP"
    tab.click("Undo")
    expect ticked(tab) == 0

    tab.click("Patch")
    tick(tab, [(3, 1)])
    expect drawn(tab, ".preview") == "YYYY YYYY PPPP PPPP"
    tab.click("Cell")
    tab.press_in("Row 3, column 1", "right")
    tab.press("space")
    expect drawn(tab, ".preview") == "YYYY YYYY PYPP PPPP"
    tab.press("ctrl+z")
    expect ticked(tab) == 8
    tab.click("Redo")
    expect ticked(tab) == 7
    tab.click("Clear")
    expect ticked(tab) == 0
  })
}

test "on a phone, a finger ticks a cell once and drags along a row" {
  play(() => {
    owls = night_owls()
    tab = owls.bo.open_tab("/prints/{start_meadow(owls)}")
    tab.resize(360, 800)
    expect not tab.overflows_horizontally(css("html"))
    tab.tap("Row 4, column 4")
    tab.finger_down(css(".cells"), 10.0, 10.0)
    tab.finger_move(css(".cells"), 200.0, 10.0)
    tab.finger_up()
    expect drawn(tab, ".preview") == "PPPY YYYY YYYY YYYP"
  })
}

test "a drag round the outside of the block doesn't tick across it" {
  play(() => {
    owls = night_owls()
    tab = owls.bo.open_tab("/prints/{start_meadow(owls)}")
    (cells, far) = (css(".cells"), tab.bounding_box(css(".cells")).width)
    tab.point_at(cells, 10.0, 10.0)
    tab.pointer_down()
    for (x, y) in [
      (10.0, -8.0),
      (far + 8.0, -8.0),
      (far + 8.0, far - 9.0),
      (far - 9.0, far - 9.0),
    ] {
      tab.point_at(cells, x, y)
    }

    tab.pointer_up()
    expect drawn(tab, ".preview") == "PYYY YYYY YYYY YYYP"
  })
}

test "two fingers don't tick the cells between them" {
  play(() => {
    owls = night_owls()
    tab = owls.bo.open_tab("/prints/{start_meadow(owls)}")
    tab.resize(360, 800)
    tab.finger_down(css(".cells"), 10.0, 10.0)
    tab.finger_down(css(".cells"), 280.0, 280.0, finger: 2)
    tab.finger_move(css(".cells"), 14.0, 14.0)
    tab.finger_up()
    tab.finger_up(2)
    expect drawn(tab, ".preview") == "PYYY YYYY YYYY YYYP"
  })
}

// ## Against a plain model of two fingers

// A row or a column of the meadow, or the margin on either side of it.
type Lane = Int where -1 <= it <= 4
type Cell = Int where 0 <= it < 16
type Finger = thumb | index
type Gesture = press(Cell) | to_column(Lane) | to_row(Lane) | lift
type Gestures = List<(Finger, Gesture)> where it.size <= 12

// Where each finger is, as a column and a row, and the ticks that they should have left. The finger
// that pressed last is the one that marks.
data Hand {
  spots: Map<Finger, (Int, Int)> = Map(),
  marker: Finger = :thumb,
  is_ticking: Bool = true,
  ticks: Set<Int> = Set(),
}

fn Hand.make(edit self, tab: BrowserTab, finger: Finger, gesture: Gesture) {
  (cells, number) = (css(".cells"), Int(finger) + 1)
  width = tab.bounding_box(cells).width
  match (gesture, @spots.get(finger).map(spot => copy spot)) {
    (:press(cell), none) => {
      tab.finger_down(cells, offset(cell % 4, width), offset(cell / 4, width), number)
      (@marker, @is_ticking) = (finger, not @ticks.has(cell))
      @slide(finger, (cell % 4, cell / 4), (cell % 4, cell / 4))
    }
    (:to_column(column), some(from)) => {
      tab.finger_move(cells, offset(column, width), offset(from.1, width), number)
      @slide(finger, from, (column, from.1))
    }
    (:to_row(row), some(from)) => {
      tab.finger_move(cells, offset(from.0, width), offset(row, width), number)
      @slide(finger, from, (from.0, row))
    }
    (:lift, some(_)) => {
      tab.finger_up(number)
      _ = @spots.swap_remove(finger)
    }
    else => {}
  }
}

fn Hand.slide(edit self, finger: Finger, from: (Int, Int), to: (Int, Int)) {
  @spots[finger] = to
  if finger != @marker { return }
  for cell in 0..16 {
    if min(from.0, to.0) <= cell % 4 <= max(from.0, to.0)
        and min(from.1, to.1) <= cell / 4 <= max(from.1, to.1) {
      if @is_ticking { @ticks.add(cell) } else { @ticks.swap_remove(cell) }
    }
  }
}

fn offset(lane: Int, width: F64) -> F64 {
  match lane {
    -1 => -8.0
    4 => width + 8.0
    else => (F64(lane) + 0.5) * width / 4.0
  }
}

test "a stroke marks just the cells that its finger passes over" (gestures: Gestures) {
  set_time_limit(3m)
  play(() => {
    owls = night_owls()
    tab = owls.bo.open_tab("/prints/{start_meadow(owls)}")
    tab.resize(360, 800)
    var hand = Hand {}
    hand.make(tab, :thumb, :press(5))
    for (finger, gesture) in gestures { hand.make(tab, finger, gesture) }
    expect List.filled_by(16, cell => tab.is_checked(css("#cell-{cell}")))
      == List.filled_by(16, cell => hand.ticks.has(cell))
  })
}
