// A grid that's worked on by pressing, by dragging, or by the arrow keys and Space. The block and
// the host's drawing board are both one of these.
import extra/data_table/cells
import ../../share/color { Rgb }
import ./drawings { css_color }
import ./grid { Spot }

// `is_ticked` is none for a cell that isn't a checkbox.
pub data GridCell {
  shade: Rgb,
  is_ticked: Bool? = none,
  is_carved: Bool = false,
  is_stuck: Bool = false,
  has_hint: Bool = false,
}

// The pointer that's making a stroke, and where it last was. It's the one that pressed last.
data Pen { pointer_id: Int, at: Spot }

// `on.press` gets the cell where a stroke begins, and `on.drag` the cells that it then enters.
pub view CellGrid(side: Int, squares: [GridCell], label: Str, on.press: Int, on.drag: List<Int>) {
  var tab_stop = 0
  var pen: Pen? = none

  fn begin(cell: Int, pointer: PointerEvent) {
    if pointer.button != 0 { return }
    @tab_stop = cell
    @pen = Pen { pointer_id: pointer.id, at: grid.spot_of(side, cell) }
    on.press(cell)
  }

  fn follow(pointer: PointerEvent) {
    held = @pen else return
    to = grid.spot_at(side, pointer.x / pointer.width, pointer.y / pointer.height)
    if pointer.id != held.pointer_id or to == held.at { return }
    @pen = Pen { ..held, at: to }
    on.drag(grid.stroke(side, held.at, to))
  }

  fn lift(pointer: PointerEvent) {
    if @pen?.pointer_id == pointer.id { @pen = none }
  }

  fn move_focus(key: KeyEvent) {
    move = cells.move_for(key.key, key.ctrl or key.meta, false) else return
    key.prevent_default()
    here = cells.Cell { line: @tab_stop / side, column: @tab_stop % side }
    there = here.after(move, cells.Cell { line: side - 1, column: side - 1 }, side)
    @tab_stop = there.line * side + there.column
    Window.focus("cell-{@tab_stop}")
  }

  <div class="cell-frame">
    <div
      class="cells"
      role="group"
      aria-label={label}
      style.grid-template-columns="repeat({side}, 1fr)"
      on.pointermove={follow(event)}
      on.pointerup={lift(event)}
      on.pointercancel={lift(event)}
      on.keydown={move_focus(event)}
    >
      for cell, square in squares key cell {
        <button
          type="button"
          id="cell-{cell}"
          class="plain cell"
          class.carved={square.is_carved}
          class.stuck={square.is_stuck}
          class.hint={square.has_hint}
          style.background-color="{css_color(square.shade)}"
          role={if square.is_ticked is not none { "checkbox" }}
          aria-checked={square.is_ticked}
          aria-disabled={if square.is_carved { true }}
          aria-label={grid.cell_name(side, cell)}
          tabindex={if cell == @tab_stop { 0 } else { -1 }}
          on.focus={@tab_stop = cell}
          on.pointerdown={begin(cell, event)}
          // With this, the cell keeps hold of the pointer, so a release outside the grid is heard.
          on.pointermove={}
          // A click with no count comes from a key or a screen reader.
          on.click={if event.click_count == 0 { on.press(cell) }}
        ></button>
      }
    </div>
  </div>
}
