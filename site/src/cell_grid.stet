// A grid that's worked on by pressing, by dragging, or by the arrow keys and Space. The block and
// the host's drawing board are both one of these.
import extra/data_table/cells
import ../../share/color { Rgb }
import ./drawings { css_color }
import ./grid

// `is_ticked` is none for a cell that isn't a checkbox.
pub data GridCell {
  shade: Rgb,
  is_ticked: Bool? = none,
  is_carved: Bool = false,
  is_stuck: Bool = false,
  has_hint: Bool = false,
}

// `on.press` gets the cell where a stroke begins, and `on.drag` the cells that it then enters.
pub view CellGrid(side: Int, squares: [GridCell], label: Str, on.press: Int, on.drag: List<Int>) {
  var tab_stop = 0
  var under_pointer: Int? = none

  fn begin(cell: Int, pointer: PointerEvent) {
    if pointer.button != 0 { return }
    (@tab_stop, @under_pointer) = (cell, cell)
    on.press(cell)
  }

  fn follow(pointer: PointerEvent) {
    from = @under_pointer else return
    to = grid.cell_at(side, pointer.x / pointer.width, pointer.y / pointer.height) else return
    if to == from { return }
    @under_pointer = to
    on.drag(grid.stroke(side, from, to))
  }

  fn move_focus(key: KeyEvent) {
    move = cells.move_for(key.key, key.ctrl or key.meta, false) else return
    key.prevent_default()
    here = cells.Cell { line: @tab_stop / side, column: @tab_stop % side }
    there = here.after(move, cells.Cell { line: side - 1, column: side - 1 }, side)
    @tab_stop = there.line * side + there.column
    Window.focus("cell-{@tab_stop}")
  }

  <div class="cell-frame">
    <div
      class="cells"
      role="group"
      aria-label={label}
      style.grid-template-columns="repeat({side}, 1fr)"
      on.pointermove={follow(event)}
      on.pointerup={@under_pointer = none}
      on.pointercancel={@under_pointer = none}
      on.keydown={move_focus(event)}
    >
      for cell, square in squares key cell {
        <button
          type="button"
          id="cell-{cell}"
          class="plain cell"
          class.carved={square.is_carved}
          class.stuck={square.is_stuck}
          class.hint={square.has_hint}
          style.background-color="{css_color(square.shade)}"
          role={if square.is_ticked is not none { "checkbox" }}
          aria-checked={square.is_ticked}
          aria-disabled={if square.is_carved { true }}
          aria-label={grid.cell_name(side, cell)}
          tabindex={if cell == @tab_stop { 0 } else { -1 }}
          on.focus={@tab_stop = cell}
          on.pointerdown={begin(cell, event)}
          // With this, the cell keeps hold of the pointer, so a release outside the grid is heard.
          on.pointermove={}
          // A click with no count comes from a key or a screen reader.
          on.click={if event.click_count == 0 { on.press(cell) }}
        ></button>
      }
    </div>
  </div>
}
