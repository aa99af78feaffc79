// Where the host colors the target.
import colors
import ../../share/design { Side }
import ../../share/inks
import ./cell_grid { CellGrid, GridCell }
import ./drawings { css_color }
import ./grid
import ./sketch { Paint, Sketch }
import ./toolbar { Tool }

// `on.begin` comes just before each stroke, so that Undo can take back the whole of it.
pub view DrawingBoard(edit sketch: Sketch, tool: Tool, on.begin) {
  var brush = Paint.layers(1)
  var own_color = colors.rgb(60, 120, 90)
  live shades = inks.ramp(@sketch.order)
  live picture = @sketch.picture()

  fn paint(touched: [Int]) {
    for cell in touched { @sketch.cells[cell] = @brush }
  }

  fn begin_stroke(cell: Int) {
    on.begin()
    if tool is :patch { paint(grid.patch(@sketch.side, @picture, cell)) } else { paint([cell]) }
  }

  fn pick_own_color() { @brush = :own(Int(@own_color.rgba >> 8)) }

  <div class="paints" role="group" aria-label="Paint">
    for count, shade in @shades key count {
      <button
        class="plain"
        aria-pressed={@brush is :layers(depth) and min(depth, @sketch.order.size) == count}
        on.click={@brush = :layers(count)}
      >
        <span class="swatch" style.background-color="{css_color(shade)}"></span>
        if count == 0 { "Paper" } else { {count.with_noun("layer", "layers")} }
      </button>
    }
    <label class.chosen={@brush is :own(_)}>
      <input
        type="color"
        class="swatch"
        value={edit @own_color}
        on.click={pick_own_color()}
        on.change={pick_own_color()}
      />
      "Any color"
    </label>
  </div>
  <CellGrid
    key={@sketch.side}
    side={@sketch.side}
    squares={@picture.map(shade => GridCell { shade })}
    label="The target"
    on.press={begin_stroke(value)}
    on.drag={if tool is :cell { paint(value) }}
  />
}

pub view SizeSelect(side: Int, on.choose: Side) {
  <select class="end" aria-label="Size" value={side} on.change={on.choose(value)}>
    for choice in [8, 12, 16] { <option value={choice}>"{choice} × {choice}"</option> }
  </select>
}
