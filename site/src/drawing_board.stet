// Where the host colors the target.
import colors
import ../../share/design { Side }
import ../../share/inks
import ./cell_grid { CellGrid, GridCell }
import ./drawings { css_color }
import ./grid
import ./sketch { Paint, Sketch }
import ./toolbar { Tool }

// It holds no color, so it can't fall behind the picker, which may still be open during a press.
type Brush = layers(Size) | any_color

// `on.begin` comes just before each stroke, so that Undo can take back the whole of it.
pub view DrawingBoard(edit sketch: Sketch, tool: Tool, on.begin) {
  var brush = Brush.layers(1)
  var own_color = colors.rgb(60, 120, 90)
  live shades = inks.ramp(@sketch.order)
  live picture = @sketch.picture()

  // This is both what's marked as chosen and what's put down.
  live chosen: Paint = match @brush {
    :layers(count) => :layers(min(count, @sketch.order.size))
    :any_color => :own(Int(@own_color.rgba >> 8))
  }

  fn paint(touched: [Int]) {
    for cell in touched { @sketch.cells[cell] = @chosen }
  }

  fn begin_stroke(cell: Int) {
    on.begin()
    if tool is :patch { paint(grid.patch(@sketch.side, @picture, cell)) } else { paint([cell]) }
  }

  <div class="paints" role="group" aria-label="Paint">
    for count, shade in @shades key count {
      <button
        class="plain"
        aria-pressed={@chosen == :layers(count)}
        on.click={@brush = :layers(count)}
      >
        <span class="swatch" style.background-color="{css_color(shade)}"></span>
        if count == 0 { "Paper" } else { {count.with_noun("layer", "layers")} }
      </button>
    }
    <label class.chosen={@chosen is :own(_)}>
      <input
        type="color"
        class="swatch"
        value={edit @own_color}
        on.click={@brush = :any_color}
        on.input={@brush = :any_color}
      />
      "Any color"
    </label>
  </div>
  <CellGrid
    key={@sketch.side}
    side={@sketch.side}
    squares={@picture.map(shade => GridCell { shade })}
    label="The target"
    on.press={begin_stroke(value)}
    on.drag={if tool is :cell { paint(value) }}
  />
}

pub view SizeSelect(side: Int, on.choose: Side) {
  <select class="end" aria-label="Size" value={side} on.change={on.choose(value)}>
    for choice in [8, 12, 16] { <option value={choice}>"{choice} × {choice}"</option> }
  </select>
}
