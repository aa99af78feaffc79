// The block, to tick cells on for a turn or for a trial's step. The target is traced on it.
import widgets/shortcuts
import ../../share/color
import ../../share/design { Design }
import ../../share/scoring { Assessment }
import ./cell_grid { CellGrid, GridCell }
import ./grid
import ./kept_work { kept_work }
import ./toolbar { Direction, Tool, Toolbar }

// `so_far` is the print before this layer, and `stuck` is what would be stuck after it.
// `on.empty` comes when Undo or Redo leaves no step to work on.
pub view Carving(design: Design, so_far: Assessment, stuck: Set<Int>, kept: kept_work, on.empty) {
  var tool = Tool.cell
  var shows_hints = false
  var listener = shortcuts.Listener()

  // A stroke ticks if it begins on a cell that isn't ticked, and otherwise takes ticks off.
  var is_ticking = true

  live cuts = kept.work.last().cuts
  live squares = List.filled_by(design.target.size, cell => GridCell {
    shade: design.target[cell],
    is_ticked: @cuts.has(cell),
    is_carved: so_far.carved.has(cell),
    is_stuck: stuck.has(cell),
    has_hint: @shows_hints and is_ready(design, so_far, cell),
  })

  fn mark(touched: [Int]) {
    for cell in touched {
      if not so_far.carved.has(cell) { kept.change(it => it.mark(cell, @is_ticking)) }
    }
  }

  fn begin_stroke(cell: Int) {
    kept.change(it => it.begin_stroke())
    @is_ticking = not @cuts.has(cell)
    if @tool is :patch { mark(grid.patch(design.side, design.target, cell)) } else { mark([cell]) }
  }

  fn undo_or_redo(direction: Direction) {
    kept.change(it => it.go(direction))
    if kept.work.steps().is_empty() { on.empty() }
  }

  <div
    class="stack carving"
    on.keydown={
      if @listener.press(event, toolbar.undo_keys) is some(direction) { undo_or_redo(direction) }
    }
  >
    <Toolbar
      tool={edit @tool}
      can_undo={kept.work.can_undo()}
      can_redo={kept.work.can_redo()}
      on.go={undo_or_redo(value)}
    >
      <button
        class="ghost end"
        disabled={@cuts.is_empty()}
        on.click={kept.change(it => it.clear_ticks())}
      >
        "Clear"
      </button>
    </Toolbar>
    <CellGrid
      side={design.side}
      squares={@squares}
      label="The block"
      on.press={begin_stroke(value)}
      on.drag={if @tool is :cell { mark(value) }}
    />
    <p class="muted">
      "The target is traced on the block. A cell that you carve keeps the color that it has so far."
    </p>
    <label>
      <input type="checkbox" role="switch" checked={edit @shows_hints}/>
      "Dot the cells that are right already"
    </label>
  </div>
}

// Whether a cell is still on the block, and has reached its color.
fn is_ready(design: Design, so_far: Assessment, cell: Int) -> Bool {
  not so_far.carved.has(cell) and color.is_match(design.target[cell], so_far.picture[cell])
}
