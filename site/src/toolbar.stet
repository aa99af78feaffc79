// The tools that go with a grid.
import icons { Icon }
import extra/undo { History }
import widgets/shortcuts { Command }

// `cell` works on each cell that's touched, and `patch` on a whole area of one color.
pub type Tool = cell | patch

// Which way to go through the changes that have been made.
pub type Direction = undo | redo

pub fn Direction.apply<T>(self, edit history: History<T>, edit value: T) {
  match self {
    :undo => history.undo(edit value)
    :redo => history.redo(edit value)
  }
}

pub const undo_keys: List<Command<Direction>> = [
  Command { id: Direction.undo, label: "Undo", keys: "mod+z" },
  Command { id: Direction.redo, label: "Redo", keys: "mod+shift+z" },
]

pub view Toolbar(
  edit tool: Tool,
  can_undo: Bool,
  can_redo: Bool,
  on.go: Direction,
  children: view(),
) {
  <div class="row toolbar">
    <div class="segmented" role="group" aria-label="Tool">
      <button
        type="button"
        data-tip="Each cell that you press or drag over"
        aria-pressed={@tool is :cell}
        on.click={@tool = :cell}
      >
        <Icon name={icons.pencil}/>"Cell"
      </button>
      <button
        type="button"
        data-tip="A whole area of one color"
        aria-pressed={@tool is :patch}
        on.click={@tool = :patch}
      >
        <Icon name={icons.paint_bucket}/>"Patch"
      </button>
    </div>
    <UndoButtons can_undo={can_undo} can_redo={can_redo} on.go={on.go(value)}/>
    children()
  </div>
}

pub view UndoButtons(can_undo: Bool, can_redo: Bool, on.go: Direction) {
  <button
    type="button"
    class="ghost icon"
    aria-label="Undo"
    data-tip="Undo"
    disabled={not can_undo}
    on.click={on.go(:undo)}
  >
    <Icon name={icons.undo_2}/>
  </button>
  <button
    type="button"
    class="ghost icon"
    aria-label="Redo"
    data-tip="Redo"
    disabled={not can_redo}
    on.click={on.go(:redo)}
  >
    <Icon name={icons.redo_2}/>
  </button>
}
