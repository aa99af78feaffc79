// Where a host designs a print and starts it.
import icons { Icon }
import router
import storage
import extra/undo
import widgets/shortcuts
import widgets/toasts
import ../../share/scoring
import ../../src/clubs { ShownClub }
import ../../src/prints { Title }
import ./drawing_board { DrawingBoard, SizeSelect }
import ./drawings { Sheet }
import ./examples { Example }
import ./ink_shelf { InkShelf }
import ./layout { Field, Shell }
import ./sketch { Sketch }
import ./toolbar { Tool, Toolbar }

view DesignScreen(id: Text) at "/clubs/{id}/new" in Shell {
  live club = await Server.clubs.one(id)

  <title>"A new print"</title>
  <header>
    <hgroup>
      <a class="back" href="/clubs/{id}"><Icon name={icons.arrow_left}/>{@club.name}</a>
      <h1>"A new print"</h1>
    </hgroup>
  </header>
  if @club.is_host {
    <Designer club={@club}/>
  } else {
    <p class="empty">"Only the club's host can start a print."</p>
  }
}

fn fresh_sketch() -> Sketch { sketch.blank(12, [:lemon, :sky, :ultramarine]) }

view Designer(club: ShownClub) {
  // A picture can take a while to color, so a copy is kept on the device for all of the host's
  // tabs. Earlier releases kept it in the usual area, which a sign-out erases.
  live kept_before = storage.slot("sketch {club.id}", fresh_sketch())
  live kept = storage.slot(
    "sketch {club.id}",
    @kept_before.value,
    area: :unsent,
    on.outside_change: follow_other_tab(),
  )
  var drawing = @kept.value
  var tool = Tool.cell
  var history = undo.History<Sketch>.new()
  var listener = shortcuts.Listener()

  task keep {
    restart on @drawing

    // Saving what another tab sent could overwrite the stroke that it has made since.
    if @drawing != @kept.value { @kept.set(@drawing) }
  }

  fn follow_other_tab() {
    @drawing = @kept.value
    @history.clear()  // Undo would take back the other tab's work.
  }

  fn replace_with(other: Sketch) { @history.change(edit @drawing, it => it = copy other) }

  fn start(title: Title, first_player: Text) {
    started = copy @drawing
    id = await Server.prints.start(club.id, started.design(), title, first_player)

    // The host may have gone on drawing meanwhile, in this tab or another.
    has_later_work = @kept.change(latest => {
      if latest != started { return true }
      latest = fresh_sketch()
      false
    })

    if has_later_work and @kept.has_failed {
      // That work is only on this screen, and would go with it.
      toasts.show("The print has started.", kind: :success)
    } else {
      router.push("/prints/{id}")
    }
  }

  <div
    class="bench"
    on.keydown={
      if @listener.press(event, toolbar.undo_keys) is some(direction) {
        direction.apply(edit @history, edit @drawing)
      }
    }
  >
    <div class="stack">
      <h2><span class="step">"1"</span>"Color the target"</h2>
      <Toolbar
        tool={edit @tool}
        can_undo={@history.can_undo()}
        can_redo={@history.can_redo()}
        on.go={value.apply(edit @history, edit @drawing)}
      >
        <SizeSelect side={@drawing.side} on.choose={replace_with(@drawing.resized(value))}/>
        <button
          class="ghost icon"
          aria-label="Clear"
          data-tip="Clear"
          on.click={replace_with(sketch.blank(@drawing.side, @drawing.order))}
        >
          <Icon name={icons.eraser}/>
        </button>
      </Toolbar>
      <DrawingBoard sketch={edit @drawing} tool={@tool} on.begin={@history.record(@drawing)}/>
    </div>
    <div class="stack">
      <Examples on.choose={replace_with(value)}/>
      <h2><span class="step">"2"</span>"Choose two to five inks"</h2>
      <InkShelf sketch={edit @drawing} on.begin={@history.record(@drawing)}/>
      <h2><span class="step">"3"</span>"Hand it to the club"</h2>
      // allow(unchecked-edit): This only adds a print, and replaces nothing.
      <form on.submit={await start(form)}>
        <p class="outcome" role="status">{outlook(@drawing)}</p>
        <div class="pair">
          <Field label="Title" name="title" required autocomplete="off"/>
          <FirstPlayer club={club}/>
        </div>
        <footer>
          <button class="primary" disabled={@drawing.design().is_blank()}>"Start the print"</button>
        </footer>
      </form>
    </div>
  </div>
}

view Examples(on.choose: Sketch) {
  <div class="row examples" role="group" aria-label="Examples">
    <p class="muted">"Or start from one of ours"</p>
    for example in Example.all {
      <button class="plain" aria-label={example.title} on.click={on.choose(example.sketch())}>
        <Sheet
          side={example.sketch().side}
          picture={example.sketch().picture()}
          label={example.title}
        />
      </button>
    }
  </div>
}

// It suggests whoever has printed least, since a big club has more members than a print has inks.
view FirstPlayer(club: ShownClub) {
  var suggested = club.members.min_by(member => member.print_count)?.id else ""

  <div>
    <label>
      "Who goes first"
      <select name="first_player" value={@suggested}>
        for member in club.members { <option value={member.id}>{member.name}</option> }
      </select>
    </label>
  </div>
}

fn outlook(drawing: Sketch) -> Text {
  if drawing.design().is_blank() {
    return "The paper is still blank, so there's nothing to print yet."
  }

  best = scoring.best_likeness(drawing.design())
  if best == 100 { return "These inks can print your picture exactly." }
  "These inks can't match every cell. The best that the club can do is {best}%."
}
