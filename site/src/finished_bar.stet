// The verdict on a finished print, and a copy of it to keep.
import browser
import icons { Icon }
import markup
import router
import ../../share/color { Rgb }
import ../../share/scoring
import ../../src/prints { ShownPrint }
import ./shown_print { impressions_of }

pub view FinishedBar(print: ShownPrint) {
  live outcome = scoring.assess(print.design, impressions_of(print))
  live best = scoring.best_likeness(print.design)

  fn download() {
    drawing = svg_of(print.title, print.design.side, @outcome.picture)
    Files.download(File([drawing], "{print.title}.svg"))
  }

  <div class="row turn-bar">
    <Icon name={icons.award} class="rosette"/>
    <p class="whose-turn">
      <strong role="status">{verdict(@outcome.likeness, @best)}</strong>
      <small>"Finished at {@outcome.likeness}%, of a possible {@best}%"</small>
    </p>
    <button class="ghost small" on.click={download()}>
      <Icon name={icons.download}/>"Download"
    </button>
    if print.is_host {
      <button
        class="ghost small"
        on.click={
          id = await Server.prints.start_again(print.id)
          router.push("/prints/{id}")
        }
      >
        <Icon name={icons.rotate_ccw}/>"Play again"
      </button>
    }
  </div>
}

fn verdict(likeness: Int, best: Int) -> Str {
  if likeness == 100 { return "A perfect print" }
  match best - likeness {
    0 => "As near as these inks can get"
    1..=5 => "Very nearly perfect"
    6..=20 => "A good likeness"
    else => "A free interpretation"
  }
}

expect verdict(90, 90) == "As near as these inks can get"
  and verdict(85, 90) == "Very nearly perfect"

expect verdict(80, 100) == "A good likeness" and verdict(79, 100) == "A free interpretation"

// The picture has a margin of paper, one cell wide.
fn svg_of(title: Str, side: Int, picture: [Rgb]) -> Text {
  var squares: List<Html> = [square(0, 0, side + 2, color.paper)]
  for cell, shade in picture {
    squares.push(square(cell % side + 1, cell / side + 1, 1, shade))
  }

  drawing: Html = """
    <svg xmlns="http://www.w3.org/2000/svg" viewBox="0 0 {side + 2} {side + 2}" shape-rendering="crispEdges"><title>{title}</title>{squares}</svg>
    """
  drawing.xml()
}

fn square(x: Int, y: Int, size: Int, shade: Rgb) -> Html {
  "<rect x='{x}' y='{y}' width='{size}' height='{size}' fill='#{shade.hex(6)}'/>"
}
