// The game, explained by one print that's played perfectly.
import ../../share/press { Impression }
import ./drawings { Block, InkDab, Sheet }
import ./examples { Example }
import ./sketch { Paint, Sketch }

pub view HowToPlay() {
  live sunset = Example.sunset.sketch()
  live game = perfect_game(@sunset)

  <section class="stack how-to-play">
    <h2>"How a print is made"</h2>
    <ol class="demo">
      for i, pull in @game key i {
        <li>
          <div class="mount">
            <Sheet
              side={@sunset.side}
              picture={press.picture(@sunset.design(), @game[..i + 1])}
              label="The print after layer {i + 1}"
            />
            <Block side={@sunset.side} carved={pull.carved}/>
          </div>
          <p class="ink"><InkDab ink={pull.ink}/>"{i + 1}. {pull.ink.label}"</p>
        </li>
      }
    </ol>
    <div class="columns">
      <div>
        <h3>"Carve what's right"</h3>
        <p>
          "On your turn, carve away the cells that should keep the color they have now. At first, that's the bare paper."
        </p>
      </div>
      <div>
        <h3>"Print what's left"</h3>
        <p>
          "Choose an ink. It covers every cell that's still on the block, and the layers under it show through."
        </p>
      </div>
      <div>
        <h3>"There's no going back"</h3>
        <p>
          "A carved cell never takes ink again. Carve one too early or too late, and it's stuck at the wrong color."
        </p>
      </div>
    </div>
    <div class="columns">
      <div>
        <h3>"Try it first"</h3>
        <p>
          "The ink that previews best may not end best. On your turn or not, build a trial through the remaining inks, a step at a time. It's private, and changes nothing."
        </p>
      </div>
      <div>
        <h3>"Pin it up"</h3>
        <p>
          "Pin a trial up for the club to step through or copy. You have one pin on each print, and the best likeness is listed first."
        </p>
      </div>
      <div>
        <h3>"Follow a pin"</h3>
        <p>
          "On your turn, use the first step of a pin or of your trial, and change what you like. Pins that begin with the ink you print carry on, and the rest come down."
        </p>
      </div>
    </div>
  </section>
}

// Each turn carves the cells that have all the layers that they were painted with.
fn perfect_game(drawing: Sketch) -> List<Impression> {
  var game = List<Impression>()
  for depth, ink in drawing.order {
    var cuts = Set<Int>()
    for cell, paint in drawing.cells {
      if paint == Paint.layers(depth) { cuts.add(cell) }
    }

    game.push(press.next_impression(game, ink, cuts))
  }

  game
}

test "the game that's shown prints its target exactly" {
  sunset = Example.sunset.sketch()
  expect press.picture(sunset.design(), perfect_game(sunset)) == sunset.picture()
}
