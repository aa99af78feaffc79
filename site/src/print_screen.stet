// One print: how it looks, how near it is to its target, and whose turn it is.
import icons { Icon }
import ../../share/scoring
import ../../src/prints { ShownPrint }
import ./drawings { Block, Sheet }
import ./layout { Shell }
import ./scores { Scores }
import ./turn_bar { TurnBar }
import ./workbench { Workbench }

view PrintScreen(id: Text) at "/prints/{id}" in Shell {
  live print = await Server.prints.one(id)

  <title>{@print.title}</title>
  <header>
    <hgroup>
      <a class="back" href="/clubs/{@print.club_id}">
        <Icon name={icons.arrow_left}/>{@print.club_name}
      </a>
      <h1>{@print.title}</h1>
    </hgroup>
    if @print.turn is some(turn) { <TurnBar print={@print} turn={turn}/> }
  </header>
  if @print.turn is some(turn) and turn.is_mine {
    <Workbench key={turn.number} print={@print} turn_number={turn.number}/>
  } else {
    <Easel print={@print}/>
  }
}

view Easel(print: ShownPrint) {
  live side = print.design.side
  live shown = scoring.assess(print.design, print.layers.map(layer => layer.impression))

  <div class="bench">
    <figure class="print">
      <figcaption>"The print"</figcaption>
      <Sheet side={@side} picture={@shown.picture} stuck={@shown.stuck} label="The print"/>
    </figure>
    <div class="stack">
      <div class="pair">
        <figure class="target">
          <figcaption>"The target"</figcaption>
          <Sheet side={@side} picture={print.design.target} label="The target"/>
        </figure>
        <figure>
          <figcaption>"The block"</figcaption>
          <Block side={@side} carved={@shown.carved}/>
        </figure>
      </div>
      <Scores of={@shown}/>
    </div>
  </div>
}
