// One print: how it looks, how near it is to its target, and whose turn it is.
import icons { Icon }
import ../../src/prints
import ./easel { Easel }
import ./finished_bar { FinishedBar }
import ./layers { Layers }
import ./layout { Shell }
import ./turn_bar { TurnBar }
import ./workbench { Workbench }

view PrintScreen(id: Text) at "/prints/{id}" in Shell {
  live print = await Server.prints.one(id)

  <title>{@print.title}</title>
  <header>
    <hgroup>
      <a class="back" href="/clubs/{@print.club_id}">
        <Icon name={icons.arrow_left}/>{@print.club_name}
      </a>
      <h1>{@print.title}</h1>
    </hgroup>
    if @print.turn is some(turn) {
      <TurnBar print={@print} turn={turn}/>
    } else {
      <FinishedBar print={@print}/>
    }
  </header>
  if @print.turn is some(turn) and turn.is_mine {
    <Workbench key={turn.number} print={@print} turn_number={turn.number}/>
  } else {
    <Easel print={@print}/>
  }
  if not @print.layers.is_empty() { <Layers print={@print}/> }
}
