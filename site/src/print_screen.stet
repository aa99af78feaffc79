// One print: how it looks, how near it is to its target, and whose turn it is.
import icons { Icon }
import json { Json }
import storage
import widgets/tabs
import ../../share/trial { TrialStep }
import ../../src/prints { ShownPrint, ShownTurn }
import ./easel { Easel }
import ./finished_bar { FinishedBar }
import ./kept_work { kept_work }
import ./layers { Layers }
import ./layout { Shell }
import ./pinboard { PinSummary, Pinboard }
import ./trial_bench { TrialBench }
import ./turn_bar { TurnBar }
import ./turn_bench { TurnBench, blank_turn }

table Place | label: Str {
  press     | "The press"
  trial     | "Your trial"
}

Place is Json

view PrintScreen(id: Text) at "/prints/{id}" in Shell {
  live print = await Server.prints.one(id)

  <title>{@print.title}</title>
  <header>
    <hgroup>
      <a class="back" href="/clubs/{@print.club_id}">
        <Icon name={icons.arrow_left}/>{@print.club_name}
      </a>
      <h1>{@print.title}</h1>
    </hgroup>
    if @print.turn is some(turn) {
      <TurnBar print={@print} turn={turn}/>
    } else {
      <FinishedBar print={@print}/>
    }
  </header>
  if @print.turn is some(turn) {
    <Places print={@print} turn={turn}/>
  } else {
    <Easel print={@print}/>
  }
  if not @print.layers.is_empty() { <Layers print={@print}/> }
}

// The press, the member's trial and the club's pins. The work is kept here, and not in the benches,
// so that Undo lasts while a bench is out of sight, and so that a pin's steps can be put on either.
view Places(print: ShownPrint, turn: ShownTurn) {
  // This isn't in the address, since changing that would have the page quote a note as if it's
  // lost.
  live place = storage.slot("place {print.id}", Place.press, area: :session)
  live shows_turn = @place.value is :press and turn.is_mine
  live shows_trial = @place.value is :trial
  live layer_count = print.layers.size
  live my_turn = kept_work("ticks {print.id}", @layer_count, blank_turn(print), @shows_turn)
  live my_trial = kept_work("trial {print.id}", @layer_count, [], @shows_trial)

  fn go_to(next: Place) {
    @place.set(next)
    Window.scroll_to("places")
  }

  fn use_step(step: TrialStep) {
    @my_turn.change(it => it.replace([step]))
    go_to(:press)
  }

  fn borrow(steps: [TrialStep]) {
    @my_trial.change(it => it.replace(steps))
    go_to(:trial)
  }

  <div class="stack places">
    <tabs.Tabs
      id="places"
      aria-label="Where to work"
      items={Place.all}
      selected={@place.value}
      on.select={@place.set(value)}
    >
      view label(choice) { {choice.label} }
    </tabs.Tabs>
    <PinSummary print={print}/>
    <tabs.Panel id="places">
      if @shows_trial {
        <TrialBench key={@layer_count} print={print} kept={@my_trial} on.use={use_step(value)}/>
      } else if @shows_turn {
        <TurnBench key={turn.number} print={print} turn_number={turn.number} kept={@my_turn}/>
      } else {
        <Easel print={print}/>
      }
    </tabs.Panel>
  </div>
  <Pinboard key={@layer_count} print={print} on.use={use_step(value)} on.borrow={borrow(value)}/>
}
