// One print: how it looks, how near it is to its target, and whose turn it is.
import icons { Icon }
import json { Json }
import storage
import widgets/tabs
import ../../share/trial { TrialStep }
import ../../src/prints
import ./easel { Easel }
import ./finished_bar { FinishedBar }
import ./layers { Layers }
import ./layout { Shell }
import ./pinboard { PinSummary, Pinboard }
import ./trial_bench { TrialBench }
import ./turn_bar { TurnBar }
import ./workbench { Workbench }

table Place | label: Str {
  press     | "The press"
  trial     | "Your trial"
}

Place is Json

view PrintScreen(id: Text) at "/prints/{id}" in Shell {
  live print = await Server.prints.one(id)
  var used: TrialStep? = none
  var borrowed: List<TrialStep>? = none

  // This isn't in the address, since changing that would have the page quote a note as if it's
  // lost.
  live place = storage.slot("place {id}", Place.press, area: :session)

  fn go_to(next: Place) {
    @place.set(next)
    Window.scroll_to("places")
  }

  fn use_step(step: TrialStep) {
    @used = step
    go_to(:press)
  }

  fn borrow(steps: [TrialStep]) {
    @borrowed = steps
    go_to(:trial)
  }

  <title>{@print.title}</title>
  <header>
    <hgroup>
      <a class="back" href="/clubs/{@print.club_id}">
        <Icon name={icons.arrow_left}/>{@print.club_name}
      </a>
      <h1>{@print.title}</h1>
    </hgroup>
    if @print.turn is some(turn) {
      <TurnBar print={@print} turn={turn}/>
    } else {
      <FinishedBar print={@print}/>
    }
  </header>
  if @print.turn is some(turn) {
    <div class="stack places">
      <tabs.Tabs
        id="places"
        aria-label="Where to work"
        items={Place.all}
        selected={@place.value}
        on.select={@place.set(value)}
      >
        view label(choice) { {choice.label} }
      </tabs.Tabs>
      <PinSummary print={@print}/>
      <tabs.Panel id="places">
        <TrialBench
          key={@print.layers.size}
          print={@print}
          is_shown={@place.value is :trial}
          borrowed={edit @borrowed}
          on.use={use_step(value)}
        />
        <Workbench
          key={@print.layers.size}
          print={@print}
          turn_number={turn.number}
          is_shown={@place.value is :press and turn.is_mine}
          used={edit @used}
        />
        if @place.value is :press and not turn.is_mine { <Easel print={@print}/> }
      </tabs.Panel>
    </div>
    <Pinboard
      key={@print.layers.size}
      print={@print}
      on.use={use_step(value)}
      on.borrow={borrow(value)}
    />
  } else {
    <Easel print={@print}/>
  }
  if not @print.layers.is_empty() { <Layers print={@print}/> }
}
