// The trials that the club has pinned up on a print.
import widgets/dialog
import widgets/relative_time { RelativeTime }
import ../../share/press
import ../../share/trial { TrialStep }
import ../../src/pins
import ../../src/prints { ShownPin, ShownPrint }
import ./drawings { Block, InkDab, Sheet }
import ./shown_print { impressions_of }
import ./step_card { StepCard }

// Leads to the Pinboard. It's a button, since a link that changed the address would have the page
// quote a note as if it's lost.
pub view PinSummary(print: ShownPrint) {
  best = print.pins.first() else return

  <button
    class="link pin-summary"
    on.click={
      Window.scroll_to("pinboard")
      Window.focus("pinboard")
    }
  >
    "{print.pins.size.with_noun("pin", "pins")} · best {best.likeness}%"
  </button>
}

// Give this a new key when a layer is printed, since the pins then have other steps.
pub view Pinboard(print: ShownPrint, on.use: TrialStep, on.borrow: List<TrialStep>) {
  <section id="pinboard" tabindex="-1">
    <h2>"Pinned up"</h2>
    // The page follows the server's answer, so this goes by itself when its time is up.
    if print.offer is some(offer) {
      <div class="row put-back">
        <p role="status">"You took down {offer.author}'s pin."</p>
        <button
          class="small"
          aria-label="Put back {offer.author}'s pin"
          on.click={await Server.pins.put_back(print.id, offer.pin_id)}
        >
          "Put back"
        </button>
      </div>
    }
    if print.pins.is_empty() {
      <p class="muted">"Nothing is pinned up. Build a trial to show the club a way forward."</p>
    } else {
      <ol class="pins">
        for pin in print.pins {
          <PinCard
            print={print}
            pin={pin}
            on.use={on.use(pin.steps[0])}
            on.borrow={on.borrow(pin.steps)}
          />
        }
      </ol>
    }
  </section>
}

view PinCard(print: ShownPrint, pin: ShownPin, on.use, on.borrow) {
  var is_open = false
  live printed = impressions_of(print)
  live picture = press.picture(print.design, trial.pulled(@printed, pin.steps))
  live name = "{pin.author}'s pin"

  fn take_down() {
    pin_id = pin.id
    if await dialog.confirm("Take down {@name}?", accept: "Take it down", is_destructive: true) {
      await Server.pins.take_down(print.id, pin_id)
    }
  }

  <li>
    <Sheet side={print.design.side} picture={@picture} label="The last picture of {@name}"/>
    <div>
      <h3>"{pin.author} · {pin.likeness}%"</h3>
      <p class="row pin-inks">
        for i, step in pin.steps key i {
          <span class="ink"><InkDab ink={step.ink}/>"{i + 1}. {step.ink.label}"</span>
        }
      </p>
      if not pin.note.is_blank() { <q>{pin.note}</q> }
      <p class="muted"><RelativeTime at={pin.pinned_at} is_past={true}/></p>
    </div>
    <div class="row pin-buttons">
      if print.turn?.is_mine == true {
        <button class="small" aria-label="Use the first step of {@name}" on.click={on.use()}>
          "Use the first step"
        </button>
      }
      <button class="ghost small" aria-label="Step through {@name}" on.click={@is_open = true}>
        "Step through"
      </button>
      <button class="ghost small" aria-label="Copy into your trial: {@name}" on.click={on.borrow()}>
        "Copy into your trial"
      </button>
      if pin.may_take_down {
        <button class="ghost small" aria-label="Take down {@name}" on.click={await take_down()}>
          "Take down"
        </button>
      }
    </div>
    if @is_open {
      <Stepper print={print} pin={pin} on.close={@is_open = false}/>
    }
  </li>
}

view Stepper(print: ShownPrint, pin: ShownPin, on.close) {
  var number = 1
  live printed = impressions_of(print)

  <dialog.Dialog class="stepper" aria-label="{pin.author}'s pin" on.close={on.close()}>
    <h2>"{pin.author}'s pin, step {@number} of {pin.steps.size}"</h2>
    <div class="pair">
      <StepCard design={print.design} printed={@printed} steps={pin.steps} number={@number}/>
      <figure>
        <Block
          side={print.design.side}
          carved={press.carved_after(trial.pulled(@printed, pin.steps[..@number]))}
        />
        <figcaption>"The block"</figcaption>
      </figure>
    </div>
    <footer class="row">
      <button disabled={@number == 1} on.click={@number -= 1}>"Previous"</button>
      <button disabled={@number == pin.steps.size} on.click={@number += 1}>"Next"</button>
      <button class="ghost end" on.click={on.close()}>"Close"</button>
    </footer>
  </dialog.Dialog>
}
