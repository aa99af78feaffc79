// A wall of prints, each of which leads to its own screen.
import ../../src/gallery { ListedPrint }
import ./drawings { Sheet }

pub view PrintCards(prints: [ListedPrint], names_club: Bool = false, ...ul) {
  <ul class="wall" ...>
    for print in prints { <PrintCard print={print} names_club={names_club}/> }
  </ul>
}

view PrintCard(print: ListedPrint, names_club: Bool) {
  <li class="tile">
    <div class="mount">
      <Sheet side={print.side} picture={print.picture} label="The print"/>
      if print.player is not none {
        <Sheet side={print.side} picture={print.target} label="The target"/>
      }
    </div>
    <h3><a href="/prints/{print.id}">{print.title}</a></h3>
    if names_club { <p class="muted">{print.club_name}</p> }
    if print.player is some(player) {
      <p class="muted">
        "{print.layer_count} of {print.ink_count} layers · {print.likeness}% likeness"
      </p>
      <span class="badge" class.primary={print.is_my_turn}>
        if print.is_my_turn { "Your turn" } else { "{player}'s turn" }
      </span>
    } else {
      <p>"{print.likeness}% likeness"</p>
      <p class="muted">"By {print.printers.join(", ")}"</p>
    }
  </li>
}
