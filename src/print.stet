// A print, as it's saved.
import ../share/design { Design }
import ../share/press { Impression }

pub type Title = Text
  where not it.is_blank() and it.char_count() <= 60, "Enter a title of up to 60 characters."

pub type Note = Text where it.char_count() <= 200, "Keep the note to 200 characters."

pub data Layer { impression: Impression, printer_id: Text, note: Note, printed_at: Moment }

// `number` goes up whenever the turn moves, so it tells whether a screen is out of date.
pub data Turn { member_id: Text, number: Int, since: Moment }

pub type Stage = on_press(Turn) | finished(Moment)

// The first layer is the one on the paper, and the last is on top.
pub data Print { title: Title, design: Design, layers: List<Layer> = [], stage: Stage }

pub fn Print.turn(self) -> Turn? {
  if @stage is :on_press(turn) { turn } else { none }
}

pub fn Print.finished_at(self) -> Moment? {
  if @stage is :finished(at) { at } else { none }
}

pub fn Print.impressions(self) -> List<Impression> { @layers.map(layer => layer.impression) }
