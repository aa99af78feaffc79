// What the page works out from a print, as the server shows it.
import ../../share/press { Impression }
import ../../src/prints { ShownPrint }

pub fn impressions_of(print: ShownPrint) -> List<Impression> {
  print.layers.map(layer => layer.impression)
}
