// The shelf of inks that a host chooses from. A saved layer has only its ink's name, so to change
// a color here would change the prints that have been made with it. inks.tests holds them still.
import ./color { Rgb }

pub table Ink | label: Str    | color: Rgb {
  lemon       | "Lemon"       | 0xffee70
  marigold    | "Marigold"    | 0xffc252
  tangerine   | "Tangerine"   | 0xff9558
  vermilion   | "Vermilion"   | 0xf25c4c
  rose        | "Rose"        | 0xffadc0
  magenta     | "Magenta"     | 0xe05ca6
  violet      | "Violet"      | 0xa388e0
  ultramarine | "Ultramarine" | 0x5470d0
  sky         | "Sky"         | 0xa0dcf8
  teal        | "Teal"        | 0x48b8b4
  leaf        | "Leaf"        | 0x94d474
  umber       | "Umber"       | 0x96705a
}

// The colors that a cell goes through as `order` is printed on it, starting with the bare paper.
pub fn ramp(order: [Ink]) -> List<Rgb> {
  var shade = color.paper, shades: List<Rgb> = [color.paper]
  for ink in order {
    shade = color.overprint(shade, ink.color)
    shades.push(shade)
  }

  shades
}

expect ramp([]) == [color.paper]
expect ramp([:lemon, :sky]) == [color.paper, 0xfbe668, 0x9dca82]
