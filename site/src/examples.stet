// Pictures for a host to start from. Each digit is how many layers of ink a cell has.
import ../../share/design { InkSet }
import ./sketch { Paint, Sketch }

pub table Example | title: Str {
  sunset          | "Sunset"
  owl             | "Night owl"
  toadstool       | "Toadstool"
  sailboat        | "Sailboat"
}

pub fn Example.sketch(self) -> Sketch {
  match self {
    :sunset => from_digits([:lemon, :tangerine, :magenta, :ultramarine], sunset)
    :owl => from_digits([:marigold, :umber, :ultramarine], owl)
    :toadstool => from_digits([:lemon, :vermilion, :teal], toadstool)
    :sailboat => from_digits([:sky, :teal, :violet], sailboat)
  }
}

fn from_digits(order: InkSet, digits: Str) -> Sketch {
  rows = digits.lines()
  cells = rows.flat_map(row => row.bytes.map(digit => Paint.layers(digit - '0')))
  Sketch { side: rows.size, cells, order }
}

const sunset = """
  2222222222222222
  2222222222211222
  2211222222111112
  2111112222222222
  2222221111222222
  2221111001111222
  1111100000011111
  1111000000001111
  1131000000001111
  1333000000001311
  3333300000003331
  3333333003333333
  3443333333333344
  4444433333344444
  4444444344444444
  4444444444444444
  """

const owl = """
  3333333333333333
  3033333333333313
  3332333333332333
  3332233333322333
  3332222222222333
  3322000220002233
  3322030220302233
  3322000110002233
  3322222112222233
  3322222222222233
  3322121111212233
  1322112112112233
  3332211111122333
  3333222222223330
  2222211221122222
  3333333333333333
  """

const toadstool = """
  111111111111
  111122221111
  112220022211
  122220022021
  120222222221
  222222222222
  220022220022
  122222222221
  111110011111
  131110011131
  133100001331
  333333333333
  """

const sailboat = """
  11113111
  11103111
  11003011
  10003001
  11113111
  23333332
  22333322
  22222222
  """
