// Colors, how one prints over another, and how near two are. It's all in whole numbers, so the page
// and the server always agree.

// A color as CSS writes it, such as 0xff8000 for orange.
pub type Rgb = Int where 0 <= it <= 0xffffff

type Channel = Int where 0 <= it <= 255

pub const paper: Rgb = 0xfaf5eb

// Two colors count as the same if no channel differs by more than this.
const tolerance = 12

pub fn red(color: Rgb) -> u8 { u8(color / 0x10000) }
pub fn green(color: Rgb) -> u8 { u8(color / 0x100 % 0x100) }
pub fn blue(color: Rgb) -> u8 { u8(color % 0x100) }

pub fn rgb(r: Channel, g: Channel, b: Channel) -> Rgb {
  claim red(result) == r and green(result) == g and blue(result) == b

  r * 0x10000 + g * 0x100 + b
}

// The color that's seen when a translucent `ink` is printed on `under`.
pub fn overprint(under: Rgb, ink: Rgb) -> Rgb {
  rgb(
    overprint_channel(red(under), red(ink)),
    overprint_channel(green(under), green(ink)),
    overprint_channel(blue(under), blue(ink)),
  )
}

// Four fifths of the light is filtered by the ink and by what's under it, so yellow and blue make
// green. The rest bounces off the ink itself, so the order of the layers shows too.
fn overprint_channel(under: Channel, ink: Channel) -> Channel {
  filtered = under * ink / 255
  (4 * filtered + ink) / 5
}

// The most that any channel differs by.
fn difference(a: Rgb, b: Rgb) -> Int {
  reds = (Int(red(a)) - red(b)).abs()
  greens = (Int(green(a)) - green(b)).abs()
  blues = (Int(blue(a)) - blue(b)).abs()
  max(reds, max(greens, blues))
}

// The claims from here on spell out their numbers, so that a slip in `tolerance` can't hide.
spec fn is_within(steps: Int, a: Rgb, b: Rgb) -> Bool {
  -steps <= Int(red(a)) - red(b) <= steps
    and -steps <= Int(green(a)) - green(b) <= steps
    and -steps <= Int(blue(a)) - blue(b) <= steps
}

pub fn is_match(a: Rgb, b: Rgb) -> Bool {
  claim if a == b { result }
  claim result == is_within(12, a, b)

  difference(a, b) <= tolerance
}

pub type Percent = Int where 0 <= it <= 100

// A match gets full marks. Any other color loses one for each step that it's off by.
pub fn closeness(a: Rgb, b: Rgb) -> Percent {
  claim (result == 100) == is_match(a, b)
  claim if 0 < result < 100 { is_within(100 - result, a, b) }
  claim if result < 100 { not is_within(99 - result, a, b) }

  if is_match(a, b) { 100 } else { max(0, 100 - difference(a, b)) }
}
