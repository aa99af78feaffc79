// A saved layer has only its ink's name, so every finished print depends on these colors. If one of
// these tests fails, put the color back, and add a new ink in place of changing an old one.

// Each ink, its own color, and how it looks on bare paper.
const swatches: List<(Ink, Rgb, Rgb)> = [
  (:lemon, 0xffee70, 0xfbe668),
  (:marigold, 0xffc252, 0xfbbb4c),
  (:tangerine, 0xff9558, 0xfb9052),
  (:vermilion, 0xf25c4c, 0xee5847),
  (:rose, 0xffadc0, 0xfba7b3),
  (:magenta, 0xe05ca6, 0xdc589a),
  (:violet, 0xa388e0, 0x9f83d1),
  (:ultramarine, 0x5470d0, 0x526cc2),
  (:sky, 0xa0dcf8, 0x9cd4e8),
  (:teal, 0x48b8b4, 0x46b1a8),
  (:leaf, 0x94d474, 0x91cc6c),
  (:umber, 0x96705a, 0x936c53),
]

test "the paper and the inks keep the colors that prints were made with" {
  expect color.paper == 0xfaf5eb
  expect Ink.all.map(ink => (ink, ink.color, color.overprint(color.paper, ink.color))) == swatches
}

test "five layers mix as they always have" {
  expect ramp([:rose, :sky, :marigold, :violet, :umber])
    == [0xfaf5eb, 0xfba7b3, 0x9d9fbc, 0xb08640, 0x7a5459, 0x56332a]
}

test "an ink is called what it's saved as" {
  expect Ink.all.all(ink => ink.label.lower_ascii() == ink.name)
}
