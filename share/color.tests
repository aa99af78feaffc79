test "each channel of an overprint is worked out by itself" {
  // Red is (4 × 200 + 255) / 5, green is (4 × 20 + 51) / 5, and blue is (4 × 0 + 0) / 5.
  expect overprint(rgb(200, 100, 50), rgb(255, 51, 0)) == rgb(211, 26, 0)
}

test "blue over yellow is green, and isn't quite yellow over blue" {
  (yellow, sky) = (0xffee55, 0x66ccff)
  mixed = overprint(overprint(paper, yellow), sky)
  expect green(mixed) > red(mixed) and green(mixed) > blue(mixed)
  expect mixed != overprint(overprint(paper, sky), yellow)
}

test "colors match until a channel is off by 13" {
  expect is_match(rgb(100, 100, 100), rgb(112, 88, 112))
  expect not is_match(
    rgb(100, 100, 100),
    each(rgb(113, 100, 100), rgb(100, 87, 100), rgb(100, 100, 113)),
  )
}

test "closeness goes by the channel that's furthest off" {
  expect closeness(rgb(100, 100, 100), rgb(110, 100, 100)) == 100
  expect closeness(rgb(100, 100, 100), rgb(113, 100, 100)) == 87
  expect closeness(rgb(100, 100, 100), rgb(120, 60, 130)) == 60
  expect closeness(0x000000, 0xffffff) == 0
}
