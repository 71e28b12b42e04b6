import ./color { rgb }

// A gray's lightness is the cube root of its light, so these can be worked out by hand.
expect shift(rgb(0x777777), -10) == rgb(0x747474)
expect shift(rgb(0xffffff), -80) == rgb(0xe4e4e4)
expect shift(rgb(0xfffaf0), 80) == rgb(0xffffff)

test "no shift is no change" (color: Color) { expect shift(color, 0) == color }

test "a shift moves the lightness by what it says, and keeps the hue" {
  color = rgb(each(0xff0000, 0xe9c46a, 0x2a9d8f, 0x264653, 0x6d4bc4))
  tenths = each(-80, -10, 4, 30, 80)
  (before, after) = (Oklch(color), Oklch(shift(color, tenths)))
  expect (after.lightness - before.lightness - F64(tenths) / 1000.0).abs() < 0.003
  expect (after.hue - before.hue).abs() < 0.04
  expect before.chroma * 0.7 < after.chroma < before.chroma + 0.003
}

test "a pure blue stays pure when it's darkened, and nearly so when it's lightened" {
  // Its light goes as the cube of its lightness, which starts at 45.2 points.
  expect [-10, -20, -80].map(tenths => shift(rgb(0x0000ff), tenths).hex())
    == ["#0000f8", "#0000f0", "#0000c5"]
  expect shift(rgb(0x0000c0), 10) == rgb(0x000bc3)
}
