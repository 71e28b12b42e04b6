import ./color { rgb }

// A gray's lightness is the cube root of its light, so these can be worked out by hand.
expect shift(rgb(0x777777), -1) == rgb(0x747474)
expect shift(rgb(0xffffff), -8) == rgb(0xe4e4e4)
expect shift(rgb(0xfffaf0), 8) == rgb(0xffffff)

test "no shift is no change" (color: Color) { expect shift(color, 0) == color }

test "a shift moves the lightness by what it says, and keeps the hue" {
  color = rgb(each(0xff0000, 0xe9c46a, 0x2a9d8f, 0x264653, 0x6d4bc4))
  points = each(-8, -1, 3, 8)
  (before, after) = (Oklch(color), Oklch(shift(color, points)))
  expect (after.lightness - before.lightness - F64(points) / 100.0).abs() < 0.003
  expect (after.hue - before.hue).abs() < 0.04
  expect before.chroma * 0.7 < after.chroma < before.chroma + 0.003
}
