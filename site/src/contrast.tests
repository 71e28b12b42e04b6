import palette
import ./color { rgb }
import ./one_decimal { tenths_text }

const white = rgb(0xffffff)
const black = rgb(0x000000)

expect ratio_text(hundredths(black, white)) == "21.00"
expect ratio_text(hundredths(white, rgb(0x767676))) == "4.54"
expect ratio_text(hundredths(white, rgb(0x949494))) == "3.03"

test "a ratio that equals its target meets it" {
  expect meets(white, black, 210) and meets(black, white, 210)
  expect meets(rgb(0x336699), rgb(0x336699), 10)
  expect not meets(rgb(0x000001), white, 210)
}

test "a ratio that would round up to its target misses it" {
  // Pure red on white is 3.998 to 1.
  expect not meets(rgb(0xff0000), white, 40)
  expect ratio_text(hundredths(rgb(0xff0000), white)) == "3.99"
  expect not meets(rgb(0x777777), white, 45)
}

test "ratios agree with Stet's own" (a: Color, b: Color) {
  cut_off = palette.contrast(a.css(), b.css()) - F64(hundredths(a, b)) / 100.0
  expect -0.001 < cut_off < 0.011
}

expect parse_target(each("4.5", " 4,5 ", "4.5:1")) == 45
expect parse_target(each("", "0.9", "21.1", "4.55", "-3", "high")) is none

test "a target reads back" (target: Target) { expect parse_target(tenths_text(target)) == target }

test "the quick judgment agrees with the exact ratio on either side of it" (a: Color, b: Color) {
  reached = hundredths(a, b) / 10
  expect meets(a, b, reached)
  expect reached == 210 or not meets(a, b, reached + 1)
}
