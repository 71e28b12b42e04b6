import colors
import ./color { rgb }

fn written(code: u32) -> Text { shortest(rgb(code)).css() }

expect written(0x003366) == "hsl(210 100% 20%)"
expect written(0x990033) == "hsl(340 100% 30%)"
expect written(0x663399) == "hsl(270 50% 40%)"
expect written(0xffffff) == "hsl(0 0% 100%)"
expect written(0x000000) == "hsl(0 0% 0%)"

// Its true lightness is 96.08.
expect written(0xfffaeb) == "hsl(45 100% 96%)"

// hsl(17 88% 40%) is #c03f0c, and hsl(0 0% 46%) is #757575.
expect written(0xc2410c) == "hsl(17.5 88% 40.4%)"
expect written(0x767676) == "hsl(0 0% 46.3%)"

// Its true numbers round to hsl(240 33% 99%), which is #fcfcfd.
expect written(0xfbfbfd) == "hsl(240 38% 99%)"

// Both have a true hue that rounds to 360.
expect written(0xff0001) == "hsl(359.8 100% 50%)"
expect written(0xc75051) == "hsl(359.5 51.5% 54.7%)"

// These have a channel at 127.5, which a browser rounds up.
expect written(0x808080) == "hsl(0 0% 50%)"
expect written(0x008000) == "hsl(120 100% 25%)"
expect written(0xff8000) == "hsl(30 100% 50%)"

// Chromium paints hsl(0 100% 65%), whose green is 76.5, as #ff4c4c. It reads hsl(33 91% 39%), whose
// green is 108.49995, as #be6d09.
expect written(0xff4d4d) == "hsl(0 100% 65.1%)"
expect written(0xbe6c09) != "hsl(33 91% 39%)"

test "a gray has a hue of 0 and a saturation of 0%" {
  expect written(0x010101 * u32(each(0..256))).starts_with("hsl(0 0% ")
}

test "the HSL reads back as the same color" (color: Color) {
  expect colors.parse(shortest(color).css()) == color.css()
}

test "no shorter numbers paint the same color" (given: Hsl, decimals: Decimals) {
  hsl = Hsl {
    hue: if decimals.hue { given.hue } else { given.hue / 10 * 10 },
    saturation: if decimals.saturation { given.saturation } else { given.saturation / 10 * 10 },
    lightness: if decimals.lightness { given.lightness } else { given.lightness / 10 * 10 },
  }

  color = Color.from_css(colors.parse(hsl.css()) else panic("it's valid CSS"))
  if hsl.paints(color) {
    expect points_in(shortest(color).css()) <= points_in(hsl.css())
  }
}

fn points_in(css: Str) -> Int { css.bytes.count(byte => byte == '.') }
