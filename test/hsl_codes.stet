// Checks that each color has an HSL, and that Stet's own reader of CSS, which shares nothing with
// the page, takes it for that color. This tries 141,000 colors, and slow/every_hsl.stet tries all.
import colors
import parallel
import /site/src/color { Color }
import /site/src/hsl

// The color's true numbers, each rounded to a whole one.
fn plainly_rounded(color: Color) -> hsl.Hsl {
  (red, green, blue) = (Int(color.red), Int(color.green), Int(color.blue))
  (low, high) = (min(red, min(green, blue)), max(red, max(green, blue)))
  lightness = rounded(100 * (low + high), 510)
  if low == high {
    return hsl.Hsl { hue: 0, saturation: 0, lightness: 10 * lightness }
  }

  chroma = high - low
  sixths = if high == red {
    6 * chroma + green - blue
  } else if high == green {
    2 * chroma + blue - red
  } else {
    4 * chroma + red - green
  }

  hsl.Hsl {
    hue: 10 * (rounded(60 * sixths, chroma) % 360),
    saturation: 10 * rounded(100 * chroma, 255 - (low + high - 255).abs()),
    lightness: 10 * lightness,
  }
}

fn rounded(top: Int, bottom: Int) -> Int { (2 * top + bottom) / (2 * bottom) }

fn fault(color: Color, found: hsl.Hsl) -> Str? {
  if colors.parse(found.css()) != color.css() { return "is another color" }
  if found.css().contains(".0") { return "has a trailing zero" }
  plain = plainly_rounded(color)
  if plain.paints(color) and found != plain { "isn't the obvious choice" } else { none }
}

fn first_fault(red: u8, values: [u8]) -> Text? {
  for green in values {
    for blue in values {
      color = Color { red, green, blue }
      found = hsl.shortest(color)
      if fault(color, found) is some(why) { return "{color.hex()} is {found.css()}, which {why}" }
    }
  }

  none
}

// Tries the colors whose channels are all multiples of `step`, and returns the exit code.
pub fn check_colors(step: Int) -> u8 {
  values = List.filled_by(255 / step + 1, at => u8(at * step))
  faults = parallel.map(values, red => first_fault(red, values)).filter_map(found => found)
  for line in faults { Console.print(line) }
  Console.print("{faults.size} of {values.size} values of red have a fault")
  if faults.is_empty() { 0 } else { 1 }
}

fn main() -> u8 { check_colors(5) }
