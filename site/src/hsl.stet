// Writes a color in HSL, with the shortest numbers that a browser paints as that very color. Plain
// rounding would often give a neighbor, which could miss a target or alter the brand color.
import ./color { Color }
import ./one_decimal { tenths_text }

// These are in tenths, of a degree and of a percent.
type Hue = Int where 0 <= it < 3600
type Share = Int where 0 <= it <= 1000

pub data Hsl { hue: Hue, saturation: Share, lightness: Share }

pub fn Hsl.css(self) -> Text {
  "hsl({tenths_text(@hue)} {tenths_text(@saturation)}% {tenths_text(@lightness)}%)"
}

// A channel's exact level is a whole number of these parts of the gap between two codes.
const parts = 300_000_000

// A browser works in floats, so a level that's this near to halfway could be rounded either way.
const float_error = parts / 1000

// CSS Color 4's hslToRgb, multiplied out. `n` is 0 for red, 8 for green and 4 for blue.
spec fn css_level(hsl: Hsl, n: Int) -> Int {
  k = (300 * n + hsl.hue) % 3600
  a = hsl.saturation * min(hsl.lightness, 1000 - hsl.lightness)
  255 * (300_000 * hsl.lightness - a * max(-300, min(min(k - 900, 2700 - k), 300)))
}

// Whether CSS rounds each channel to the color's, even if its level is off by `error`.
spec fn is_read_as(hsl: Hsl, color: Color, error: Int) -> Bool {
  is_rounded_to(css_level(hsl, 0), color.red, error)
    and is_rounded_to(css_level(hsl, 8), color.green, error)
    and is_rounded_to(css_level(hsl, 4), color.blue, error)
}

spec fn is_rounded_to(level: Int, code: Int, error: Int) -> Bool {
  (2 * code - 1) * parts <= 2 * (level - error) and 2 * (level + error) < (2 * code + 1) * parts
}

spec fn decimal_count(hsl: Hsl) -> Int {
  min(hsl.hue % 10, 1) + min(hsl.saturation % 10, 1) + min(hsl.lightness % 10, 1)
}

// `pull` goes from -300 for the lowest channel to 300 for the highest.
fn Hsl.level(self, pull: Int) -> Int {
  255 * (300_000 * @lightness + @saturation * min(@lightness, 1000 - @lightness) * pull)
}

// A channel is highest within 60 degrees of its own hue, and lowest beyond 120.
fn Hsl.pull(self, channel_hue: Hue) -> Int { (900 - hue_gap(@hue, channel_hue)).clamp(-300, 300) }

fn hue_gap(a: Hue, b: Hue) -> Int { min((a - b).abs(), 3600 - (a - b).abs()) }

// CSS rounds a half up, and floats can be trusted to for grays and the roundest colors.
fn Hsl.margin(self) -> Int {
  is_round = @hue % 300 == 0 and @saturation == 1000 and @lightness % 250 == 0
  if @saturation == 0 or is_round { 0 } else { float_error }
}

fn rounds_to(level: Int, code: u8, margin: Int = 0) -> Bool {
  margin - parts / 2 <= level - Int(code) * parts < parts / 2 - margin
}

pub fn Hsl.paints(self, color: Color) -> Bool {
  claim result == is_read_as(self, color, @margin())

  rounds_to(@level(@pull(0)), color.red, margin: @margin())
    and rounds_to(@level(@pull(1200)), color.green, margin: @margin())
    and rounds_to(@level(@pull(2400)), color.blue, margin: @margin())
}

// Which of the three numbers may have a decimal.
data Decimals { hue: Bool = false, saturation: Bool = false, lightness: Bool = false }

spec fn Decimals.allow(self, hsl: Hsl) -> Bool {
  (@hue or hsl.hue % 10 == 0)
    and (@saturation or hsl.saturation % 10 == 0)
    and (@lightness or hsl.lightness % 10 == 0)
}

const fewest_first = [
  Decimals {},
  Decimals { lightness: true },
  Decimals { saturation: true },
  Decimals { hue: true },
  Decimals { saturation: true, lightness: true },
  Decimals { hue: true, lightness: true },
  Decimals { hue: true, saturation: true },
  Decimals { hue: true, saturation: true, lightness: true },
]

pub fn shortest(color: Color) -> Hsl {
  claim is_read_as(result, color, 0)
  claim every other: Hsl {
    if is_read_as(other, color, float_error) { decimal_count(result) <= decimal_count(other) }
  }

  for decimals in fewest_first {
    if nearest(color, decimals) is some(found) { return found }
  }

  panic("slow/every_hsl.stet shows that tenths are enough for every color")
}

// Of the numbers that paint the color, returns those nearest its true ones. The true ones rounded
// aren't enough to try, since one number can make up for the rounding of another.
fn nearest(color: Color, decimals: Decimals) -> Hsl? {
  claim if result is some(found) { decimals.allow(found) and found.paints(color) }
  claim every other: Hsl {
    if decimals.allow(other) and other.paints(color) { result is not none }
  }

  (low, high) = extremes(color)
  var best: Hsl? = none
  for lightness in 0..=1000 {
    invariant best is not none or every other: Hsl {
      if decimals.allow(other) and other.paints(color) { other.lightness >= lightness }
    }

    if lightness % 10 != 0 and not decimals.lightness { continue }

    // The lightness is midway between the lowest channel and the highest.
    if (510 * lightness - 1000 * (Int(low) + high)).abs() > 1000 { continue }
    for saturation in 0..=1000 {
      invariant best is not none or every other: Hsl {
        if decimals.allow(other) and other.paints(color) {
          (other.lightness, other.saturation) >= (lightness, saturation)
        }
      }

      if saturation % 10 != 0 and not decimals.saturation { continue }

      // Those two channels have the same levels at any hue.
      red = Hsl { hue: 0, saturation, lightness }
      if not (rounds_to(red.level(-300), low) and rounds_to(red.level(300), high)) { continue }
      for hue in 0..3600 {
        invariant best is not none or every other: Hsl {
          if decimals.allow(other) and other.paints(color) {
            (other.lightness, other.saturation, other.hue) >= (lightness, saturation, hue)
          }
        }

        if hue % 10 != 0 and not decimals.hue { continue }
        tried = Hsl { hue, saturation, lightness }
        if not tried.paints(color) { continue }
        if best is some(other) and other.distance(color) < tried.distance(color) { continue }
        best = tried
      }
    }
  }

  best
}

fn extremes(color: Color) -> (u8, u8) {
  (min(color.red, min(color.green, color.blue)), max(color.red, max(color.green, color.blue)))
}

// How far the numbers are from the color's true ones, in tenths. A gray's true hue is taken as 0.
fn Hsl.distance(self, color: Color) -> F64 {
  (low, high) = extremes(color)
  (sum, chroma) = (F64(low) + F64(high), F64(high - low))
  (red, green, blue) = (F64(color.red), F64(color.green), F64(color.blue))
  lightness_gap = (F64(@lightness) - 1000.0 * sum / 510.0).abs()
  if low == high { return F64(@hue + @saturation) + lightness_gap }

  hue = if high == color.red {
    600.0 * (green - blue) / chroma
  } else if high == color.green {
    1200.0 + 600.0 * (blue - red) / chroma
  } else {
    2400.0 + 600.0 * (red - green) / chroma
  }

  turn = (F64(@hue) - hue).abs()
  saturation_gap = (F64(@saturation) - 1000.0 * chroma / min(sum, 510.0 - sum)).abs()
  min(turn, (3600.0 - turn).abs()) + saturation_gap + lightness_gap
}
