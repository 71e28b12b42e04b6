// Colors by lightness, chroma and hue, in Oklab, where equal steps look about equally large.
import colors
import ./color { Color }

// sRGB has a dent beside pure blue. On the way there from gray, the red light dips below zero, by
// up to 0.0008 of the blue, and then comes back. A search that stopped at the dent would lose a
// sixth of the chroma, so this much counts as inside, and is drawn as no red.
const blue_dent = 0.001

// Lightness goes from 0 to 1, chroma from 0 to about 0.3, and the hue is in radians.
pub data Oklch { lightness: F64, chroma: F64, hue: F64 }

pub fn Oklch.new(color: Color) -> Oklch {
  (lightness, a, b) = color.css().to_oklab()
  Oklch { lightness, chroma: a.hypot(b), hue: b.atan2(a) }
}

// Lightens a color by this many tenths of a point, or darkens it if they're negative. Lightness has
// 100 points. It keeps its hue, and gives up only as much chroma as it must to stay within sRGB.
pub fn shift(color: Color, tenths: Int) -> Color {
  (start, a, b) = color.css().to_oklab()
  lightness = (start + F64(tenths) / 1000.0).clamp(0.0, 1.0)
  share = share_that_fits(lightness, a, b)
  Color.from_css(colors.oklab(lightness, a * share, b * share))
}

// How much of this chroma a screen can show at this lightness, from 0 to 1.
fn share_that_fits(lightness: F64, a: F64, b: F64) -> F64 {
  if is_in_srgb(lightness, a, b) { return 1.0 }

  // Any rougher, and the chroma that's lost could outweigh the smallest change of lightness.
  var low = 0.0, high = 1.0
  for _ in 0..16 {
    middle = (low + high) / 2.0
    if is_in_srgb(lightness, a * middle, b * middle) { low = middle } else { high = middle }
  }

  low
}

// The numbers are those that define Oklab.
fn is_in_srgb(lightness: F64, a: F64, b: F64) -> Bool {
  long = cube(lightness + 0.3963377774 * a + 0.2158037573 * b)
  medium = cube(lightness - 0.1055613458 * a - 0.0638541728 * b)
  short = cube(lightness - 0.0894841775 * a - 1.2914855480 * b)
  red = 4.0767416621 * long - 3.3077115913 * medium + 0.2309699292 * short
  green = -1.2684380046 * long + 2.6097574011 * medium - 0.3413193965 * short
  blue = -0.0041960863 * long - 0.7034186147 * medium + 1.7076147010 * short

  // The allowance for rounding shrinks with the light, or near black any hue would pass.
  least = -0.0001 * cube(lightness)
  red >= min(least, -blue_dent * blue)
    and min(green, blue) >= least
    and max(red, max(green, blue)) <= 1.0001
}

fn cube(x: F64) -> F64 { x * x * x }
