// Colors by lightness, chroma and hue, in Oklab, where equal steps look about equally large.
import colors
import ./color { Color }

// Lightness goes from 0 to 1, chroma from 0 to about 0.3, and the hue is in radians.
pub data Oklch { lightness: F64, chroma: F64, hue: F64 }

pub fn Oklch.new(color: Color) -> Oklch {
  (lightness, a, b) = color.css().to_oklab()
  Oklch { lightness, chroma: a.hypot(b), hue: b.atan2(a) }
}

// Lightens a color by this many points out of 100, or darkens it if they're negative. It keeps its
// hue, and gives up only as much chroma as it must to stay within sRGB.
pub fn shift(color: Color, points: Int) -> Color {
  (start, a, b) = color.css().to_oklab()
  lightness = (start + F64(points) / 100.0).clamp(0.0, 1.0)
  share = share_that_fits(lightness, a, b)
  Color.from_css(colors.oklab(lightness, a * share, b * share))
}

// How much of this chroma a screen can show at this lightness, from 0 to 1.
fn share_that_fits(lightness: F64, a: F64, b: F64) -> F64 {
  if is_in_srgb(lightness, a, b) { return 1.0 }
  var low = 0.0, high = 1.0
  for _ in 0..10 {
    middle = (low + high) / 2.0
    if is_in_srgb(lightness, a * middle, b * middle) { low = middle } else { high = middle }
  }

  low
}

// The numbers are those that define Oklab.
fn is_in_srgb(lightness: F64, a: F64, b: F64) -> Bool {
  long = cube(lightness + 0.3963377774 * a + 0.2158037573 * b)
  medium = cube(lightness - 0.1055613458 * a - 0.0638541728 * b)
  short = cube(lightness - 0.0894841775 * a - 1.2914855480 * b)
  is_channel(4.0767416621 * long - 3.3077115913 * medium + 0.2309699292 * short)
    and is_channel(-1.2684380046 * long + 2.6097574011 * medium - 0.3413193965 * short)
    and is_channel(-0.0041960863 * long - 0.7034186147 * medium + 1.7076147010 * short)
}

fn cube(x: F64) -> F64 { x * x * x }

fn is_channel(light: F64) -> Bool { -0.0001 <= light <= 1.0001 }
