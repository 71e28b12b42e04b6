// Checks what README.md says that a point of lightness does, for each nudge that a near miss can
// have. This tries 636,000 colors, and slow/every_shift.stet tries all 16.7 million.
import parallel
import /site/src/color { Color }
import /site/src/oklch
import /site/src/srgb { lights }
import /site/src/verdict { max_tenths }

data Lab { lightness: F64, a: F64, b: F64 }

fn lab(color: Color) -> Lab {
  (lightness, a, b) = color.css().to_oklab()
  Lab { lightness, a, b }
}

fn Lab.chroma(self) -> F64 { (@a * @a + @b * @b).sqrt() }

// How far it can move a color to round it to a hex code. The codes are far apart near black, where
// #010101 is already 6.7 points lighter than #000000.
fn rounding(lightness: F64) -> F64 {
  if lightness >= 0.2 { 0.003 } else if lightness >= 0.1 { 0.008 } else { 0.06 }
}

fn luminance(color: Color) -> i128 {
  2126 * lights[color.red] + 7152 * lights[color.green] + 722 * lights[color.blue]
}

// This is written out from Oklab's definition, with no allowance, and shares nothing with the page.
fn can_be_shown(lightness: F64, a: F64, b: F64) -> Bool {
  cones = [
    lightness + 0.3963377774 * a + 0.2158037573 * b,
    lightness - 0.1055613458 * a - 0.0638541728 * b,
    lightness - 0.0894841775 * a - 1.2914855480 * b,
  ]

  [
    [4.0767416621, -3.3077115913, 0.2309699292],
    [-1.2684380046, 2.6097574011, -0.3413193965],
    [-0.0041960863, -0.7034186147, 1.7076147010],
  ].all(weights => {
    var light = 0.0
    for at, cone in cones { light += weights[at] * cone * cone * cone }
    0.0 <= light <= 1.0
  })
}

// Whether sRGB has a color of this lightness and start's hue, with a chroma from `least` up to
// start's own.
fn has_room_for(start: Lab, lightness: F64, least: F64) -> Bool {
  chroma = start.chroma()

  // Dimming any color keeps its hue and stays in sRGB, and its chroma falls with its lightness.
  if lightness < start.lightness and chroma * lightness / start.lightness >= least { return true }

  var tried = chroma
  while tried >= least {
    if can_be_shown(lightness, start.a * tried / chroma, start.b * tried / chroma) { return true }
    tried -= 0.001
  }

  false
}

fn fault(before: Color, start: Lab, tenths: Int) -> Str? {
  after = oklch.shift(before, tenths)
  end = lab(after)
  wanted = (start.lightness + F64(tenths) / 1000.0).clamp(0.0, 1.0)
  allowed = rounding(wanted)
  if (end.lightness - wanted).abs() > allowed { return "has the wrong lightness" }
  if (luminance(after) - luminance(before)) * tenths < 0 { return "goes the wrong way" }
  if end.chroma() > start.chroma() + allowed { return "gains chroma" }
  if has_room_for(start, wanted, end.chroma() + allowed) { return "gives up too much chroma" }

  // A gray has no hue to keep.
  if start.chroma() < 0.000001 { return none }
  share = end.chroma() / start.chroma()
  drift = Lab { lightness: 0.0, a: end.a - start.a * share, b: end.b - start.b * share }
  if drift.chroma() > allowed { "changes its hue" } else { none }
}

fn first_fault(red: u8, values: [u8]) -> Text? {
  for green in values {
    for blue in values {
      color = Color { red, green, blue }
      start = lab(color)
      if oklch.shift(color, 0) != color { return "{color.hex()} changes with no shift" }
      for tenths in -max_tenths..=max_tenths {
        if tenths != 0 and fault(color, start, tenths) is some(why) {
          return "{color.hex()} by {tenths} is {oklch.shift(color, tenths).hex()}, which {why}"
        }
      }
    }
  }

  none
}

// Tries the colors whose channels are all multiples of `step`, and returns the exit code.
pub fn check_colors(step: Int) -> u8 {
  values = List.filled_by(255 / step + 1, at => u8(at * step))
  faults = parallel.map(values, red => first_fault(red, values)).filter_map(found => found)
  for line in faults { Console.print(line) }
  Console.print("{faults.size} of {values.size} values of red have a fault")
  if faults.is_empty() { 0 } else { 1 }
}

fn main() -> u8 { check_colors(3) }
