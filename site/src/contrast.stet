// WCAG 2's contrast ratio. A pair is judged by multiplying out, so the ratio is never rounded.
import unicode
import ./color { Color }
import ./one_decimal { parse_tenths }
import ./srgb { full_light, lights }

// A least contrast ratio, in tenths: 45 stands for 4.5 to 1.
pub type Target = Int where 10 <= it <= 210

// WCAG's relative luminance plus 0.05, in units of full_light / 10,000.
spec fn wcag_term(color: Color) -> Int {
  2126 * lights[color.red]
    + 7152 * lights[color.green]
    + 722 * lights[color.blue]
    + 500 * full_light
}

// This is what it means for two colors to meet a target, whichever of them is the lighter.
pub spec fn has_contrast(a: Color, b: Color, target: Int) -> Bool {
  10 * wcag_term(a) >= target * wcag_term(b) or 10 * wcag_term(b) >= target * wcag_term(a)
}

// A color that misses one target with a partner needn't be tried against the higher ones.
pub proof fn meets_lower_targets(color: Color) {
  claim every other: Color {
    every high: Target {
      every low: Target {
        if low <= high and has_contrast(color, other, high) { has_contrast(color, other, low) }
      }
    }
  }
}

// The contrast ratio of two colors is the ratio of their brightnesses.
fn brightness(color: Color) -> i128 {
  2126 * lights[color.red]
    + 7152 * lights[color.green]
    + 722 * lights[color.blue]
    + 500 * full_light
}

// An i128 is slow in a browser, so the search first tries the table's leading digits.
const rough_unit: i128 = 10_000_000_000_000_000
const rough_lights: List<u16> = lights.map(light => u16(light / rough_unit))
const rough_error = 10_000

fn rough_light(value: u8) -> i32 {
  claim result * rough_unit <= lights[value] <= (result + 1) * rough_unit

  rough_lights[value]
}

fn rough_brightness(color: Color) -> i32 {
  claim result * rough_unit <= wcag_term(color) <= (result + rough_error) * rough_unit

  2126 * rough_light(color.red)
    + 7152 * rough_light(color.green)
    + 722 * rough_light(color.blue)
    + 500 * i32(full_light / rough_unit)
}

// The rough figures decide only where their error couldn't change the answer.
fn surely_meets(lighter: Int, darker: Int, target: Target) -> Bool {
  10 * lighter >= target * (darker + rough_error)
}

fn surely_misses(lighter: Int, darker: Int, target: Target) -> Bool {
  10 * (lighter + rough_error) < target * darker
}

pub fn meets(a: Color, b: Color, target: Target) -> Bool {
  claim result == has_contrast(a, b, target)

  (rough_a, rough_b) = (rough_brightness(a), rough_brightness(b))
  (lighter, darker) = (Int(max(rough_a, rough_b)), Int(min(rough_a, rough_b)))
  if surely_meets(lighter, darker, target) { return true }
  if surely_misses(lighter, darker, target) { return false }

  (first, second) = (brightness(a), brightness(b))
  10 * max(first, second) >= target * min(first, second)
}

// The colors that meet a target with at least one of the partners. It's where the search spends its
// time, so it first tries just the darkest partner and the lightest.
pub fn with_partner(colors: [Color], partners: [Color], target: Target) -> List<Color> {
  claim result == colors.filter(color => partners.any(other => has_contrast(color, other, target)))

  if partners.is_empty() { return [] }
  (darkest, lightest) = rough_extremes(partners)
  colors.filter(color => has_partner(color, partners, darkest, lightest, target))
}

fn has_partner(
  color: Color,
  partners: [Color],
  darkest: Int,
  lightest: Int,
  target: Target,
) -> Bool {
  proved require are_extremes(partners, darkest, lightest)
  claim result == partners.any(other => has_contrast(color, other, target))

  rough = Int(rough_brightness(color))
  if surely_meets(rough, darkest, target) or surely_meets(lightest, rough, target) { return true }
  if surely_misses(rough, darkest, target) and surely_misses(lightest, rough, target) {
    return false
  }

  partners.any(other => meets(color, other, target))
}

spec fn are_extremes(colors: [Color], darkest: Int, lightest: Int) -> Bool {
  colors.all(color => darkest <= rough_brightness(color) <= lightest)
    and colors.any(color => darkest == rough_brightness(color))
    and colors.any(color => lightest == rough_brightness(color))
}

fn rough_extremes(colors: [Color]) -> (Int, Int) {
  require colors.size > 0
  claim are_extremes(colors, result.0, result.1)

  var darkest = Int(rough_brightness(colors[0])), lightest = darkest
  for color in colors {
    rough = rough_brightness(color)
    (darkest, lightest) = (min(darkest, rough), max(lightest, rough))
  }

  (darkest, lightest)
}

// The ratio in hundredths, for showing. It's cut short and never rounded up, so a figure reaches
// a target just when the colors do.
pub fn hundredths(a: Color, b: Color) -> Int {
  claim every target in 10..=210 { (result >= target * 10) == has_contrast(a, b, target) }
  claim result * min(wcag_term(a), wcag_term(b)) <= 100 * max(wcag_term(a), wcag_term(b))
  claim (result + 1) * min(wcag_term(a), wcag_term(b)) > 100 * max(wcag_term(a), wcag_term(b))

  (first, second) = (brightness(a), brightness(b))
  Int(100 * max(first, second) / min(first, second))
}

pub fn ratio_text(ratio: Int) -> Text { "{ratio / 100}.{(ratio % 100).zero_pad(2)}" }

// Reads a target such as "4.5" or "7:1".
pub fn parse_target(text: Str) -> Target? {
  trimmed = unicode.trim(text)
  number = trimmed.strip_suffix(":1") else trimmed
  Target.of(try parse_tenths(number))
}
