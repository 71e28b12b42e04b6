// Judges a palette: it's readable as it is, or it's a near miss that a small change of lightness
// would rescue, or it's rejected.
import ./brief { Brief }
import ./color { Color }
import ./oklch
import ./scheme { Scheme, nothing_works }

// The most points of lightness, out of 100, that count as a small change.
pub const max_points = 8

// Nudges go in tenths of a point. A color that has to differ from both a lighter and a darker one
// may only work over a few of those, and one gray's hex code is three or more from the next.
pub const max_tenths = 10 * max_points

type Tenths = Int where -max_tenths <= it <= max_tenths

// One color of a palette is made lighter, or darker if `tenths` is negative.
pub data Nudge { position: Size, tenths: Tenths }

pub fn Nudge.summary(self) -> Text {
  (whole, rest) = (@tenths.abs() / 10, @tenths.abs() % 10)
  amount = if rest == 0 { whole.with_noun("point", "points") } else { "{whole}.{rest} points" }
  "{amount} {if @tenths < 0 { "darker" } else { "lighter" }}"
}

pub type Verdict = readable(Scheme) | near_miss(Nudge, Scheme) | rejected

// What each verdict says about a palette. It leaves open only which scheme is shown, and which
// nudge where several of the same size would do.
pub spec fn is_right(brief: Brief, palette: [Color], verdict: Verdict) -> Bool {
  match verdict {
    :readable(found) => identical(found.brief, brief) and found.palette == palette
    :near_miss(nudge, found) => nothing_works(brief, palette)
      and is_rescue(brief, palette, nudge, found)
      and 1 <= nudge.tenths.abs() <= max_tenths
      and every smaller in 1..nudge.tenths.abs() { no_nudge_works(brief, palette, smaller) }
    :rejected => nothing_works(brief, palette)
      and every size in 1..=max_tenths { no_nudge_works(brief, palette, size) }
  }
}

pub fn judge(brief: Brief, palette: [Color]) -> Verdict {
  claim is_right(brief, palette, result)

  if scheme.find(brief, palette) is some(found) { return :readable(found) }
  for points in 1..=max_points {
    if rescue(brief, palette, 10 * points) is some((nudge, found)) {
      return :near_miss(nudge, found)
    }
  }

  :rejected
}

// The scheme keeps the same brief, and so the same brand color. Its palette differs in one color,
// which isn't the brand's.
spec fn is_rescue(brief: Brief, palette: [Color], nudge: Nudge, found: Scheme) -> Bool {
  identical(found.brief, brief)
    and nudge.position < palette.size
    and palette[nudge.position] != brief.brand
    and found.palette == nudged(palette, nudge.position, nudge.tenths)
}

spec fn no_nudge_works(brief: Brief, palette: [Color], size: NudgeSize) -> Bool {
  every position in 0..palette.size {
    if palette[position] != brief.brand {
      nothing_works(brief, nudged(palette, position, -size))
        and nothing_works(brief, nudged(palette, position, size))
    }
  }
}

type NudgeSize = Int where 1 <= it <= max_tenths

// Tries each color darker and lighter by this many tenths. A nudged color is judged as the hex code
// that it becomes.
fn rescue(brief: Brief, palette: [Color], size: NudgeSize) -> (Nudge, Scheme)? {
  claim if result is some((nudge, found)) {
    is_rescue(brief, palette, nudge, found) and nudge.tenths.abs() == size
  }

  claim if result is none { no_nudge_works(brief, palette, size) }

  for position, color in palette {
    if color == brief.brand { continue }
    for tenths in [-size, size] {
      if scheme.find(brief, nudged(palette, position, tenths)) is some(found) {
        return (Nudge { position, tenths }, found)
      }
    }
  }

  none
}

fn nudged(palette: [Color], position: Size, tenths: Int) -> List<Color> {
  require position < palette.size
  claim result.size == palette.size
  claim result[position] == oklch.shift(palette[position], tenths)
  claim every other in 0..palette.size { other == position or result[other] == palette[other] }

  var colors: List<Color> = palette
  colors[position] = oklch.shift(palette[position], tenths)
  colors
}
