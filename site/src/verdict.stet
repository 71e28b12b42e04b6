// Judges a palette: it's readable as it is, or it's a near miss that a small change of lightness
// would rescue, or it's rejected.
import ./brief { Brief }
import ./color { Color }
import ./oklch
import ./scheme { Scheme, nothing_works }

// The most points of lightness, out of 100, that count as a small change.
pub const max_points = 8

type Points = Int where -max_points <= it <= max_points

// One color of a palette is made lighter, or darker if `points` is negative.
pub data Nudge { position: Size, points: Points }

pub fn Nudge.summary(self) -> Text {
  direction = if @points < 0 { "darker" } else { "lighter" }
  "{@points.abs().with_noun("point", "points")} {direction}"
}

pub type Verdict = readable(Scheme) | near_miss(Nudge, Scheme) | rejected

// What each verdict says about a palette. It leaves open only which scheme is shown, and which
// nudge where several of the same size would do.
pub spec fn is_right(brief: Brief, palette: [Color], verdict: Verdict) -> Bool {
  match verdict {
    :readable(found) => identical(found.brief, brief) and found.palette == palette
    :near_miss(nudge, found) => nothing_works(brief, palette)
      and is_rescue(brief, palette, nudge, found)
      and 1 <= nudge.points.abs() <= max_points
      and every smaller in 1..nudge.points.abs() { no_nudge_works(brief, palette, smaller) }
    :rejected => nothing_works(brief, palette)
      and every size in 1..=max_points { no_nudge_works(brief, palette, size) }
  }
}

pub fn judge(brief: Brief, palette: [Color]) -> Verdict {
  claim is_right(brief, palette, result)

  if scheme.find(brief, palette) is some(found) { return :readable(found) }
  for size in 1..=max_points {
    if rescue(brief, palette, size) is some((nudge, found)) { return :near_miss(nudge, found) }
  }

  :rejected
}

// The scheme keeps the same brief, and so the same brand color. Its palette differs in one color,
// which isn't the brand's.
spec fn is_rescue(brief: Brief, palette: [Color], nudge: Nudge, found: Scheme) -> Bool {
  identical(found.brief, brief)
    and nudge.position < palette.size
    and palette[nudge.position] != brief.brand
    and found.palette == nudged(palette, nudge.position, nudge.points)
}

spec fn no_nudge_works(brief: Brief, palette: [Color], size: NudgeSize) -> Bool {
  every position in 0..palette.size {
    if palette[position] != brief.brand {
      nothing_works(brief, nudged(palette, position, -size))
        and nothing_works(brief, nudged(palette, position, size))
    }
  }
}

type NudgeSize = Int where 1 <= it <= max_points

// Tries each color darker and lighter by this many points. A nudged color is judged as the hex code
// that it becomes.
fn rescue(brief: Brief, palette: [Color], size: NudgeSize) -> (Nudge, Scheme)? {
  claim if result is some((nudge, found)) {
    is_rescue(brief, palette, nudge, found) and nudge.points.abs() == size
  }

  claim if result is none { no_nudge_works(brief, palette, size) }

  for position, color in palette {
    if color == brief.brand { continue }
    for points in [-size, size] {
      if scheme.find(brief, nudged(palette, position, points)) is some(found) {
        return (Nudge { position, points }, found)
      }
    }
  }

  none
}

fn nudged(palette: [Color], position: Size, points: Int) -> List<Color> {
  require position < palette.size
  claim result.size == palette.size
  claim result[position] == oklch.shift(palette[position], points)
  claim every other in 0..palette.size { other == position or result[other] == palette[other] }

  var colors: List<Color> = palette
  colors[position] = oklch.shift(palette[position], points)
  colors
}
