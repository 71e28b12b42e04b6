// Judges a palette: it's readable as it is, or it's a near miss that a small change of lightness
// would rescue, or it's rejected.
import ./brief { Brief }
import ./color { Color }
import ./contrast { Target, has_contrast, meets }
import ./oklch { Oklch }
import ./one_decimal { tenths_text }
import ./scheme { Scheme, nothing_works, works }
import ./search

// The most points of lightness, out of 100, that count as a small change.
pub const max_points = 8

// Nudges go in tenths of a point. A color that has to differ from both a lighter and a darker one
// may only work over a few of those, and one gray's hex code is three or more from the next.
pub const max_tenths = 10 * max_points

// A bright color has to give up chroma to get lighter. Past this, it no longer looks like itself.
const max_chroma_loss = 0.06

fn washes_out(before: Color, after: Color) -> Bool {
  Oklch(before).chroma - Oklch(after).chroma > max_chroma_loss
}

type Shift = Int where -max_tenths <= it <= max_tenths

// One color of a palette is made lighter, or darker if `tenths` is negative.
pub data Nudge { position: Size, tenths: Shift }

pub fn Nudge.summary(self) -> Text {
  unit = if @tenths.abs() == 10 { "point" } else { "points" }
  "{tenths_text(@tenths.abs())} {unit} {if @tenths < 0 { "darker" } else { "lighter" }}"
}

pub type Verdict = readable(Scheme) | near_miss(Nudge, Scheme) | rejected

// What each verdict says about a palette. It leaves open only which scheme is shown, and which
// nudge where several of the same size would do.
pub spec fn is_right(brief: Brief, palette: [Color], verdict: Verdict) -> Bool {
  match verdict {
    :readable(found) => identical(found.brief, brief) and found.palette == palette
    :near_miss(nudge, found) => nothing_works(brief, palette)
      and is_rescue(brief, palette, nudge, found)
      and 1 <= nudge.tenths.abs() <= max_tenths
      and every smaller in 1..nudge.tenths.abs() { no_nudge_works(brief, palette, smaller) }
    :rejected => nothing_works(brief, palette)
      and every size in 1..=max_tenths { no_nudge_works(brief, palette, size) }
  }
}

pub fn judge(brief: Brief, palette: [Color]) -> Verdict {
  claim is_right(brief, palette, result)

  if scheme.find(brief, palette) is some(found) { return :readable(found) }
  var best = Verdict.rejected, limit = max_tenths
  for position, color in palette {
    // The limit stays just below the best nudge, and no color so far has one that works within it.
    invariant match best {
      :readable(_) => false
      :near_miss(nudge, found) => is_rescue(brief, palette, nudge, found)
        and 1 <= nudge.tenths.abs() <= max_tenths
        and limit == nudge.tenths.abs() - 1
      :rejected => limit == max_tenths
    }

    invariant every earlier in 0..position {
      every size in 1..=limit { cant_be_nudged(brief, palette, earlier, size) }
    }

    if brief.brings(color) { continue }
    for direction in [-1, 1] {
      if rescue(brief, palette, position, direction, limit) is some((nudge, found)) {
        best = :near_miss(nudge, found)
        limit = nudge.tenths.abs() - 1
      }
    }
  }

  best
}

// The scheme keeps the same brief, and so the same brand color and fixed colors. Its palette
// differs in one color, which isn't one of those, and isn't washed out.
spec fn is_rescue(brief: Brief, palette: [Color], nudge: Nudge, found: Scheme) -> Bool {
  identical(found.brief, brief)
    and nudge.position < palette.size
    and palette[nudge.position] != brief.brand
    and not brief.fixed.has(palette[nudge.position])
    and found.palette == nudged(palette, nudge.position, nudge.tenths)
    and not washes_out(palette[nudge.position], found.palette[nudge.position])
}

spec fn no_nudge_works(brief: Brief, palette: [Color], size: NudgeSize) -> Bool {
  every position in 0..palette.size { cant_be_nudged(brief, palette, position, size) }
}

spec fn cant_be_nudged(brief: Brief, palette: [Color], position: Size, size: NudgeSize) -> Bool {
  if position < palette.size
      and palette[position] != brief.brand
      and not brief.fixed.has(palette[position]) {
    is_no_use(brief, palette, position, -size) and is_no_use(brief, palette, position, size)
  }
}

// A nudge that washes its color out doesn't count, even if it works.
spec fn is_no_use(brief: Brief, palette: [Color], position: Size, tenths: Int) -> Bool {
  require position < palette.size

  washes_out(palette[position], oklch.shift(palette[position], tenths))
    or nothing_works(brief, nudged(palette, position, tenths))
}

type NudgeSize = Int where 1 <= it <= max_tenths

// Finds the smallest nudge of one color in one direction, up to `limit`. A nudged color is judged
// as the hex code that it becomes.
fn rescue(
  brief: Brief,
  palette: [Color],
  position: Size,
  direction: Int,
  limit: Int,
) -> (Nudge, Scheme)? {
  proved require position < palette.size and not brief.brings(palette[position])
  proved require direction.abs() == 1 and 0 <= limit <= max_tenths
  proved require nothing_works(brief, palette)
  claim if result is some((nudge, found)) {
    is_rescue(brief, palette, nudge, found) and 1 <= nudge.tenths.abs() <= limit
  }

  claim every size in 1..=limit {
    (result is some((nudge, _)) and size >= nudge.tenths.abs())
      or is_no_use(brief, palette, position, direction * size)
  }

  // A search at every tenth would be too slow, and few of them change which colors can be paired.
  (partners, targets) = (palette + [brief.brand] + brief.fixed, brief.targets())
  var failed = palette[position]
  var hurdles = next_hurdles(failed, partners, targets)
  for size in 1..=limit {
    // `failed` is the last color that was searched in this place.
    invariant nothing_works(brief, palette.with_item_at(position, failed))
    invariant covers(hurdles, failed, partners, targets)
    invariant every tried in 1..size { is_no_use(brief, palette, position, direction * tried) }

    tenths = direction * size
    color = oklch.shift(palette[position], tenths)
    if not hurdles.any(((partner, target)) => meets(color, partner, target)) {
      proof contrast.meets_lower_targets(color)
      proof fails_without_gain(brief, palette, position, color, failed)
      continue
    }

    if washes_out(palette[position], color) { continue }
    if scheme.find(brief, nudged(palette, position, tenths)) is some(found) {
      return (Nudge { position, tenths }, found)
    }

    failed = color
    hurdles = next_hurdles(failed, partners, targets)
  }

  none
}

// Whatever target the color misses with a partner, that partner has a hurdle that's no higher.
spec fn covers(
  hurdles: [(Color, Target)],
  color: Color,
  partners: [Color],
  targets: [Target],
) -> Bool {
  every partner in partners {
    every target in targets {
      has_contrast(color, partner, target)
        or any hurdle in hurdles { hurdle.0 == partner and hurdle.1 <= target }
    }
  }
}

// For each partner, the lowest target that a color misses with it. Another color has gained nothing
// unless it meets one of these.
fn next_hurdles(color: Color, partners: [Color], targets: [Target]) -> List<(Color, Target)> {
  claim covers(result, color, partners, targets)

  var hurdles = List<(Color, Target)>()
  for partner in partners {
    missed = targets.filter(target => not meets(color, partner, target))
    if missed.min() is some(lowest) { hurdles.push((partner, lowest)) }
  }

  hurdles
}

// If a color worked and had nothing that its rival lacks, the rival would work in the same roles.
proof fn fails_without_gain(
  brief: Brief,
  palette: [Color],
  position: Size,
  color: Color,
  rival: Color,
) {
  require position < palette.size and nothing_works(brief, palette.with_item_at(position, rival))
  require every partner in palette + [brief.brand] + brief.fixed {
    every pair in brief.pairs {
      if has_contrast(color, partner, pair.target) { has_contrast(rival, partner, pair.target) }
    }
  }

  claim nothing_works(brief, palette.with_item_at(position, color))

  (with_color, with_rival) =
    (palette.with_item_at(position, color), palette.with_item_at(position, rival))
  prove every colors: List<Color> { not works(brief, with_color, colors) } by {
    traded = colors.map(one => if one == color and not brief.brings(one) { rival } else { one })
    if works(brief, with_color, colors) {
      prove every role in 0..traded.size { scheme.may_take(brief, with_rival, role, traded[role]) }
      prove every one in colors {
        one == color or (palette + [brief.brand] + brief.fixed).has(one)
      }

      prove search.is_readable(brief.pairs, traded)
      prove works(brief, with_rival, traded)
    }
  }
}

fn nudged(palette: [Color], position: Size, tenths: Int) -> List<Color> {
  require position < palette.size
  claim result == palette.with_item_at(position, oklch.shift(palette[position], tenths))

  var colors: List<Color> = palette
  colors[position] = oklch.shift(palette[position], tenths)
  colors
}
