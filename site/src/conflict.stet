// Explains a rejection, by the few pairs that are enough to cause it.
import ./brief { Brief, Pair }
import ./color { Color }
import ./contrast { has_contrast, hundredths }
import ./scheme { may_take, nothing_works, works }

// Some assignment meets all of the brief's other pairs.
spec fn is_needed(brief: Brief, palette: [Color], pair: Pair) -> Bool {
  any colors: List<Color> { works_but_for(brief, palette, pair, colors) }
}

spec fn works_but_for(brief: Brief, palette: [Color], pair: Pair, colors: [Color]) -> Bool {
  colors.size == brief.roles.size
    and (every role in 0..colors.size { may_take(brief, palette, role, colors[role]) })
    and every other in brief.pairs {
      other == pair or has_contrast(colors[other.front], colors[other.back], other.target)
    }
}

// The pair could meet its target if there were no others.
spec fn is_in_reach(brief: Brief, palette: [Color], pair: Pair) -> Bool {
  any front: Color {
    any back: Color {
      may_take(brief, palette, pair.front, front)
        and may_take(brief, palette, pair.back, back)
        and has_contrast(front, back, pair.target)
    }
  }
}

// Returns the brief without the pairs that play no part in its failure.
pub fn isolate(brief: Brief, palette: [Color]) -> Brief {
  claim terminates
  claim result.brand == brief.brand and result.fixed == brief.fixed and result.roles == brief.roles
  claim every pair in result.pairs { brief.pairs.has(pair) }
  claim if nothing_works(brief, palette) { nothing_works(result, palette) }
  claim every pair in result.pairs { is_needed(result, palette, pair) }

  // The page says that a lone pair is out of reach, and that each of several can be met.
  claim if nothing_works(brief, palette) {
    result.pairs.size >= 1 and every pair in result.pairs {
      is_in_reach(brief, palette, pair) == (result.pairs.size > 1)
    }
  }

  // Those with the most to spare go first, so a pair that fails by itself is named by itself.
  suspects = brief.pairs.sorted_by(pair => pair.target * 10 - best_try(brief, palette, pair).ratio)
  var core = copy brief
  for at, pair in suspects {
    // A pair that was needed is still needed once others have gone.
    invariant every kept in core.pairs {
      suspects[at..].has(kept) or is_needed(core, palette, kept)
    }

    var without = copy core
    without.unmark(pair.front, pair.back)
    if scheme.find(without, palette) is some(found) {
      prove if core.pairs.has(pair) { works_but_for(core, palette, pair, found.colors) }
    } else {
      prove every kept in without.pairs {
        every colors: List<Color> {
          if works_but_for(core, palette, kept, colors) {
            works_but_for(without, palette, kept, colors)
          }
        }
      }

      core = without
    }
  }

  proof if nothing_works(core, palette) { reach_of_conflict(core, palette) }
  core
}

// A lone pair that's in reach could be met whatever the other roles have. Of several, each
// is met by the assignment that shows another to be needed.
proof fn reach_of_conflict(core: Brief, palette: [Color]) {
  require nothing_works(core, palette)
  require every pair in core.pairs { is_needed(core, palette, pair) }
  claim core.pairs.size >= 1
  claim every pair in core.pairs { is_in_reach(core, palette, pair) == (core.pairs.size > 1) }

  plain = List.filled_by(core.roles.size, role => core.locked_color(role) else core.brand)
  prove not works(core, palette, plain)
  if core.pairs is [pair] {
    prove every front: Color {
      every back: Color {
        not works(
          core,
          palette,
          plain.with_item_at(pair.front, front).with_item_at(pair.back, back),
        )
      }
    }
  } else {
    prove is_needed(core, palette, core.pairs[0])
      and is_needed(core, palette, core.pairs[1])
      and core.pairs[0] != core.pairs[1]
  }
}

pub data Attempt { front: Color, back: Color, ratio: Int }

// The most contrast that one pair could have, if there were no others.
pub fn best_try(brief: Brief, palette: [Color], pair: Pair) -> Attempt {
  claim may_take(brief, palette, pair.front, result.front)
  claim may_take(brief, palette, pair.back, result.back)
  claim result.ratio == hundredths(result.front, result.back)
  claim (result.ratio >= pair.target * 10) == is_in_reach(brief, palette, pair)
  claim every front: Color {
    every back: Color {
      if may_take(brief, palette, pair.front, front) and may_take(brief, palette, pair.back, back) {
        hundredths(front, back) <= result.ratio
      }
    }
  }

  (fronts, backs) =
    (scheme.options(brief, palette, pair.front), scheme.options(brief, palette, pair.back))
  attempts = backs.map(back => best_on(fronts, back))
  best = attempts.max_by(attempt => attempt.ratio) else panic("every role can take some color")

  // If the best misses the target, so does every other.
  prove every back in backs {
    every front in fronts {
      best.ratio >= pair.target * 10 or not has_contrast(front, back, pair.target)
    }
  }

  best
}

fn best_on(fronts: [Color], back: Color) -> Attempt {
  claim fronts.has(result.front)
    and result.back == back
    and result.ratio == hundredths(result.front, back)
  claim every front in fronts { hundredths(front, back) <= result.ratio }

  front =
    fronts.max_by(color => hundredths(color, back)) else panic("every role can take some color")
  Attempt { front, back, ratio: hundredths(front, back) }
}
