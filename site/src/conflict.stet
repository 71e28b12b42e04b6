// Explains a rejection, by the few pairs that are enough to cause it.
import ./brief { Brief, Pair }
import ./color { Color }
import ./contrast
import ./scheme { nothing_works }

// Returns the brief without the pairs that play no part in its failure.
pub fn isolate(brief: Brief, palette: [Color]) -> Brief {
  claim result.brand == brief.brand and result.roles == brief.roles
  claim every pair in result.pairs { brief.pairs.has(pair) }
  claim if nothing_works(brief, palette) { nothing_works(result, palette) }

  // Those with the most to spare go first, so a pair that fails by itself is named by itself.
  suspects = brief.pairs.sorted_by(pair => pair.target * 10 - best_try(brief, palette, pair).ratio)
  var core = copy brief
  for pair in suspects {
    var without = copy core
    without.unmark(pair.front, pair.back)
    if scheme.find(without, palette) is none { core = without }
  }

  core
}

pub data Attempt { front: Color, back: Color, ratio: Int }

// The most contrast that one pair could have, if there were no others.
pub fn best_try(brief: Brief, palette: [Color], pair: Pair) -> Attempt {
  fronts = scheme.options(brief, palette, pair.front)
  attempts = scheme.options(brief, palette, pair.back).flat_map(back => {
    fronts.map(front => Attempt { front, back, ratio: contrast.hundredths(front, back) })
  })

  attempts.max_by(attempt => attempt.ratio) else panic("every role can take the brand color")
}
