// Finds a color for each role so that every pair meets its target, or shows that there's no way to.
// Twelve roles and six colors make two billion assignments, so it can't try them all. It strikes
// out the options that can't work, and only guesses where a pair is still in doubt.
import ./brief { Pair }
import ./color { Color }
import ./contrast { has_contrast, meets }

pub spec fn is_readable(pairs: [Pair], colors: [Color]) -> Bool {
  every pair in pairs {
    pair.front < colors.size
      and pair.back < colors.size
      and has_contrast(colors[pair.front], colors[pair.back], pair.target)
  }
}

// `options` has a list for each role, of the colors that it may take.
pub spec fn is_solution(pairs: [Pair], options: [List<Color>], colors: [Color]) -> Bool {
  colors.size == options.size
    and (every role in 0..options.size { options[role].has(colors[role]) })
    and is_readable(pairs, colors)
}

spec fn are_in_range(pairs: [Pair], role_count: Int) -> Bool {
  every pair in pairs { pair.front < role_count and pair.back < role_count }
}

spec fn has_same_solutions(pairs: [Pair], a: [List<Color>], b: [List<Color>]) -> Bool {
  a.size == b.size and every colors: List<Color> {
    is_solution(pairs, a, colors) == is_solution(pairs, b, colors)
  }
}

pub fn solve(pairs: [Pair], options: List<List<Color>>) -> List<Color>? {
  proved require are_in_range(pairs, options.size)
  claim if result is some(colors) { is_solution(pairs, options, colors) }
  claim if result is none {
    every colors: List<Color> { not is_solution(pairs, options, colors) }
  }

  var left = copy options
  narrow(pairs, edit left)
  if left.any(colors => colors.is_empty()) { return none }

  guess = left.map(colors => colors[0])
  missed = pairs.first_where(pair => not meets(guess[pair.front], guess[pair.back], pair.target))
    else return guess

  role = if left[missed.back].size > 1 { missed.back } else { missed.front }
  for color in left[role] {
    var trial = copy left
    trial[role] = [color]
    if solve(pairs, trial) is some(colors) { return colors }
  }

  none
}

// Strikes out options until each that's left has a partner in all of its pairs, or a role has none.
fn narrow(pairs: [Pair], edit options: List<List<Color>>) {
  proved require are_in_range(pairs, options.size)
  claim has_same_solutions(pairs, options, old options)

  var is_settled = false
  while not is_settled {
    is_settled = true
    for pair in pairs {
      if narrow_pair(pair, edit options) { is_settled = false }
      if options[pair.front].is_empty() { return }
    }
  }
}

// Returns whether it struck anything out.
fn narrow_pair(pair: Pair, edit options: List<List<Color>>) -> Bool {
  fronts = with_partner(options[pair.front], options[pair.back], pair.target)
  backs = with_partner(options[pair.back], fronts, pair.target)
  has_struck = fronts.size < options[pair.front].size or backs.size < options[pair.back].size
  options[pair.front] = fronts
  options[pair.back] = backs
  has_struck
}

fn with_partner(colors: [Color], partners: [Color], target: contrast.Target) -> List<Color> {
  colors.filter(color => partners.any(partner => meets(color, partner, target)))
}
