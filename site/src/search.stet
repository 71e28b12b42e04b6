// Finds a color for each role so that every pair meets its target, or shows that there's no way to.
// Twelve roles and six colors make two billion assignments, so it can't try them all. It strikes
// out the options that can't work, and only guesses among those that are left.
import ./brief { Pair }
import ./color { Color }
import ./contrast { has_contrast, meets }

const trouble_per_failure = 50

pub spec fn is_readable(pairs: [Pair], colors: [Color]) -> Bool {
  every pair in pairs {
    pair.front < colors.size
      and pair.back < colors.size
      and has_contrast(colors[pair.front], colors[pair.back], pair.target)
  }
}

// `options` has a list for each role, of the colors that it may take.
pub spec fn is_solution(pairs: [Pair], options: [List<Color>], colors: [Color]) -> Bool {
  colors.size == options.size
    and (every role in 0..options.size { options[role].has(colors[role]) })
    and is_readable(pairs, colors)
}

spec fn are_in_range(pairs: [Pair], role_count: Int) -> Bool {
  every pair in pairs { pair.front < role_count and pair.back < role_count }
}

spec fn has_same_solutions(pairs: [Pair], a: [List<Color>], b: [List<Color>]) -> Bool {
  a.size == b.size and every colors: List<Color> {
    is_solution(pairs, a, colors) == is_solution(pairs, b, colors)
  }
}

pub spec fn are_among(some_options: [List<Color>], options: [List<Color>]) -> Bool {
  some_options.size == options.size and every role in 0..options.size {
    every color in some_options[role] { options[role].has(color) }
  }
}

// An answer is a solution, or it's none and there are no solutions.
spec fn is_answer(pairs: [Pair], options: [List<Color>], answer: List<Color>?) -> Bool {
  if answer is some(found) { return is_solution(pairs, options, found) }
  every colors: List<Color> { not is_solution(pairs, options, colors) }
}

// Each strike and each guess makes this smaller, which is why the search ends.
pub spec fn option_count(options: [List<Color>]) -> Int { options.sum(colors => colors.size) }

pub fn solve(pairs: [Pair], options: List<List<Color>>) -> List<Color>? {
  proved require are_in_range(pairs, options.size)
  claim is_answer(pairs, options, result)

  var trouble = List.filled(options.size, 0)
  for pair in pairs {
    trouble[pair.front] += pair.target
    trouble[pair.back] += pair.target
  }

  explore(pairs, options, edit trouble)
}

// `trouble` says how demanding each role's pairs are, and grows when guesses about it fail. The
// most troublesome role is guessed first, or one conflict would be met again under every other
// guess.
fn explore(pairs: [Pair], options: List<List<Color>>, edit trouble: List<Int>) -> List<Color>? {
  proved require are_in_range(pairs, options.size)
  claim is_answer(pairs, options, result)
  decreases option_count(options)

  var left = copy options
  narrow(pairs, edit left)
  if left.any(colors => colors.is_empty()) { return none }

  firsts = left.map(colors => colors[0])
  if pairs.all(pair => meets(firsts[pair.front], firsts[pair.back], pair.target)) { return firsts }

  role = try most_troublesome(left, trouble)
  for color in left[role] {
    var trial = copy left
    trial[role] = [color]
    if explore(pairs, trial, edit trouble) is some(colors) { return colors }
    trouble[role] += trouble_per_failure
  }

  none
}

// Chooses among the roles that still have a choice.
fn most_troublesome(options: [List<Color>], trouble: [Int]) -> Size? {
  claim if result is some(role) {
    role < options.size and options[role].size > 1
  } else {
    every colors in options { colors.size <= 1 }
  }

  undecided = List.filled_by(options.size, role => role).filter(role => options[role].size > 1)
  undecided.max_by(role => trouble[role] / options[role].size)
}

// Strikes out options until each that's left has a partner in all of its pairs, or a role has none.
pub fn narrow(pairs: [Pair], edit options: List<List<Color>>) {
  proved require are_in_range(pairs, options.size)
  claim has_same_solutions(pairs, options, old options) and are_among(options, old options)
  claim option_count(options) <= option_count(old options)

  var is_settled = false
  while not is_settled {
    // An option with no partner is in no solution, so striking it out loses none.
    invariant has_same_solutions(pairs, options, old options) and are_among(options, old options)
    decreases option_count(options) + if is_settled { 0 } else { 1 }

    is_settled = true
    for pair in pairs {
      if narrow_pair(pair, edit options) { is_settled = false }
      if options[pair.front].is_empty() { return }
    }
  }
}

// Returns whether it struck anything out.
fn narrow_pair(pair: Pair, edit options: List<List<Color>>) -> Bool {
  claim has_same_solutions([pair], options, old options) and are_among(options, old options)
  claim option_count(options) + (if result { 1 } else { 0 }) <= option_count(old options)

  has_struck = narrow_role(pair.front, pair.back, pair.target, edit options)
  narrow_role(pair.back, pair.front, pair.target, edit options) or has_struck
}

// Strikes out the options of one role that have no partner among the other's.
fn narrow_role(
  role: Size,
  other: Size,
  target: contrast.Target,
  edit options: List<List<Color>>,
) -> Bool {
  claim has_same_solutions([Pair { front: role, back: other, target }], options, old options)
  claim are_among(options, old options)
  claim option_count(options) + (if result { 1 } else { 0 }) <= option_count(old options)

  kept = contrast.with_partner(options[role], options[other], target)
  has_struck = kept.size < options[role].size
  options[role] = kept
  has_struck
}
