// Finds the assignments in which the fewest roles borrow a fixed color. That's over the whole page,
// since a page that borrows one may save several other roles from doing so.
import ./brief { Brief }
import ./color { Color }
import ./scheme { Scheme, are_allowed }
import ./search { is_solution }

// The palette is the one that's shown, with any nudge.
pub fn borrows(brief: Brief, palette: [Color], role: Size, color: Color) -> Bool {
  brief.fixed.has(color)
    and brief.roles.get(role)?.lock == :unlocked
    and color != brief.brand
    and not palette.has(color)
}

pub spec fn borrow_count(brief: Brief, palette: [Color], colors: [Color]) -> Int {
  range_list(0, colors.size).count(role => borrows(brief, palette, role, colors[role]))
}

// The positions of the roles that borrow.
pub fn borrowers(shown: Scheme) -> List<Size> {
  claim result.size == borrow_count(shown.brief, shown.palette, shown.colors)
  claim every role in 0..shown.colors.size {
    result.has(role) == borrows(shown.brief, shown.palette, role, shown.colors[role])
  }

  var found = List<Size>()
  for role, color in shown.colors {
    if borrows(shown.brief, shown.palette, role, color) { found.push(role) }
  }

  found
}

pub fn find_fewest(brief: Brief, palette: [Color], options: List<List<Color>>) -> Scheme? {
  proved require are_allowed(brief, palette, options)
  claim if result is some(found) {
    identical(found.brief, brief)
      and found.palette == palette
      and is_solution(brief.pairs, options, found.colors)
  }

  claim every colors: List<Color> {
    if is_solution(brief.pairs, options, colors) {
      result is some(found)
        and borrow_count(brief, palette, found.colors) <= borrow_count(brief, palette, colors)
    }
  }

  var best = try scheme.find_among(brief, palette, options)
  var count = borrowers(best).size
  while count > 0 {
    invariant count == borrow_count(brief, palette, best.colors)
    decreases count

    best = find_within(brief, palette, options, count - 1) else break
    count = borrowers(best).size
  }

  best
}

// Finds an assignment in which no more than `most` roles borrow, or shows that there's none.
pub fn find_within(
  brief: Brief,
  palette: [Color],
  options: List<List<Color>>,
  most: Int,
) -> Scheme? {
  proved require are_allowed(brief, palette, options)
  claim if result is some(found) {
    identical(found.brief, brief)
      and found.palette == palette
      and is_solution(brief.pairs, options, found.colors)
      and borrow_count(brief, palette, found.colors) <= most
  } else {
    every colors: List<Color> {
      if is_solution(brief.pairs, options, colors) { borrow_count(brief, palette, colors) > most }
    }
  }

  decreases search.option_count(options)

  if bound_to_borrow(brief, palette, options) > most { return none }
  var left = copy options
  search.narrow(brief.pairs, edit left)
  if bound_to_borrow(brief, palette, left) > most { return none }
  found = try scheme.find_among(brief, palette, left)
  roles = borrowers(found)
  if roles.size <= most { return found }

  // Too many borrow, so one of them had another choice. Either it does without, or it borrows.
  role = roles.first_where(one => left[one].any(color => not borrows(brief, palette, one, color)))
    else panic("no more than `most` are bound to borrow")

  var without = copy left, borrowing = copy left
  without[role].retain(color => not borrows(brief, palette, role, color))
  borrowing[role].retain(color => borrows(brief, palette, role, color))
  prove every colors: List<Color> {
    is_solution(brief.pairs, left, colors)
      == (is_solution(brief.pairs, without, colors) or is_solution(brief.pairs, borrowing, colors))
  }

  if find_within(brief, palette, without, most) is some(within) { return within }
  find_within(brief, palette, borrowing, most)
}

// How many roles have no option but to borrow.
fn bound_to_borrow(brief: Brief, palette: [Color], options: [List<Color>]) -> Int {
  claim every colors: List<Color> {
    if is_solution(brief.pairs, options, colors) { borrow_count(brief, palette, colors) >= result }
  }

  var count = 0
  for role, choices in options {
    invariant every colors: List<Color> {
      if is_solution(brief.pairs, options, colors) {
        range_list(0, role).count(done => borrows(brief, palette, done, colors[done])) >= count
      }
    }

    if choices.all(color => borrows(brief, palette, role, color)) { count += 1 }
  }

  count
}
