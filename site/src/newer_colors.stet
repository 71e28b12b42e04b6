// A color that's fixed after a swap makes more of that swap's wishes possible. It may bring back a
// pick that gave way, but mustn't be borrowed just to put a role back where it once was.
import ./borrowing { borrowers, find_fewest }
import ./brief { Brief }
import ./color { Color }
import ./scheme { Scheme, Wish }
import ./taste { Mood, mood_of }

// The wishes that can be granted without more roles borrowing a newer color. `older` are the colors
// that were fixed at the swap, and the wishes in `exempt` may cost any borrowing.
pub fn affordable(
  start: Scheme,
  mood: Mood,
  older: [Color],
  wishes: [Wish],
  exempt: [Wish],
) -> List<Wish> {
  // With the older fixed colors in the palette, only the newer ones count as borrowed.
  free = scheme.borrowable_colors(start.brief, start.palette).filter(color => older.has(color))
  request = Request { brief: start.brief, palette: start.palette + free, wishes, exempt }
  (granted, best) = request.grant_in_turn(none)
  if mood_of(best.colors[0]) == mood { return granted }

  // More may then borrow for the page that she prefers, and no wish may add to that either.
  suited = request.fewest(granted, mood) else return granted
  (on_suited, rival) = request.grant_in_turn(mood)
  if borrowers(rival).size < borrowers(suited).size { on_suited } else { granted }
}

type Request { brief: read Brief, palette: List<Color>, wishes: [Wish], exempt: [Wish] }

// Grants each wish that fits with those before it, unless more roles would have to borrow for it.
// This also returns an assignment that borrows least with those.
fn Request.grant_in_turn(self, page: Mood?) -> (List<Wish>, Scheme) {
  var granted = List<Wish>()
  var best = @fewest(granted, page) else panic("the palette works on such a page")
  for wish in @wishes {
    granted.push(wish)
    if best.colors.get(wish.role) == wish.color { continue }
    if @fewest(granted, page) is some(next)
        and (@exempt.has(wish) or borrowers(next).size <= borrowers(best).size) {
      best = next
    } else {
      _ = granted.pop()
    }
  }

  (granted, best)
}

// The assignment that borrows least with some of the wishes, on this kind of page or on any.
fn Request.fewest(self, granted: [Wish], page: Mood?) -> Scheme? {
  var options = scheme.wished_options(@brief, @palette, granted)
  if page is some(mood) { options = taste.with_page(options, mood) }

  // The other wishes are tried first, so that most of them need no search of their own.
  for wish in reverse @wishes {
    if options.get(wish.role)?.find(wish.color) is some(at) { options[wish.role].swap(0, at) }
  }

  find_fewest(@brief, @palette, options)
}
