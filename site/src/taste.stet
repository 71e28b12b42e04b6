// Chooses a good-looking scheme among those that work. Taste only puts colors in order, and the
// search says which of them can be had, so nothing here can make a scheme unreadable.
import json { Json }
import ./borrowing { borrow_count }
import ./brief { Kind }
import ./color { Color }
import ./oklch { Oklch }
import ./scheme { Scheme, Wish, are_allowed, can_grant, grants, works }
import ./search { are_among, is_solution }

// The kind of page to prefer, where a palette allows both.
pub type Mood = light | dark
pub Mood is Json

pub fn mood_of(page: Color) -> Mood {
  if Oklch(page).lightness < 0.6 { :dark } else { :light }
}

// A wish only gives way if no assignment has it along with the earlier ones that were granted.
pub spec fn follows(shown: Scheme, wishes: [Wish]) -> Bool {
  every at, wish in wishes {
    grants(shown.colors, [wish]) or every colors: List<Color> {
      if works(shown.brief, shown.palette, colors) and grants(colors, [wish]) {
        any earlier in wishes[..at] {
          grants(shown.colors, [earlier]) and not grants(colors, [earlier])
        }
      }
    }
  }
}

pub spec fn are_alike(a: Scheme, b: Scheme) -> Bool {
  identical(a.brief, b.brief) and a.palette == b.palette
}

// The wishes alone decide which of them are granted.
pub proof fn grant_the_same(shown: Scheme, wishes: [Wish]) {
  require follows(shown, wishes)
  claim every other: Scheme {
    if are_alike(other, shown) and follows(other, wishes) {
      every wish in wishes { grants(other.colors, [wish]) == grants(shown.colors, [wish]) }
    }
  }

  if wishes.size > 0 { grant_the_same(shown, wishes[..wishes.size - 1]) }
}

// A page of the preferred mood comes first, and then the fewest roles that borrow.
spec fn is_no_worse(shown: Scheme, rival: [Color], mood: Mood) -> Bool {
  require rival.size > 0

  if (mood_of(shown.colors[0]) == mood) != (mood_of(rival[0]) == mood) {
    return mood_of(shown.colors[0]) == mood
  }

  borrow_count(shown.brief, shown.palette, shown.colors)
    <= borrow_count(shown.brief, shown.palette, rival)
}

// No assignment that works is better, of those that have the wishes that were granted.
pub spec fn is_best(shown: Scheme, mood: Mood, wishes: [Wish]) -> Bool {
  every rival: List<Color> {
    if works(shown.brief, shown.palette, rival) and every wish in wishes {
      if grants(shown.colors, [wish]) { grants(rival, [wish]) }
    } {
      is_no_worse(shown, rival, mood)
    }
  }
}

// Grants each wish that fits with those before it, and then settles the other roles.
pub fn arrange(start: Scheme, mood: Mood, wishes: [Wish]) -> Scheme {
  claim identical(result.brief, start.brief) and result.palette == start.palette
  claim follows(result, wishes) and is_best(result, mood, wishes)

  var draft = Draft { scheme: start }
  for at, wish in wishes {
    // Only earlier wishes are settled. The proof can do without this, but its search is longer.
    invariant every settled in draft.settled { wishes[..at].has(settled) }
    invariant every done in 0..at {
      draft.settled.has(wishes[done]) or every colors: List<Color> {
        if works(start.brief, start.palette, colors) and grants(colors, [wishes[done]]) {
          any earlier in wishes[..done] {
            draft.settled.has(earlier) and not grants(colors, [earlier])
          }
        }
      }
    }

    // A wish is refused only because of one that's settled, which came before it.
    prove every colors: List<Color> {
      if grants(colors, [wish]) and not grants(colors, draft.settled + [wish]) {
        any earlier in wishes[..at] { draft.settled.has(earlier) and not grants(colors, [earlier]) }
      }
    }

    _ = draft.grant(wish)
  }

  draft.finish(mood)
}

// Settles the page's mood, then how many roles borrow, and then each role's color.
fn Draft.finish(self, mood: Mood) -> Scheme {
  claim are_alike(result, @scheme) and grants(result.colors, @settled)
  claim every colors: List<Color> {
    if works(result.brief, result.palette, colors) and grants(colors, @settled) {
      is_no_worse(result, colors, mood)
    }
  }

  (brief, palette) = (@scheme.brief, @scheme.palette)
  options = scheme.wished_options(brief, palette, @settled)
  suited = with_page(options, mood)
  if borrowing.find_fewest(brief, palette, suited) is some(found) {
    return choose_colors(found, suited, @settled, mood)
  }

  found = borrowing.find_fewest(brief, palette, options) else panic("the draft is a solution")
  choose_colors(found, options, @settled, mood)
}

// Leaves the page just those of its options that suit the mood.
pub fn with_page(options: List<List<Color>>, mood: Mood) -> List<List<Color>> {
  claim result.size == options.size and every role in 0..options.size {
    every color: Color {
      result[role].has(color) == (options[role].has(color) and (role > 0 or mood_of(color) == mood))
    }
  }

  var suited = copy options
  suited[0].retain(page => mood_of(page) == mood)
  suited
}

// Gives each role in turn the best-looking of its options, without borrowing more than `start`.
fn choose_colors(start: Scheme, options: List<List<Color>>, settled: [Wish], mood: Mood) -> Scheme {
  proved require are_allowed(start.brief, start.palette, options)
  proved require is_solution(start.brief.pairs, options, start.colors)
  claim may_replace(result, start, options)

  (brief, palette) = (start.brief, start.palette)
  most = borrowing.borrowers(start).size
  var best = copy start, left = copy options, taken = settled.map(wish => wish.color)
  for role in List.filled_by(left.size, at => at).sorted_by(at => turn(brief.roles[at].kind)) {
    invariant are_among(left, options) and may_replace(best, start, options)

    // Options that can't work are struck out first, to save weighing them.
    search.narrow(brief.pairs, edit left)
    for color in favorites(best, role, left[role], taken, mood) {
      var trial = copy left
      trial[role] = [color]
      if best.colors[role] != color {
        best = borrowing.find_within(brief, palette, trial, most) else continue
      }

      left = trial
      taken.push(color)
      break
    }
  }

  best
}

spec fn may_replace(next: Scheme, start: Scheme, options: [List<Color>]) -> Bool {
  are_alike(next, start)
    and is_solution(start.brief.pairs, options, next.colors)
    and borrow_count(start.brief, start.palette, next.colors)
      <= borrow_count(start.brief, start.palette, start.colors)
}

// Surfaces choose first, and then text, so that the accents can take the colors that are left.
table turn(kind: Kind) -> Int {
  :background => 0
  :card       => 1
  :button     => 2
  :text       => 3
  :link       => 4
  :icon       => 5
  :heading    => 6
}

// A scheme, and the choices in it that are settled.
type Draft { scheme: Scheme, settled: List<Wish> = [] }
  claim grants(@scheme.colors, @settled)

// Returns false, and changes nothing, if no scheme has this wish along with those that are settled.
fn Draft.grant(edit self, wish: Wish) -> Bool {
  claim identical(@scheme.brief, old @scheme.brief) and @scheme.palette == old @scheme.palette
  claim result == can_grant(@scheme.brief, @scheme.palette, old @settled + [wish])
  claim @settled == if result { old @settled + [wish] } else { old @settled }

  if @scheme.colors.get(wish.role) != wish.color {
    @scheme =
      scheme.find_granting(@scheme.brief, @scheme.palette, @settled + [wish]) else return false
  }

  @settled.push(wish)
  true
}

// Puts a role's options in order of how well they suit it, where others have `taken` their colors.
fn favorites(
  draft: Scheme,
  role: Size,
  options: [Color],
  taken: [Color],
  mood: Mood,
) -> List<Color> {
  claim every color in result { options.has(color) }

  if options.size == 1 { return options }
  ground_lightness = Oklch(ground_of(draft, role)).lightness
  options.sorted_by(color => -appeal(draft, role, color, ground_lightness, taken, mood))
}

// The weights were chosen by eye.
fn appeal(
  draft: Scheme,
  role: Size,
  color: Color,
  ground_lightness: F64,
  taken: [Color],
  mood: Mood,
) -> F64 {
  Oklch { lightness, chroma, .. } = Oklch(color)
  distance = (lightness - ground_lightness).abs()
  novelty = if taken.has(color) { 0.0 } else { 0.2 }
  fit = match draft.brief.roles[role].kind {
    :background if role == 0 => page_appeal(color, mood)
    :background | :text => distance - chroma
    :card => novelty - distance - chroma
    :heading => novelty + distance + chroma
    :button | :link | :icon => novelty + 3.0 * chroma
  }

  // The palette should show its own colors, and nothing should vanish into what's behind it.
  branding = if color == draft.brief.brand { 0.1 } else { 0.0 }
  vanishing = if role != 0 and color == ground_of(draft, role) { 2.0 } else { 0.0 }
  fit - branding - vanishing
}

fn page_appeal(color: Color, mood: Mood) -> F64 {
  Oklch { lightness, chroma, .. } = Oklch(color)
  (if mood == :light { lightness } else { -lightness }) - chroma
}

// The color of the first thing that a role sits on, or else of the page.
fn ground_of(draft: Scheme, role: Size) -> Color {
  draft.colors[draft.brief.pairs.first_where(pair => pair.front == role)?.back else 0]
}
