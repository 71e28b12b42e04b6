// Chooses a good-looking scheme among those that work. Taste only puts colors in order, and the
// search says which of them can be had, so nothing here can make a scheme unreadable.
import json { Json }
import ./brief { Kind }
import ./color { Color }
import ./oklch { Oklch }
import ./scheme { Scheme, Wish, can_grant, grants, works }

// The kind of page to prefer, where a palette allows both.
pub type Mood = light | dark
pub Mood is Json

pub fn mood_of(page: Color) -> Mood {
  if Oklch(page).lightness < 0.6 { :dark } else { :light }
}

// A wish only gives way if no assignment has it along with the earlier ones that were granted.
pub spec fn follows(shown: Scheme, wishes: [Wish]) -> Bool {
  every at, wish in wishes {
    grants(shown.colors, [wish]) or every colors: List<Color> {
      if works(shown.brief, shown.palette, colors) and grants(colors, [wish]) {
        any earlier in wishes[..at] {
          grants(shown.colors, [earlier]) and not grants(colors, [earlier])
        }
      }
    }
  }
}

pub spec fn are_alike(a: Scheme, b: Scheme) -> Bool {
  identical(a.brief, b.brief) and a.palette == b.palette
}

// The wishes alone decide which of them are granted.
pub proof fn grant_the_same(shown: Scheme, wishes: [Wish]) {
  require follows(shown, wishes)
  claim every other: Scheme {
    if are_alike(other, shown) and follows(other, wishes) {
      every wish in wishes { grants(other.colors, [wish]) == grants(shown.colors, [wish]) }
    }
  }

  if wishes.size > 0 { grant_the_same(shown, wishes[..wishes.size - 1]) }
}

// Grants each wish that fits with those before it, and settles the other roles by taste.
pub fn arrange(start: Scheme, mood: Mood, wishes: [Wish]) -> Scheme {
  claim identical(result.brief, start.brief) and result.palette == start.palette
  claim follows(result, wishes)

  var draft = Draft { scheme: start }
  for at, wish in wishes {
    // Only earlier wishes are settled. The proof can do without this, but its search is longer.
    invariant every settled in draft.settled { wishes[..at].has(settled) }
    invariant every done in 0..at {
      draft.settled.has(wishes[done]) or every colors: List<Color> {
        if works(start.brief, start.palette, colors) and grants(colors, [wishes[done]]) {
          any earlier in wishes[..done] {
            draft.settled.has(earlier) and not grants(colors, [earlier])
          }
        }
      }
    }

    // A wish is refused only because of one that's settled, which came before it.
    prove every colors: List<Color> {
      if grants(colors, [wish]) and not grants(colors, draft.settled + [wish]) {
        any earlier in wishes[..at] { draft.settled.has(earlier) and not grants(colors, [earlier]) }
      }
    }

    _ = draft.grant(wish)
  }

  roles = start.brief.roles
  for role in List.filled_by(roles.size, at => at).sorted_by(at => turn(roles[at].kind)) {
    options = scheme.options(start.brief, start.palette, role)
    favorites = options.sorted_by(color => -draft.appeal(role, color, mood))
    for color in favorites {
      if draft.grant(Wish { role, color }) { break }
    }
  }

  draft.scheme
}

// Surfaces choose first, and then text, so that the accents can take the colors that are left.
table turn(kind: Kind) -> Int {
  :background => 0
  :card       => 1
  :button     => 2
  :text       => 3
  :link       => 4
  :icon       => 5
  :heading    => 6
}

// A scheme, and the choices in it that are settled.
type Draft { scheme: Scheme, settled: List<Wish> = [] }
  claim grants(@scheme.colors, @settled)

// Returns false, and changes nothing, if no scheme has this wish along with those that are settled.
fn Draft.grant(edit self, wish: Wish) -> Bool {
  claim identical(@scheme.brief, old @scheme.brief) and @scheme.palette == old @scheme.palette
  claim result == can_grant(@scheme.brief, @scheme.palette, old @settled + [wish])
  claim @settled == if result { old @settled + [wish] } else { old @settled }

  if @scheme.colors.get(wish.role) != wish.color {
    @scheme =
      scheme.find_granting(@scheme.brief, @scheme.palette, @settled + [wish]) else return false
  }

  @settled.push(wish)
  true
}

// How well a color suits a role. The weights were chosen by eye.
fn Draft.appeal(self, role: Size, color: Color, mood: Mood) -> F64 {
  Oklch { lightness, chroma, .. } = Oklch(color)
  ground = @ground(role)
  distance = (lightness - Oklch(ground).lightness).abs()
  novelty = if @settled.any(wish => wish.color == color) { 0.0 } else { 0.2 }
  fit = match @scheme.brief.roles[role].kind {
    :background if role == 0 => page_appeal(color, mood)
    :background | :text => distance - chroma
    :card => novelty - distance - chroma
    :heading => novelty + distance + chroma
    :button | :link | :icon => novelty + 3.0 * chroma
  }

  // The palette should show its own colors, and nothing should vanish into what's behind it.
  borrowing = if color == @scheme.brief.brand { 0.1 } else { 0.0 }
  vanishing = if role != 0 and color == ground { 2.0 } else { 0.0 }
  fit - borrowing - vanishing
}

// Any color of the right mood beats all those of the other.
fn page_appeal(color: Color, mood: Mood) -> F64 {
  Oklch { lightness, chroma, .. } = Oklch(color)
  bonus = if mood_of(color) == mood { 2.0 } else { 0.0 }
  bonus + (if mood == :light { lightness } else { -lightness }) - chroma
}

// The color of the first thing that a role sits on, or else of the page.
fn Draft.ground(self, role: Size) -> Color {
  @scheme.colors[@scheme.brief.pairs.first_where(pair => pair.front == role)?.back else 0]
}
