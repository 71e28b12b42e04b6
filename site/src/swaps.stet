// The colors that a designer has swapped in one palette.
import json { Json }
import ./brief { former_position }
import ./color { Color }
import ./scheme { Scheme, Wish, grants }
import ./taste { Mood, are_alike, arrange, follows }

// Each palette has one set of swaps for a light page, and another for a dark one.
pub data Owner { palette: Text, mood: Mood }
pub Owner is Json

pub data Swaps {
  // The colors that she picked, with the most recent first.
  picks: List<Wish> = [],
  // What to arrange the palette by. This also holds the other roles where her last swap found them.
  wishes: List<Wish> = [],
  // The colors that were fixed when she made that swap.
  fixed: List<Color> = [],
}

pub Swaps is Json

// The wishes to arrange a palette by. A color that's been fixed since her last swap may bring back
// a pick, but mustn't be borrowed just to put some other role back where it once was.
pub fn Swaps.in_force(self, start: Scheme, mood: Mood) -> List<Wish> {
  claim every wish in result { @wishes.has(wish) }
  claim every pick in @picks { result.has(pick) == @wishes.has(pick) }
  claim if every color in start.brief.fixed { @fixed.has(color) } { result == @wishes }

  if start.brief.fixed.all(color => @fixed.has(color)) { return @wishes }
  var earlier = copy start.brief
  for at, color in reverse start.brief.fixed {
    is_locked = earlier.roles.any(role => role.lock == :fixed(color))
    if not @fixed.has(color) and not is_locked { earlier.remove_fixed(at) }
  }

  before = arrange(scheme.find(earlier, start.palette) else return @wishes, mood, @wishes)
  @wishes.filter(wish => @picks.has(wish) or before.colors.get(wish.role) == wish.color)
}

// Gives a role the color that she picked, and moves the others from what's shown only if it must.
pub fn Swaps.add(edit self, pick: Wish, shown: Scheme, mood: Mood) {
  claim @picks.first() == pick and @fixed == shown.brief.fixed
  claim every earlier in old @picks {
    earlier.role == pick.role or (@picks.has(earlier) and @wishes.has(earlier))
  }

  claim every next: Scheme {
    if are_alike(next, shown) and follows(next, @wishes) {
      follows(next, (old self).holding(pick, shown.colors))
    }
  }

  held = @holding(pick, shown.colors)
  wanted = arrange(shown, mood, held)
  granted = held.filter(wish => wanted.colors.get(wish.role) == wish.color)
  @picks = [pick] + @picks.filter(earlier => earlier.role != pick.role)
  proof taste.grant_the_same(wanted, held)

  var wishes = copy held
  for waiting in @picks {
    invariant secures(wishes, granted, shown)

    if not wishes.has(waiting) { wishes = with_waiting(wishes, waiting, granted, shown, mood) }
  }

  @wishes = wishes
  @fixed = shown.brief.fixed
}

// Whichever of a palette's schemes follows these wishes, it has the ones in `granted`.
spec fn secures(wishes: [Wish], granted: [Wish], shown: Scheme) -> Bool {
  every next: Scheme {
    if are_alike(next, shown) and follows(next, wishes) { grants(next.colors, granted) }
  }
}

// A pick that's giving way goes ahead of the color that its role has meanwhile, so that it comes
// back when the targets allow. It goes last if that would cost one of the wishes that are granted.
fn with_waiting(
  wishes: [Wish],
  waiting: Wish,
  granted: [Wish],
  shown: Scheme,
  mood: Mood,
) -> List<Wish> {
  proved require every wish in granted { wishes.has(wish) }
  proved require secures(wishes, granted, shown)
  claim result.has(waiting) and every wish in wishes { result.has(wish) }
  claim secures(result, granted, shown)

  var ahead: List<Wish> = wishes
  ahead.insert(wishes.find_where(wish => wish.role == waiting.role) else wishes.size, waiting)
  tried = arrange(shown, mood, ahead)
  proof taste.grant_the_same(tried, ahead)
  if granted.all(wish => tried.colors[wish.role] == wish.color) {
    ahead
  } else {
    wishes + [waiting]
  }
}

// Puts a pick first, and then wishes that the other roles keep the colors that they have now.
// Those that she picked most recently are the last to give way.
fn Swaps.holding(self, pick: Wish, colors: [Color]) -> List<Wish> {
  claim result.first() == pick
  claim every role in 0..colors.size {
    role == pick.role or result.has(Wish { role, color: colors[role] })
  }

  claim every other in result[1..] {
    other.role != pick.role and colors.get(other.role) == other.color
  }

  var others = List.filled_by(colors.size, role => Wish { role, color: colors[role] })
  others.retain(other => other.role != pick.role)
  others.sort_by(other => @picks.find_where(earlier => earlier.role == other.role) else @picks.size)
  [pick] + others
}

pub fn Swaps.without_role(self, role: Size) -> Swaps {
  claim are_the_rest(@picks, result.picks, role) and are_the_rest(@wishes, result.wishes, role)
  claim result.fixed == @fixed

  Swaps { ..copy self, picks: closing_gap(@picks, role), wishes: closing_gap(@wishes, role) }
}

// Every other role's wishes stay, for that same role and with the same colors.
spec fn are_the_rest(before: [Wish], after: [Wish], removed: Size) -> Bool {
  every wish: Wish {
    after.has(wish) == any former in before {
      former.color == wish.color and former.role == former_position(wish.role, removed)
    }
  }
}

fn closing_gap(wishes: [Wish], gap: Size) -> List<Wish> {
  wishes
    .filter(wish => wish.role != gap)
    .map(wish => Wish { ..wish, role: if wish.role > gap { wish.role - 1 } else { wish.role } })
}
