// The colors that a designer has swapped in one palette.
import json { Json }
import ./brief { former_position }
import ./color { Color }
import ./newer_colors
import ./scheme { Scheme, Wish, grants, works }
import ./taste { Mood, are_alike, arrange, follows }

// Each palette has one set of swaps for a light page, and another for a dark one.
pub data Owner { palette: Text, mood: Mood }
pub Owner is Json

pub data Swaps {
  // The colors that she picked, with the most recent first.
  picks: List<Wish> = [],
  // What to arrange the palette by. It has her picks, then wishes that hold the other roles where
  // her last swap found them, and then any picks that are waiting for their roles to move.
  wishes: List<Wish> = [],
  // The colors that were fixed when she made that swap.
  fixed: List<Color> = [],
  // The picks that a newer swap has pushed out. This is none if an older save doesn't say.
  displaced: List<Wish>? = none,
}

pub Swaps is Json {
  is_saved = true
  version = 2

  // A pick that came after its own role's color was waiting, and still is.
  fn upgrade(take old: SwapsV1) -> Swaps {
    leading =
      old.picks.filter(pick => old.wishes.first_where(wish => wish.role == pick.role) == pick)

    wishes = leading + old.wishes.filter(wish => not leading.has(wish))
    Swaps { picks: old.picks, wishes, fixed: old.fixed }
  }
}

// A set as it was saved when the picks and the other wishes were mixed, a role at a time.
data SwapsV1 { picks: List<Wish> = [], wishes: List<Wish> = [], fixed: List<Color> = [] }
pub SwapsV1 is Json

// Gives a role the color that she picked. The others move from what's shown only if they must, or
// to go back to a pick that had given way.
pub fn Swaps.add(edit self, pick: Wish, shown: Scheme, mood: Mood) {
  claim @picks.first() == pick and @fixed == shown.brief.fixed
  claim every earlier in old @picks {
    earlier.role == pick.role or (@picks.has(earlier) and @wishes.has(earlier))
  }

  spec were_waiting = (old self).waiting(pick, shown.colors)
  claim @wishes.first() == pick
  claim every next: Scheme {
    if are_alike(next, shown) and follows(next, @wishes) {
      follows(next, ranked(@picks, were_waiting, (old self).holding(pick, shown.colors)))
    }
  }

  // A swap only displaces picks that were showing.
  claim @displaced is some(displaced) and every kept in displaced {
    shown.colors.get(kept.role) == kept.color or were_waiting.has(kept)
  }

  // Whatever the brief becomes, only later picks can keep out one that wasn't displaced.
  claim every next: Scheme {
    if follows(next, @wishes) {
      every at, kept in @picks {
        (@displaced else []).has(kept) or yields_only_to(next, @picks[..at], kept)
      }
    }
  }

  picks = [pick] + @picks.filter(earlier => earlier.role != pick.role)
  (waiting, holds) = (@waiting(pick, shown.colors), @holding(pick, shown.colors))
  last = still_waiting(picks, waiting, holds, shown, mood)
  wishes = ranked(picks, last, holds) + last
  after = arrange(shown, mood, wishes)
  @displaced = picks.filter(kept => {
    is_out = after.colors.get(kept.role) != kept.color
    last.has(kept) or (is_out and (waiting.has(kept) or shown.colors.get(kept.role) == kept.color))
  })

  proof follows_the_start(ranked(picks, last, holds), last)
  proof picks_come_first(picks, last, holds.filter(hold => not picks.has(hold)))
  @picks = picks
  @wishes = wishes
  @fixed = shown.brief.fixed
}

// The displaced picks for other roles that haven't come back. In an older save, any may have been.
fn Swaps.waiting(self, pick: Wish, colors: [Color]) -> List<Wish> {
  (@displaced else @picks).filter(kept => {
    kept.role != pick.role and colors.get(kept.role) != kept.color
  })
}

// Her picks come before any color that she didn't pick, unless they're waiting.
fn ranked(picks: [Wish], waiting: [Wish], holds: [Wish]) -> List<Wish> {
  claim every wish: Wish {
    result.has(wish) == if picks.has(wish) { not waiting.has(wish) } else { holds.has(wish) }
  }

  picks.filter(pick => not waiting.has(pick)) + holds.filter(hold => not picks.has(hold))
}

// A waiting pick can take its place among the others, where a change to the brief may bring it
// back, if that changes nothing now. This returns those that can't.
fn still_waiting(
  picks: [Wish],
  waiting: [Wish],
  holds: [Wish],
  shown: Scheme,
  mood: Mood,
) -> List<Wish> {
  claim every kept in result { waiting.has(kept) }
  claim every next: Scheme {
    if are_alike(next, shown) and follows(next, ranked(picks, result, holds)) {
      follows(next, ranked(picks, waiting, holds))
    }
  }

  held = ranked(picks, waiting, holds)
  wanted = arrange(shown, mood, held)
  granted = held.filter(wish => wanted.colors.get(wish.role) == wish.color)
  proof taste.grant_the_same(wanted, held)

  var last: List<Wish> = waiting
  for candidate in waiting {
    invariant every kept in last { waiting.has(kept) }
    invariant secures(ranked(picks, last, holds), granted, shown)

    others = last.filter(kept => kept != candidate)
    ahead = ranked(picks, others, holds)
    tried = arrange(shown, mood, ahead)
    prove every wish in granted { ahead.has(wish) }
    proof taste.grant_the_same(tried, ahead)
    if granted.all(wish => tried.colors[wish.role] == wish.color) { last = others }
  }

  last
}

// Whichever of a palette's schemes follows these wishes, it has the ones in `granted`.
spec fn secures(wishes: [Wish], granted: [Wish], shown: Scheme) -> Bool {
  every next: Scheme {
    if are_alike(next, shown) and follows(next, wishes) { grants(next.colors, granted) }
  }
}

// The pick is shown, unless no assignment has it along with those of `later` that are shown.
spec fn yields_only_to(shown: Scheme, later: [Wish], pick: Wish) -> Bool {
  grants(shown.colors, [pick]) or every colors: List<Color> {
    if works(shown.brief, shown.palette, colors) and grants(colors, [pick]) {
      any other in later {
        grants(shown.colors, [other]) and not grants(colors, [other])
      }
    }
  }
}

proof fn follows_the_start(start: [Wish], rest: [Wish]) {
  claim every next: Scheme {
    if follows(next, start + rest) { follows(next, start) }
  }
}

proof fn picks_come_first(picks: [Wish], waiting: [Wish], rest: [Wish]) {
  claim every next: Scheme {
    if follows(next, picks.filter(pick => not waiting.has(pick)) + rest) {
      every at, kept in picks { waiting.has(kept) or yields_only_to(next, picks[..at], kept) }
    }
  }

  if picks.size > 0 {
    oldest = picks[picks.size - 1]
    picks_come_first(
      picks[..picks.size - 1],
      waiting,
      if waiting.has(oldest) { rest } else { [oldest] + rest },
    )
  }
}

// Puts a pick first, and then wishes that the other roles keep the colors that they have now.
// Those that she picked most recently are the last to give way.
fn Swaps.holding(self, pick: Wish, colors: [Color]) -> List<Wish> {
  claim result.first() == pick
  claim every role in 0..colors.size {
    role == pick.role or result.has(Wish { role, color: colors[role] })
  }

  claim every other in result[1..] {
    other.role != pick.role and colors.get(other.role) == other.color
  }

  var others = List.filled_by(colors.size, role => Wish { role, color: colors[role] })
  others.retain(other => other.role != pick.role)
  others.sort_by(other => @picks.find_where(earlier => earlier.role == other.role) else @picks.size)
  [pick] + others
}

// The wishes to arrange a palette by. That's all of them, until another color is fixed.
pub fn Swaps.in_force(self, start: Scheme, mood: Mood) -> List<Wish> {
  claim every wish in result { @wishes.has(wish) }
  claim every pick in @picks {
    not @may_borrow(pick) or result.has(pick) == @wishes.has(pick)
  }

  claim if every color in start.brief.fixed { @fixed.has(color) } { result == @wishes }

  if start.brief.fixed.all(color => @fixed.has(color)) { return @wishes }
  exempt = @picks.filter(pick => @may_borrow(pick))
  kept = newer_colors.affordable(start, mood, @fixed, @wishes, exempt)
  @wishes.filter(wish => exempt.has(wish) or kept.has(wish))
}

fn Swaps.may_borrow(self, wish: Wish) -> Bool {
  @picks.has(wish) and not (@displaced else []).has(wish)
}

pub fn Swaps.without_role(self, role: Size) -> Swaps {
  claim are_the_rest(@picks, result.picks, role) and are_the_rest(@wishes, result.wishes, role)
  claim are_the_rest(@displaced else [], result.displaced else [], role)
  claim result.fixed == @fixed

  Swaps {
    ..copy self,
    picks: closing_gap(@picks, role),
    wishes: closing_gap(@wishes, role),
    displaced: @displaced.map(picks => closing_gap(picks, role)),
  }
}

// Every other role's wishes stay, for that same role and with the same colors.
spec fn are_the_rest(before: [Wish], after: [Wish], removed: Size) -> Bool {
  every wish: Wish {
    after.has(wish) == any former in before {
      former.color == wish.color and former.role == former_position(wish.role, removed)
    }
  }
}

fn closing_gap(wishes: [Wish], gap: Size) -> List<Wish> {
  wishes
    .filter(wish => wish.role != gap)
    .map(wish => Wish { ..wish, role: if wish.role > gap { wish.role - 1 } else { wish.role } })
}
