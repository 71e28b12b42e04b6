// The colors that a designer has swapped in one palette. A swap is her pick of a color for one
// role, and it also holds the other roles in the colors that it found them in.
import json { Json }
import ./brief { former_position }
import ./color { Color }
import ./newer_colors
import ./saved_swaps { SavedSwaps }
import ./scheme { Scheme, Wish, grants, works }
import ./taste { Mood, are_alike, arrange, follows }

// Each palette has one set of swaps for a light page, and another for a dark one.
pub data Owner { palette: Text, mood: Mood }
pub Owner is Json

// What the newer swaps have done to a pick.
pub table Standing | is_displaced: Bool | is_ahead_of_holds: Bool {
  // None has pushed it out, though it may be giving way to a target or a lock.
  firm             | false              | true
  // One has pushed it out, and a change to the brief may bring it back.
  displaced        | true               | true
  // One has pushed it out, and it only comes back if its role has to move.
  deferred         | true               | false
  // An older save doesn't say. Its place is among the holds, wherever that save had it.
  unrecorded       | false              | false
}

pub data Pick { wish: Wish, standing: Standing = :firm }

pub data Swaps {
  // The most recent is first.
  picks: List<Pick> = [],
  // These keep the other roles where her last swap found them.
  holds: List<Wish> = [],
  // The colors that were fixed when she made that swap.
  fixed: List<Color> = [],
}

pub Swaps is StandIn {
  fn stand_in(self) -> SavedSwaps { SavedSwaps.of(self) }
  fn from_stand_in(take saved: SavedSwaps) -> Swaps? { saved.restored() }
}

// The wishes of the picks that pass a test, with the most recent first.
pub fn Swaps.picked(self, is_wanted: fn(Pick) -> Bool) -> List<Wish> {
  @picks.filter(is_wanted).map(pick => pick.wish)
}

// Everything that she's asked for, in the order in which it's granted.
pub fn Swaps.wishes(self) -> List<Wish> {
  claim every pick in @picks { pick.standing == :unrecorded or result.has(pick.wish) }

  @picked(pick => pick.standing.is_ahead_of_holds)
    + @holds
    + @picked(pick => pick.standing == :deferred)
}

// A color that can't be had, or that the role has already, makes no swap.
pub fn is_swap(pick: Wish, shown: Scheme) -> Bool {
  scheme.find_granting(shown.brief, shown.palette, [pick]) is not none
    and shown.colors[pick.role] != pick.color
}

// Gives a role the color that she picked. The others move from what's shown only if they must, or
// to go back to a pick that had given way.
pub fn Swaps.add(edit self, pick: Wish, shown: Scheme, mood: Mood) {
  claim @picks.first() == Pick { wish: pick } and @fixed == shown.brief.fixed
  claim every earlier in old @picks {
    earlier.wish.role == pick.role
      or (@picks.any(kept => kept.wish == earlier.wish) and @wishes().has(earlier.wish))
  }

  spec were_waiting = (old self).waiting(pick, shown.colors)
  claim @wishes().first() == pick
  claim every next: Scheme {
    if are_alike(next, shown) and follows(next, @wishes()) {
      follows(
        next,
        ranked(@picks.map(kept => kept.wish), were_waiting, (old self).holding(pick, shown.colors)),
      )
    }
  }

  // A swap only displaces picks that were showing.
  claim every kept in @picks {
    kept.standing == :firm
      or (kept.standing.is_displaced
        and (shown.colors.get(kept.wish.role) == kept.wish.color or were_waiting.has(kept.wish)))
  }

  // Whatever the brief becomes, only later picks can keep out one that wasn't displaced.
  claim every next: Scheme {
    if follows(next, @wishes()) {
      every at, kept in @picks {
        kept.standing != :firm or yields_only_to(next, @picks.map(one => one.wish)[..at], kept.wish)
      }
    }
  }

  earlier = @picks.filter(kept => kept.wish.role != pick.role)
  picks = [pick] + earlier.map(kept => kept.wish)
  holds = @holding(pick, shown.colors)
  deferred = to_defer(picks, @waiting(pick, shown.colors), holds, shown, mood)
  after = arrange(shown, mood, ranked(picks, deferred, holds) + deferred)

  @picks = [Pick { wish: pick }]
    + earlier.map(kept => kept.after_swap(shown.colors, after.colors, deferred))
  @holds = holds.filter(hold => not picks.has(hold))
  @fixed = shown.brief.fixed

  // `wishes` now begins with what `after` was arranged by, ahead of the deferred picks.
  prove @picks.map(kept => kept.wish) == picks
  prove every kept in old @picks { kept.wish.role == pick.role or picks.has(kept.wish) }
  prove not deferred.has(pick)
  proof are_ahead_unless_deferred(@picks, deferred)
  spec behind = @picked(kept => kept.standing == :deferred)
  prove @wishes() == ranked(picks, deferred, holds) + behind
  proof follows_the_start(ranked(picks, deferred, holds), behind)
  proof picks_come_first(picks, deferred, @holds)
}

// A pick that's out after a later swap is displaced, unless it was giving way to the brief anyway.
fn Pick.after_swap(self, before: [Color], after: [Color], deferred: [Wish]) -> Pick {
  if deferred.has(@wish) { return Pick { ..self, standing: :deferred } }
  was_giving_way = @standing == :firm and not is_shown(@wish, before)
  is_displaced = not is_shown(@wish, after) and not was_giving_way
  Pick { ..self, standing: if is_displaced { :displaced } else { :firm } }
}

fn is_shown(wish: Wish, colors: [Color]) -> Bool { colors.get(wish.role) == wish.color }

// A pick is waiting at a new swap if an earlier swap pushed it out, or may have, and it isn't back.
fn Swaps.waiting(self, pick: Wish, colors: [Color]) -> List<Wish> {
  claim every kept in @picks {
    kept.standing == :firm
      or kept.wish.role == pick.role
      or is_shown(kept.wish, colors)
      or result.has(kept.wish)
  }

  pushed_out = @picked(kept => kept.standing != :firm)
  pushed_out.filter(wish => wish.role != pick.role and not is_shown(wish, colors))
}

// Puts a pick first, and then wishes that the other roles keep the colors that they have now.
// Those that she picked most recently are the last to give way.
fn Swaps.holding(self, pick: Wish, colors: [Color]) -> List<Wish> {
  claim result.first() == pick
  claim every role in 0..colors.size {
    role == pick.role or result.has(Wish { role, color: colors[role] })
  }

  claim every other in result[1..] {
    other.role != pick.role and colors.get(other.role) == other.color
  }

  var others = List.filled_by(colors.size, role => Wish { role, color: colors[role] })
  others.retain(other => other.role != pick.role)
  others.sort_by(
    other => @picks.find_where(earlier => earlier.wish.role == other.role) else @picks.size
  )
  [pick] + others
}

// Her picks come before any color that she didn't pick, apart from those that are left out.
fn ranked(picks: [Wish], left_out: [Wish], holds: [Wish]) -> List<Wish> {
  claim every wish: Wish {
    result.has(wish) == if picks.has(wish) { not left_out.has(wish) } else { holds.has(wish) }
  }

  picks.filter(pick => not left_out.has(pick)) + holds.filter(hold => not picks.has(hold))
}

// A waiting pick goes ahead of the holds, where a change to the brief may bring it back, if that
// changes nothing now. This returns those that can't.
fn to_defer(
  picks: [Wish],
  waiting: [Wish],
  holds: [Wish],
  shown: Scheme,
  mood: Mood,
) -> List<Wish> {
  claim every kept in result { waiting.has(kept) }
  claim every next: Scheme {
    if are_alike(next, shown) and follows(next, ranked(picks, result, holds)) {
      follows(next, ranked(picks, waiting, holds))
    }
  }

  held = ranked(picks, waiting, holds)
  wanted = arrange(shown, mood, held)
  granted = held.filter(wish => is_shown(wish, wanted.colors))
  proof taste.grant_the_same(wanted, held)

  var deferred: List<Wish> = waiting
  for candidate in waiting {
    invariant every kept in deferred { waiting.has(kept) }
    invariant secures(ranked(picks, deferred, holds), granted, shown)

    others = deferred.filter(kept => kept != candidate)
    ahead = ranked(picks, others, holds)
    tried = arrange(shown, mood, ahead)
    prove every wish in granted { ahead.has(wish) }
    proof taste.grant_the_same(tried, ahead)
    if granted.all(wish => tried.colors[wish.role] == wish.color) { deferred = others }
  }

  deferred
}

// The wishes to arrange a palette by. That's all of them, until another color is fixed.
pub fn Swaps.in_force(self, start: Scheme, mood: Mood) -> List<Wish> {
  claim every wish in result { @wishes().has(wish) }
  claim every pick in @picks {
    pick.standing.is_displaced or result.has(pick.wish) == @wishes().has(pick.wish)
  }

  claim if every color in start.brief.fixed { @fixed.has(color) } { result == @wishes() }

  wishes = @wishes()
  if start.brief.fixed.all(color => @fixed.has(color)) { return wishes }
  exempt = @picked(pick => not pick.standing.is_displaced)
  kept = newer_colors.affordable(start, mood, @fixed, wishes, exempt)
  wishes.filter(wish => exempt.has(wish) or kept.has(wish))
}

pub fn Swaps.without_role(self, role: Size) -> Swaps {
  // Every other role's picks and holds stay, for that same role and with the same colors.
  claim every pick: Pick {
    result.picks.has(pick) == any former in @picks {
      former.standing == pick.standing and is_same_wish(former.wish, pick.wish, role)
    }
  }

  claim every hold: Wish {
    result.holds.has(hold) == any former in @holds { is_same_wish(former, hold, role) }
  }

  claim result.fixed == @fixed

  Swaps {
    picks: @picks
      .filter(pick => pick.wish.role != role)
      .map(pick => Pick { ..pick, wish: closing_gap(pick.wish, role) }),
    holds: @holds.filter(hold => hold.role != role).map(hold => closing_gap(hold, role)),
    fixed: copy @fixed,
  }
}

fn closing_gap(wish: Wish, gap: Size) -> Wish {
  Wish { ..wish, role: if wish.role > gap { wish.role - 1 } else { wish.role } }
}

// The rest is only for the proofs.

spec fn is_same_wish(before: Wish, after: Wish, removed: Size) -> Bool {
  before.color == after.color and before.role == former_position(after.role, removed)
}

// Whichever of a palette's schemes follows these wishes, it has the ones in `granted`.
spec fn secures(wishes: [Wish], granted: [Wish], shown: Scheme) -> Bool {
  every next: Scheme {
    if are_alike(next, shown) and follows(next, wishes) { grants(next.colors, granted) }
  }
}

// The pick is shown, unless no assignment has it along with those of `later` that are shown.
spec fn yields_only_to(shown: Scheme, later: [Wish], pick: Wish) -> Bool {
  grants(shown.colors, [pick]) or every colors: List<Color> {
    if works(shown.brief, shown.palette, colors) and grants(colors, [pick]) {
      any other in later {
        grants(shown.colors, [other]) and not grants(colors, [other])
      }
    }
  }
}

proof fn are_ahead_unless_deferred(picks: [Pick], deferred: [Wish]) {
  require every pick in picks { pick.standing.is_ahead_of_holds != deferred.has(pick.wish) }
  claim picks.filter(pick => pick.standing.is_ahead_of_holds).map(pick => pick.wish)
    == picks.map(pick => pick.wish).filter(wish => not deferred.has(wish))

  if picks.size > 0 { are_ahead_unless_deferred(picks[..picks.size - 1], deferred) }
}

proof fn follows_the_start(start: [Wish], rest: [Wish]) {
  claim every next: Scheme {
    if follows(next, start + rest) { follows(next, start) }
  }
}

proof fn picks_come_first(picks: [Wish], waiting: [Wish], rest: [Wish]) {
  claim every next: Scheme {
    if follows(next, picks.filter(pick => not waiting.has(pick)) + rest) {
      every at, kept in picks { waiting.has(kept) or yields_only_to(next, picks[..at], kept) }
    }
  }

  if picks.size > 0 {
    oldest = picks[picks.size - 1]
    picks_come_first(
      picks[..picks.size - 1],
      waiting,
      if waiting.has(oldest) { rest } else { [oldest] + rest },
    )
  }
}
