// The colors that a designer has swapped in one palette.
import json { Json }
import ./color { Color }
import ./scheme { Wish }
import ./taste { Mood }

// Each palette has one set of swaps for a light page, and another for a dark one.
pub data Owner { palette: Text, mood: Mood }
pub Owner is Json

pub data Swaps {
  // The colors that she picked, with the most recent first.
  picks: List<Wish> = [],
  // What to arrange the palette by. This also holds the other roles where her last swap found them.
  wishes: List<Wish> = [],
}

pub Swaps is Json

// Puts a pick first, and then wishes that the other roles keep the colors that they have now.
// Those that she picked most recently are the last to give way.
pub fn Swaps.add(edit self, pick: Wish, colors: [Color]) {
  claim every earlier in old @picks {
    earlier.role == pick.role or (@picks.has(earlier) and @wishes.has(earlier))
  }

  claim @wishes.first() == pick
  claim every role in 0..colors.size {
    role == pick.role or @wishes.has(Wish { role, color: colors[role] })
  }

  claim every other in @wishes[1..] {
    other.role != pick.role and colors.get(other.role) == other.color
  }

  @picks = [pick] + @picks.filter(earlier => earlier.role != pick.role)
  var others = List.filled_by(colors.size, role => Wish { role, color: colors[role] })
  others.retain(other => other.role != pick.role)
  others.sort_by(other => @picks.find_where(earlier => earlier.role == other.role) else @picks.size)
  @wishes = [pick] + others
}

pub fn Swaps.without_role(self, role: Size) -> Swaps {
  Swaps { picks: closing_gap(@picks, role), wishes: closing_gap(@wishes, role) }
}

fn closing_gap(wishes: [Wish], gap: Size) -> List<Wish> {
  wishes
    .filter(wish => wish.role != gap)
    .map(wish => Wish { ..wish, role: if wish.role > gap { wish.role - 1 } else { wish.role } })
}
