// A set of swaps as the browser keeps it. Only this file knows how each version was written.
import json { Json }
import ./color { Color }
import ./scheme { Wish }
import ./swaps { Pick, Standing, Swaps }

pub data SavedSwaps {
  picks: List<Wish> = [],
  // The picks and the holds together, in the order in which they're granted.
  wishes: List<Wish> = [],
  fixed: List<Color> = [],
  // This is none for a set that's had no swap since the first version, which didn't record it.
  displaced: List<Wish>? = none,
}

pub SavedSwaps is Json {
  is_saved = true
  version = 2

  // A pick that came after its own role's color was waiting, and still is.
  fn upgrade(take old: SwapsV1) -> SavedSwaps {
    leading =
      old.picks.filter(pick => old.wishes.first_where(wish => wish.role == pick.role) == pick)

    wishes = leading + old.wishes.filter(wish => not leading.has(wish))
    SavedSwaps { picks: old.picks, wishes, fixed: old.fixed }
  }
}

// A set as it was saved when the picks and the other wishes were mixed, a role at a time.
data SwapsV1 { picks: List<Wish> = [], wishes: List<Wish> = [], fixed: List<Color> = [] }
pub SwapsV1 is Json

pub fn SavedSwaps.of(set: Swaps) -> SavedSwaps {
  is_recorded = set.picks.all(pick => pick.standing != :unrecorded)
  SavedSwaps {
    picks: set.picks.map(pick => pick.wish),
    wishes: set.wishes(),
    fixed: set.fixed,
    displaced: if is_recorded { set.picked(pick => pick.standing.is_displaced) } else { none },
  }
}

pub fn SavedSwaps.restored(self) -> Swaps {
  Swaps {
    picks: @picks.map(wish => Pick { wish, standing: @standing_of(wish) }),
    holds: @wishes.filter(wish => @displaced is none or not @picks.has(wish)),
    fixed: @fixed,
  }
}

fn SavedSwaps.standing_of(self, pick: Wish) -> Standing {
  displaced = @displaced else return :unrecorded
  if not displaced.has(pick) { return :firm }
  first_hold = @wishes.find_where(wish => not @picks.has(wish)) else @wishes.size
  if @wishes[..first_hold].has(pick) { :displaced } else { :deferred }
}
