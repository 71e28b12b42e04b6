// All that a designer has decided. Everything else on the page is worked out from this.
import json { Json }
import ./brief { Brief, Kind, Pair }
import ./color { Color, rgb }
import ./library { OwnColors, own_name }
import ./saved_swaps { SavedSwaps }
import ./scheme { Scheme, Wish }
import ./swaps { Owner, Swaps }
import ./taste { Mood }
import ./templates { Template }

pub type Project {
  pub brief: Brief,
  pub mood: Mood = :light,
  pub own_colors: OwnColors? = none,
  // The name of the palette in the preview.
  pub chosen: Text? = none,
  pub readonly swaps: Map<Owner, Swaps> = Map(),
}
  // Looking around loses nothing. Each of these methods claims which swaps it changes.
  claim every method except [swap, reset, start_from, remove_role, remove_own_colors] {
    @swaps == old @swaps
  }

pub Project is Json {
  is_saved = true
  version = 2

  // This version didn't tell her picks from the other wishes, so they all count as picks.
  fn upgrade(take old: ProjectV1) -> Project {
    var swaps = Map<Owner, Swaps>()
    if old.chosen is some(palette) and not old.wishes.is_empty() {
      swaps[Owner { palette, mood: old.mood }] =
        SavedSwaps { picks: old.wishes, wishes: old.wishes }.restored()
    }

    Project {
      brief: old.brief,
      mood: old.mood,
      own_colors: old.own_colors,
      chosen: old.chosen,
      swaps,
    }
  }
}

// A project as it was saved when only the chosen palette had swaps.
data ProjectV1 {
  brief: Brief,
  mood: Mood = :light,
  own_colors: OwnColors? = none,
  chosen: Text? = none,
  wishes: List<Wish> = [],
}

pub ProjectV1 is Json

pub fn Project.new() -> Project { Project { brief: Template.landing.brief(rgb(0xc2410c)) } }

// Replaces the roles and their pairs, and keeps the brand color and the fixed colors.
pub fn Project.start_from(edit self, template: Template) {
  claim @swaps.is_empty()

  @brief = template.brief(@brief.brand, @brief.fixed)
  @swaps.clear()
}

// A new role starts out on the page, with the usual target for its kind.
pub fn Project.add_role(edit self, kind: Kind) {
  front = @brief.add_role(kind) else return
  if kind != :background {
    @brief.mark(Pair { front, back: 0, target: kind.usual_target })
  }
}

pub fn Project.remove_role(edit self, role: Size) {
  claim every owner, before in old @swaps {
    @swaps.get(owner) == before.without_role(role)
      or (not @swaps.has(owner) and every pick in before.picks { pick.wish.role == role })
  }

  claim every owner, after in @swaps { (old @swaps).has(owner) and not after.picks.is_empty() }

  @brief.remove_role(role)
  for _, edit kept in @swaps { kept = kept.without_role(role) }
  @swaps.retain((_, kept) => not kept.picks.is_empty())
}

pub fn Project.choose(edit self, palette: Str) { @chosen = palette }

pub fn Project.set_own_colors(edit self, colors: OwnColors) {
  @own_colors = colors
  @choose(own_name)
}

pub fn Project.remove_own_colors(edit self) {
  claim every owner: Owner {
    if owner.palette == own_name {
      not @swaps.has(owner)
    } else {
      @swaps.get(owner) == (old @swaps).get(owner)
    }
  }

  @own_colors = none
  @swaps.retain((owner, _) => owner.palette != own_name)
  if @chosen == own_name { @chosen = none }
}

pub fn Project.prefer(edit self, mood: Mood) { @mood = mood }

// A palette as it's shown with one of its sets of swaps. `start` may be any scheme of that palette.
pub fn Project.arranged(self, owner: Owner, start: Scheme) -> Scheme {
  wishes = @swaps.get(owner)?.in_force(start, owner.mood) else []
  taste.arrange(start, owner.mood, wishes)
}

// `shown` is the palette as `arranged` gives it.
pub fn Project.swap(edit self, owner: Owner, pick: Wish, shown: Scheme) {
  claim every other: Owner {
    other == owner or @swaps.get(other) == (old @swaps).get(other)
  }

  // Another tab may have just removed her palette, and the next that she pastes starts afresh.
  if owner.palette == own_name and @own_colors is none { return }
  @choose(owner.palette)
  @swaps.get_or_insert(owner, Swaps {}).add(pick, shown, owner.mood)
}

pub fn Project.reset(edit self, owner: Owner) {
  claim not @swaps.has(owner)
  claim every other: Owner {
    other == owner or @swaps.get(other) == (old @swaps).get(other)
  }

  @swaps.swap_remove(owner)
}
