// All that a designer has decided. Everything else on the page is worked out from this.
import json { Json }
import ./brief { Brief, Kind, Pair }
import ./color { Color, rgb }
import ./library { OwnColors, own_name }
import ./scheme { Wish }
import ./taste { Mood }
import ./templates { Template }

pub data Project {
  brief: Brief,
  mood: Mood = :light,
  own_colors: OwnColors? = none,
  // The name of the palette in the preview.
  chosen: Text? = none,
  // The colors that she wants in that palette's roles, with the most recent first.
  wishes: List<Wish> = [],
}

pub Project is Json

pub fn Project.new() -> Project { Project { brief: Template.landing.brief(rgb(0xc2410c)) } }

// Replaces the roles and their pairs, and keeps the brand color.
pub fn Project.start_from(edit self, template: Template) {
  @brief = template.brief(@brief.brand)
  @wishes = []
}

// A new role starts out on the page, with the usual target for its kind.
pub fn Project.add_role(edit self, kind: Kind) {
  front = @brief.add_role(kind) else return
  if kind != :background {
    @brief.mark(Pair { front, back: 0, target: kind.usual_target })
  }
}

pub fn Project.remove_role(edit self, role: Size) {
  @brief.remove_role(role)
  @wishes.retain(wish => wish.role != role)
  for edit wish in @wishes {
    if wish.role > role { wish.role -= 1 }
  }
}

pub fn Project.choose(edit self, palette: Str) {
  if @chosen != palette { @wishes = [] }
  @chosen = palette
}

pub fn Project.set_own_colors(edit self, colors: OwnColors) {
  @own_colors = colors
  @choose(own_name)
}

pub fn Project.remove_own_colors(edit self) {
  @own_colors = none
  if @chosen == own_name {
    @chosen = none
    @wishes = []
  }
}

pub fn Project.prefer(edit self, mood: Mood) {
  if @mood != mood { @wishes = [] }
  @mood = mood
}

// Puts a wish first, and then wishes that the other roles keep the colors that they have now.
// Those that she picked most recently are the last to give way.
pub fn Project.swap(edit self, wish: Wish, colors: [Color]) {
  claim @wishes.first() == wish
  claim every role in 0..colors.size {
    role == wish.role or @wishes.has(Wish { role, color: colors[role] })
  }

  claim every other in @wishes[1..] {
    other.role != wish.role and colors.get(other.role) == other.color
  }

  var others = List.filled_by(colors.size, role => Wish { role, color: colors[role] })
  others.retain(other => other.role != wish.role)
  others.sort_by(
    other => @wishes.find_where(earlier => earlier.role == other.role) else @wishes.size
  )
  @wishes = [wish] + others
}
