// Draws small pages, palettes, edits and picks, for the tests that try many of them.
import random
import ./brief { Brief, Kind, Lock, Pair, can_sit_on }
import ./color { Color, rgb }
import ./scheme { Scheme, Wish }

fn any_gray(edit rng: random.Rng) -> Color { rgb(u32(rng.below(16)) * 0x111111) }

// There are few grays, so the brand color, the fixed ones and a palette's often coincide.
pub fn any_palette(edit rng: random.Rng) -> List<Color> {
  List.filled_by(2, _ => rgb(u32(4 + rng.below(8)) * 0x111111))
}

pub fn any_brief(edit rng: random.Rng) -> Brief {
  var page = Brief(any_gray(edit rng))
  for _ in 0..3 { _ = page.add_fixed(any_gray(edit rng)) }
  for _ in 0..4 { _ = page.add_role(Kind.all[rng.below(4)]) }
  for front in 0..5 {
    if rng.below(12) == 0 {
      page.set_lock(front, [Lock.brand, :fixed(page.fixed[0])][rng.below(2)])
    }

    for back in 0..5 {
      if can_sit_on(page.roles, front, back) and rng.below(3) > 0 {
        page.mark(Pair { front, back, target: 11 + rng.below(30) })
      }
    }
  }

  page
}

// Changes a lock, a target, the brand color or the fixed colors.
pub fn edit_any(edit page: Brief, edit rng: random.Rng) {
  role = rng.below(page.roles.size)
  gray = rgb(u32(rng.below(6)) * 0x333333)
  match rng.below(8) {
    0 => page.set_lock(role, :brand)
    1 => if page.fixed.last() is some(color) { page.set_lock(role, Lock.fixed(copy color)) }
    2 | 3 => for locked in 0..page.roles.size { page.set_lock(locked, :unlocked) }
    4 if not page.pairs.is_empty() => {
      pair = copy page.pairs[rng.below(page.pairs.size)]
      page.mark(Pair { ..pair, target: 10 + rng.below(35) })
    }
    5 => page.set_brand(gray)
    6 if not page.fixed.is_empty() => page.remove_fixed(rng.below(page.fixed.size))
    else => _ = page.add_fixed(gray)
  }
}

// Another color for some role, or none if the one that's drawn would make no swap.
pub fn any_pick(start: Scheme, colors: [Color], edit rng: random.Rng) -> Wish? {
  role = rng.below(colors.size)
  options = scheme.options(start.brief, start.palette, role)
  pick = Wish { role, color: options[rng.below(options.size)] }
  if pick.color != colors[role] and is_possible(start, pick) { pick } else { none }
}

pub fn is_possible(start: Scheme, wish: Wish) -> Bool {
  scheme.find_granting(start.brief, start.palette, [wish]) is not none
}
