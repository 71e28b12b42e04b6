import random
import ./color { rgb }
import ./library
import ./scheme { Scheme }
import ./templates { Template }

test "the latest swap comes first among the wishes, and then the one before it" {
  var swaps = Swaps {}
  colors = List.filled(4, rgb(0))
  swaps.add(Wish { role: 3, color: rgb(1) }, colors)
  swaps.add(Wish { role: 1, color: rgb(2) }, colors)
  expect swaps.wishes.map(wish => wish.role) == [1, 3, 0, 2]
}

// Gives some role another color that it can have, as the page would.
fn swap_any(edit swaps: Swaps, start: Scheme, edit rng: random.Rng) {
  colors = taste.arrange(start, :light, swaps.wishes).colors
  role = rng.below(colors.size)
  options = scheme.options(start.brief, start.palette, role)
  pick = Wish { role, color: options[rng.below(options.size)] }
  if pick.color != colors[role] and is_possible(start, pick) { swaps.add(pick, colors) }
}

fn is_possible(start: Scheme, wish: Wish) -> Bool {
  scheme.find_granting(start.brief, start.palette, [wish]) is not none
}

test "picks that the targets rule out come back when the targets go, whatever is swapped meanwhile" {
  strict = Template.shop.brief(rgb(0xc2410c))
  var loose = copy strict
  for pair in strict.pairs { loose.unmark(pair.front, pair.back) }

  var rng = random.new(1), waited = 0
  for palette in library.palettes {
    with_targets = scheme.find(strict, palette.colors) else continue
    without = scheme.find(loose, palette.colors) else panic("anything works")
    var swaps = Swaps {}
    for _ in 0..8 { swap_any(edit swaps, without, edit rng) }
    for _ in 0..8 { swap_any(edit swaps, with_targets, edit rng) }
    colors = taste.arrange(without, :light, swaps.wishes).colors
    for pick in swaps.picks.filter(one => not is_possible(with_targets, one)) {
      expect colors[pick.role] == pick.color
      waited += 1
    }
  }

  expect waited >= 50
}
