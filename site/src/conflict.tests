import ./color { rgb }
import ./library
import ./templates { Template }

test "every pair of a conflict is needed" {
  page = Template.shop.brief(rgb(each(0xc2410c, 0xffcc00, 0x808080)))
  for palette in library.palettes {
    if scheme.find(page, palette.colors) is not none { continue }
    core = isolate(page, palette.colors)
    for pair in core.pairs {
      var without = copy core
      without.unmark(pair.front, pair.back)
      expect scheme.find(without, palette.colors) is not none
    }
  }
}

test "the most that a pair can have counts the brand color, and respects its lock" {
  var page = Template.minimal.brief(rgb(0x808080))
  (pair, grays) = (page.pairs[0], [rgb(0xcccccc), rgb(0x999999)])
  expect best_try(page, grays, pair).ratio == 245
  expect best_try(page, [rgb(0x000000), rgb(0xffffff)], pair).ratio == 2100
  page.set_lock(pair.front, :brand)
  expect best_try(page, [rgb(0xffffff), rgb(0x000000)], pair)
    == Attempt { front: rgb(0x808080), back: rgb(0x000000), ratio: 531 }
  page.set_lock(pair.back, :brand)
  expect best_try(page, grays, pair).ratio == 100
}

test "the most that a pair can have counts the fixed colors" {
  page = Template.minimal.brief(rgb(0x808080), [rgb(0xffffff)])
  expect best_try(page, [rgb(0x777777)], page.pairs[0]).ratio == 447
}
