import ./color { rgb }
import ./library
import ./templates { Template }

test "every pair of a conflict is needed" {
  page = Template.shop.brief(rgb(each(0xc2410c, 0xffcc00, 0x808080)))
  for palette in library.palettes {
    if scheme.find(page, palette.colors) is not none { continue }
    core = isolate(page, palette.colors)
    for pair in core.pairs {
      var without = copy core
      without.unmark(pair.front, pair.back)
      expect scheme.find(without, palette.colors) is not none
    }
  }
}
