import ./color { rgb }
import ./library
import ./templates { Template }

test "each palette goes on one shelf, with the most useful first" {
  var page = Template.minimal.brief(rgb(0xffffff))
  page.set_lock(0, :brand)
  palettes = [
    Palette { name: "far", colors: [rgb(0xcccccc)] },
    Palette { name: "near", colors: [rgb(0x888888)] },
    Palette { name: "nearer", colors: [rgb(0x777777)] },
    Palette { name: "half used", colors: [rgb(0x000000), rgb(0xeeeeee)] },
    Palette { name: "all used", colors: [rgb(0x000000)] },
  ]
  entries = judge_all(page, palettes, :light)
  names =
    Shelf.all.map(shelf => on_shelf(entries, shelf, :light).map(entry => entry.name).join(", "))
  expect names == ["all used, half used", "nearer, near", "far"]
}

test "with white and black, those that were readable come first, and then those that borrow least" {
  (brand, white, black) = (rgb(0xc2410c), rgb(0xffffff), rgb(0x000000))
  [before, after] = [
    Template.landing.brief(brand),
    Template.landing.brief(brand, [white, black]),
  ].map(page => on_shelf(judge_all(page, library.palettes, :light), :readable, :light))
    else panic("there are two")

  expect after[..34].map(entry => (entry.name, entry.scheme()?.colors))
    == before.map(entry => (entry.name, entry.scheme()?.colors))
  expect after.map(entry => entry.borrow_count())
    == [(0, 34), (1, 14), (2, 4), (3, 7), (4, 1)].flat_map(
      ((count, times)) => List.filled(times, count)
    )
  expect after[59].name == "Fog Bank"

  autumn = after.first_where(entry => entry.name == "Autumn Walk")?.scheme() else panic("it's gone")
  roles = borrowing.borrowers(autumn)
  expect roles.map(role => "{autumn.brief.roles[role].name}")
    is ["Page" | "Card", "Body text", "Button label"]
  expect roles.map(role => autumn.colors[role]) == [white, black, white]
}
