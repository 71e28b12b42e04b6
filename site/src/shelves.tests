import ./color { rgb }
import ./templates { Template }

test "each palette goes on one shelf, with the most useful first" {
  var page = Template.minimal.brief(rgb(0xffffff))
  page.set_lock(0, :brand)
  palettes = [
    Palette { name: "far", colors: [rgb(0xcccccc)] },
    Palette { name: "near", colors: [rgb(0x888888)] },
    Palette { name: "nearer", colors: [rgb(0x777777)] },
    Palette { name: "half used", colors: [rgb(0x000000), rgb(0xeeeeee)] },
    Palette { name: "all used", colors: [rgb(0x000000)] },
  ]
  entries = judge_all(page, palettes, :light)
  names =
    Shelf.all.map(shelf => on_shelf(entries, shelf, :light).map(entry => entry.name).join(", "))
  expect names == ["all used, half used", "nearer, near", "far"]
}
