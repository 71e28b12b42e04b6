// The slow, plain model that the searches are compared with. It tries every assignment.
import ./brief { Brief }
import ./color { Color }
import ./contrast { meets }

// Lists each assignment that meets the targets and the locks, with the number of roles that borrow
// in it. An unlocked role borrows if its color is neither the brand's nor the palette's.
pub fn all_that_work(page: Brief, palette: [Color]) -> List<(List<Color>, Int)> {
  var found: List<(List<Color>, Int)> = [([], 0)]
  for at, role in page.roles {
    choices: List<Color> = match role.lock {
      :unlocked => palette + [page.brand] + page.fixed
      :brand => [page.brand]
      :fixed(color) => [color]
    }

    var longer = List<(List<Color>, Int)>()
    for (before, count) in found {
      for color in choices {
        colors = before + [color]
        is_borrowed = role.lock == :unlocked and color != page.brand and not palette.has(color)
        is_met = page.pairs.all(pair => {
          max(pair.front, pair.back) != at
            or meets(colors[pair.front], colors[pair.back], pair.target)
        })

        if is_met { longer.push((colors, count + Int(is_borrowed))) }
      }
    }

    found = longer
  }

  found
}
