import random
import ./brief { Kind, Lock, Pair, can_sit_on }
import ./color { rgb }
import ./contrast { meets }
import ./templates { Template }

const black = rgb(0x000000)
const white = rgb(0xffffff)

fn fewest(page: Brief, palette: [Color]) -> Int? {
  found = try find_fewest(page, palette, scheme.wished_options(page, palette, []))
  borrowers(found).size
}

test "a role doesn't borrow if it's locked, or if its color is the brand's or the palette's" {
  gray = rgb(0x999999)
  var page = Template.minimal.brief(gray, [white, black])
  page.mark(Pair { front: 1, back: 0, target: 210 })
  expect fewest(page, [gray]) == 2 and fewest(page, [white]) == 1
  page.set_brand(black)
  expect fewest(page, [gray]) == 1
  page.set_lock(0, :fixed(white))
  expect fewest(page, [gray]) == 0
}

fn any_gray(edit rng: random.Rng) -> Color { rgb(u32(rng.below(16)) * 0x111111) }

// There are few grays, so the brand color, the fixed ones and a palette's often coincide.
pub fn any_palette(edit rng: random.Rng) -> List<Color> {
  List.filled_by(2, _ => rgb(u32(4 + rng.below(8)) * 0x111111))
}

pub fn any_brief(edit rng: random.Rng) -> Brief {
  var page = Brief(any_gray(edit rng))
  for _ in 0..3 { _ = page.add_fixed(any_gray(edit rng)) }
  for _ in 0..4 { _ = page.add_role(Kind.all[rng.below(4)]) }
  for front in 0..5 {
    if rng.below(12) == 0 {
      page.set_lock(front, [Lock.brand, :fixed(page.fixed[0])][rng.below(2)])
    }

    for back in 0..5 {
      if can_sit_on(page.roles, front, back) and rng.below(3) > 0 {
        page.mark(Pair { front, back, target: 11 + rng.below(30) })
      }
    }
  }

  page
}

// The slow, plain model, written from the ticket. It lists each assignment that works, with the
// number of roles that borrow in it.
pub fn all_that_work(page: Brief, palette: [Color]) -> List<(List<Color>, Int)> {
  var found: List<(List<Color>, Int)> = [([], 0)]
  for at, role in page.roles {
    choices: List<Color> = match role.lock {
      :unlocked => palette + [page.brand] + page.fixed
      :brand => [page.brand]
      :fixed(color) => [color]
    }

    var longer = List<(List<Color>, Int)>()
    for (before, count) in found {
      for color in choices {
        colors = before + [color]
        is_borrowed = role.lock == :unlocked and color != page.brand and not palette.has(color)
        is_met = page.pairs.all(pair => {
          max(pair.front, pair.back) != at
            or meets(colors[pair.front], colors[pair.back], pair.target)
        })

        if is_met { longer.push((colors, count + Int(is_borrowed))) }
      }
    }

    found = longer
  }

  found
}

test "the fewest that borrow agrees with trying every assignment" {
  set_time_limit(120s)
  var rng = random.new(1), outcomes = Map<Int?, Int>()
  for _ in 0..400 {
    (page, palette) = (any_brief(edit rng), any_palette(edit rng))
    least = all_that_work(page, palette).map(((_, count)) => count).min()
    expect fewest(page, palette) == least
    outcomes.get_or_insert(least, 0) += 1
  }

  // Each answer has to be common for the comparison to mean much.
  expect [none, some(0), some(1), some(2)].all(least => (outcomes.get(least) else 0) >= 20)
}
