import random
import ./brief { Pair }
import ./color { rgb }
import ./generators { any_brief, any_palette }
import ./plain_model { all_that_work }
import ./templates { Template }

const black = rgb(0x000000)
const white = rgb(0xffffff)

fn fewest(page: Brief, palette: [Color]) -> Int? {
  found = try find_fewest(page, palette, scheme.wished_options(page, palette, []))
  borrowers(found).size
}

test "a role doesn't borrow if it's locked, or if its color is the brand's or the palette's" {
  gray = rgb(0x999999)
  var page = Template.minimal.brief(gray, [white, black])
  page.mark(Pair { front: 1, back: 0, target: 210 })
  expect fewest(page, [gray]) == 2 and fewest(page, [white]) == 1
  page.set_brand(black)
  expect fewest(page, [gray]) == 1
  page.set_lock(0, :fixed(white))
  expect fewest(page, [gray]) == 0
}

test "the fewest that borrow agrees with trying every assignment" {
  set_time_limit(120s)
  var rng = random.new(1), outcomes = Map<Int?, Int>()
  for _ in 0..400 {
    (page, palette) = (any_brief(edit rng), any_palette(edit rng))
    least = all_that_work(page, palette).map(((_, count)) => count).min()
    expect fewest(page, palette) == least
    outcomes.get_or_insert(least, 0) += 1
  }

  // Each answer has to be common for the comparison to mean much.
  expect [none, some(0), some(1), some(2)].all(least => (outcomes.get(least) else 0) >= 20)
}
