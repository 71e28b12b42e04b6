import random
import ./color { rgb }
import ./generators { any_brief, any_palette }
import ./library
import ./plain_model { all_that_work }
import ./templates { Template }

const navy = rgb(0x102040)
const plum = rgb(0x703070)
const sand = rgb(0xe8d8b8)
const cream = rgb(0xfff8e8)

fn arranged(mood: Mood, wishes: [Wish]) -> List<Color> {
  page = Template.minimal.brief(rgb(0x808080))
  start = scheme.find(page, [plum, sand, navy, cream]) else panic("the palette is readable")
  arrange(start, mood, wishes).colors
}

test "the mood picks the page, and text takes the strongest contrast" {
  expect arranged(:light, []) == [cream, navy]
  expect arranged(:dark, []) == [navy, cream]
}

test "a wish outranks the mood" {
  // Plum is the lightest page on which sand can be read.
  expect arranged(:light, [Wish { role: 1, color: sand }]) == [plum, sand]
}

test "of two wishes that clash, the first is granted" {
  expect arranged(:light, [Wish { role: 0, color: plum }, Wish { role: 1, color: navy }])
    == [plum, cream]
}

test "a wish that gives way doesn't take the later ones with it" {
  wishes = [
    Wish { role: 0, color: plum },
    Wish { role: 1, color: navy },
    Wish { role: 1, color: sand },
  ]
  expect arranged(:light, wishes) == [plum, sand]
}

test "a wish for a color or a role that has gone is passed over" {
  expect arranged(:light, [Wish { role: 1, color: rgb(0) }, Wish { role: 7, color: plum }])
    == [cream, navy]
}

// The slow, plain model narrows down a list of every assignment: by each wish in turn, then by the
// preference for light or dark, and then by how many roles borrow.
test "wishes come first, then the mood, and then the fewest roles that borrow" {
  set_time_limit(120s)
  var rng = random.new(2), borrowed_for_mood = 0
  for _ in 0..300 {
    (page, palette) = (any_brief(edit rng), any_palette(edit rng))
    start = scheme.find(page, palette) else continue
    mood = Mood.all[rng.below(2)]
    choices = palette + page.fixed
    wishes = List.filled_by(rng.below(3), _ => {
      Wish { role: rng.below(5), color: choices[rng.below(choices.size)] }
    })

    var left = all_that_work(page, palette)
    for wish in wishes {
      granting = left.filter(((colors, _)) => colors[wish.role] == wish.color)
      if not granting.is_empty() { left = granting }
    }

    least_in_any_mood = left.map(((_, count)) => count).min()
    suited = left.filter(((colors, _)) => mood_of(colors[0]) == mood)
    if not suited.is_empty() { left = suited }
    least = left.map(((_, count)) => count).min() else panic("something works")
    expect left.has((arrange(start, mood, wishes).colors, least))
    if least != least_in_any_mood { borrowed_for_mood += 1 }
  }

  expect borrowed_for_mood >= 20
}

test "fixed colors don't change the look of a palette that needs no borrowing" {
  set_time_limit(120s)
  (template, mood, brand) = (each(Template.all), each(Mood.all), rgb(0xc2410c))
  var compared = 0
  for palette in library.palettes {
    plain = scheme.find(template.brief(brand), palette.colors) else continue
    fixed = [rgb(0xffffff), rgb(0x000000), palette.colors[3], brand]
    start = scheme.find(template.brief(brand, fixed), palette.colors) else panic("it still works")
    (before, after) = (arrange(plain, mood, []).colors, arrange(start, mood, []).colors)
    if mood_of(before[0]) == mood or mood_of(after[0]) != mood {
      expect after == before
      compared += 1
    }
  }

  expect compared >= 5
}
