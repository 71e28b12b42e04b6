import ./color { rgb }
import ./contrast { hundredths }
import ./library
import ./oklch { Oklch }
import ./templates { Template }

const white = rgb(0xffffff)

// A white page in the brand color, with text on it at 4.5.
fn white_page() -> Brief {
  var page = Template.minimal.brief(white)
  page.set_is_brand(0, true)
  page
}

expect judge(white_page(), [rgb(0x767676)]) is :readable(_)

expect [-2, 10, -15, 80].map(tenths => Nudge { position: 0, tenths }.summary())
  == ["0.2 points darker", "1 point lighter", "1.5 points darker", "8 points lighter"]

test "a near miss gets the smallest nudge, on the color that needs the least" {
  :near_miss(nudge, found) =
    judge(white_page(), [rgb(0x888888), rgb(0x777777)]) else panic("missed")
  expect nudge == Nudge { position: 1, tenths: -2 }
  expect found.palette == [rgb(0x888888), rgb(0x767676)]
  expect found.colors == [white, rgb(0x767676)]
}

test "eight points is a small change, and nine isn't" {
  expect judge(white_page(), [rgb(0x8e8e8e)]) is :near_miss(Nudge { tenths: -80, .. }, _)
  expect judge(white_page(), [rgb(0x8f8f8f)]) is :rejected
}

test "a color can be rescued by lightening it" {
  var page = white_page()
  page.set_brand(rgb(0x000000))
  expect judge(page, [rgb(0x707070)]) is :near_miss(Nudge { tenths: 16, .. }, _)
}

test "the brand color isn't nudged, even where the palette has it too" {
  expect judge(Template.minimal.brief(rgb(0x777777)), [white, rgb(0x777777)]) is :rejected
}

test "a pure blue that's half a point too light is rescued by half a point" {
  var page = Template.minimal.brief(rgb(0xe6e6e6))
  page.set_is_brand(0, true)
  page.mark(brief.Pair { front: 1, back: 0, target: 70 })
  :near_miss(nudge, found) = judge(page, [rgb(0x0000ff), white]) else panic("missed")
  expect nudge == Nudge { position: 0, tenths: -5 } and found.colors[1] == rgb(0x0000fb)
}

test "a rescue that lies between two whole points is found" {
  page = Template.article.brief(rgb(0x9e0c10))
  peach_fuzz = library.palettes.first_where(one => one.name == "Peach Fuzz") else panic("it's gone")

  // The aside has to be light enough for its text, and still be told apart from the page. Its color
  // is too dark at one point lighter, and too light at two.
  var mended = copy peach_fuzz.colors
  mended[1] = rgb(0xffe7d9)
  expect scheme.find(page, mended) is not none
  expect judge(page, peach_fuzz.colors) is :near_miss(Nudge { position: 1, .. }, _)
}

fn gray(value: u8) -> Color { Color { red: value, green: value, blue: value } }

fn points_apart(a: Color, b: Color) -> F64 {
  100.0 * (Oklch(a).lightness - Oklch(b).lightness).abs()
}

// This knows nothing of the search's steps, since the only nudges of a gray are the other grays.
test "a gray is rescued by the nearest gray that works, however few of them do" (goal: u8, by: i8) {
  // White is left out, since it's the brand color here, which is never nudged.
  start = gray(u8((Int(goal) + by % 30).clamp(0, 254)))

  // The text sits on a white page and a black card, and needs all that the goal has on each.
  var page = white_page()
  card = page.add_role(:card) else panic("there's room")
  page.mark(brief.Pair { front: card, back: 0, target: 210 })
  page.mark(brief.Pair { front: 1, back: 0, target: hundredths(gray(goal), white) / 10 })
  page.mark(brief.Pair { front: 1, back: card, target: hundredths(gray(goal), gray(0)) / 10 })

  working = List
    .filled_by(256, value => gray(u8(value)))
    .filter(color => scheme.find(page, [gray(0), color]) is not none)
  nearest = working.min_by(color => points_apart(color, start)) else panic("the goal works")
  match judge(page, [gray(0), start]) {
    :readable(_) => expect nearest == start
    :near_miss(_, found) => expect found.palette == [gray(0), nearest]
    :rejected => expect points_apart(nearest, start) > 8.0
  }
}
