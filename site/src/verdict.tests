import random
import ./color { rgb }
import ./contrast { hundredths }
import ./library
import ./oklch { Oklch }
import ./templates { Template }

const white = rgb(0xffffff)

// A white page in the brand color, with text on it at 4.5.
fn white_page() -> Brief {
  var page = Template.minimal.brief(white)
  page.set_lock(0, :brand)
  page
}

expect judge(white_page(), [rgb(0x767676)]) is :readable(_)

expect [-2, 10, -15, 80].map(tenths => Nudge { position: 0, tenths }.summary())
  == ["0.2 points darker", "1 point lighter", "1.5 points darker", "8 points lighter"]

test "a near miss gets the smallest nudge, on the color that needs the least" {
  :near_miss(nudge, found) =
    judge(white_page(), [rgb(0x888888), rgb(0x777777)]) else panic("missed")
  expect nudge == Nudge { position: 1, tenths: -2 }
  expect found.palette == [rgb(0x888888), rgb(0x767676)]
  expect found.colors == [white, rgb(0x767676)]
}

test "eight points is a small change, and nine isn't" {
  expect judge(white_page(), [rgb(0x8e8e8e)]) is :near_miss(Nudge { tenths: -80, .. }, _)
  expect judge(white_page(), [rgb(0x8f8f8f)]) is :rejected
}

test "a color can be rescued by lightening it" {
  var page = white_page()
  page.set_brand(rgb(0x000000))
  expect judge(page, [rgb(0x707070)]) is :near_miss(Nudge { tenths: 16, .. }, _)
}

test "the brand color isn't nudged, even where the palette has it too" {
  expect judge(Template.minimal.brief(rgb(0x777777)), [white, rgb(0x777777)]) is :rejected
}

test "a palette's color isn't nudged if it's also a fixed color" {
  (brand, palette) = (rgb(0x808080), [white, rgb(0x777777)])
  expect judge(Template.minimal.brief(brand), palette) is :near_miss(_, _)
  expect judge(Template.minimal.brief(brand, [rgb(0x777777)]), palette) is :rejected
}

test "a nudge can rescue a palette by reaching a fixed color, which stays as it is" {
  page = Template.minimal.brief(rgb(0x808080), [white])
  :near_miss(_, found) = judge(page, [rgb(0x777777)]) else panic("missed")
  expect found.colors == [rgb(0x767676), white]
  expect judge(Template.minimal.brief(rgb(0x808080), [rgb(0x777777)]), [white]) is :rejected
}

test "a pure blue that's half a point too light is rescued by half a point" {
  var page = Template.minimal.brief(rgb(0xe6e6e6))
  page.set_lock(0, :brand)
  page.mark(brief.Pair { front: 1, back: 0, target: 70 })
  :near_miss(nudge, found) = judge(page, [rgb(0x0000ff), white]) else panic("missed")
  expect nudge == Nudge { position: 0, tenths: -5 } and found.colors[1] == rgb(0x0000fb)
}

test "a rescue that lies between two whole points is found" {
  page = Template.article.brief(rgb(0x9e0c10))
  peach_fuzz = library.palettes.first_where(one => one.name == "Peach Fuzz") else panic("it's gone")

  // The aside has to be light enough for its text, and still be told apart from the page. Its color
  // is too dark at one point lighter, and too light at two.
  var mended = copy peach_fuzz.colors
  mended[1] = rgb(0xffe7d9)
  expect scheme.find(page, mended) is not none
  expect judge(page, peach_fuzz.colors) is :near_miss(Nudge { position: 1, .. }, _)
}

fn gray(value: u8) -> Color { Color { red: value, green: value, blue: value } }

fn points_apart(a: Color, b: Color) -> F64 {
  100.0 * (Oklch(a).lightness - Oklch(b).lightness).abs()
}

// This knows nothing of the search's steps, since the only nudges of a gray are the other grays.
test "a gray is rescued by the nearest gray that works, however few of them do" (goal: u8, by: i8) {
  // White is left out, since it's the brand color here, which is never nudged.
  start = gray(u8((Int(goal) + by % 30).clamp(0, 254)))

  // The text sits on a white page and a black card, and needs all that the goal has on each.
  var page = white_page()
  card = page.add_role(:card) else panic("there's room")
  page.mark(brief.Pair { front: card, back: 0, target: 210 })
  page.mark(brief.Pair { front: 1, back: 0, target: hundredths(gray(goal), white) / 10 })
  page.mark(brief.Pair { front: 1, back: card, target: hundredths(gray(goal), gray(0)) / 10 })

  working = List
    .filled_by(256, value => gray(u8(value)))
    .filter(color => scheme.find(page, [gray(0), color]) is not none)
  nearest = working.min_by(color => points_apart(color, start)) else panic("the goal works")
  match judge(page, [gray(0), start]) {
    :readable(_) => expect nearest == start
    :near_miss(_, found) => expect found.palette == [gray(0), nearest]
    :rejected => expect points_apart(nearest, start) > 8.0
  }
}

// This is written out from Oklab's definition, and shares nothing with the page.
fn points_of_chroma(color: Color) -> F64 {
  [red, green, blue] = [color.red, color.green, color.blue].map(channel => {
    value = F64(channel) / 255.0
    if value <= 0.04045 { value / 12.92 } else { ((value + 0.055) / 1.055).pow(2.4) }
  }) else panic("there are three channels")

  long = (0.4122214708 * red + 0.5363325363 * green + 0.0514459929 * blue).cbrt()
  medium = (0.2119034982 * red + 0.6806995451 * green + 0.1073969566 * blue).cbrt()
  short = (0.0883024619 * red + 0.2817188376 * green + 0.6299787005 * blue).cbrt()
  a = 1.9779984951 * long - 2.4285922050 * medium + 0.4505937099 * short
  b = 0.0259040371 * long + 0.7827717662 * medium - 0.8086757660 * short
  100.0 * a.hypot(b)
}

// The slow, plain model. It searches with every nudge that loses no more than `most_lost` points of
// chroma, and returns the size of the smallest that works.
fn smallest_nudge(page: Brief, palette: [Color], most_lost: F64) -> Int? {
  for size in 0..=80 {
    for position, before in palette {
      for tenths in [-size, size] {
        var changed: List<Color> = palette
        changed[position] = oklch.shift(before, tenths)
        lost = points_of_chroma(before) - points_of_chroma(changed[position])
        if lost <= most_lost and scheme.find(page, changed) is not none { return size }
      }
    }
  }

  none
}

test "a near miss has the smallest nudge that loses no more than 6 points of chroma" {
  set_time_limit(120s)
  var rng = random.new(1), page = white_page(), enlarged = 0, rejected = 0
  page.set_brand(rgb(0x000000))
  grays = List.filled_by(256, value => gray(u8(value)))
  for _ in 0..300 {
    // The target is just beyond a vivid color, and there's a gray that's a little darker.
    var channels = [255, u8(rng.below(256)), u8(rng.below(80))]
    rng.shuffle(edit channels)
    vivid = Color { red: channels[0], green: channels[1], blue: channels[2] }
    ratio = hundredths(vivid, page.brand)
    rival =
      grays.last_where(one => hundredths(one, page.brand) + 100 < ratio) else panic("it's dark")
    palette = [vivid, rival]
    target = min(ratio / 10 + 1 + rng.below(25), 210)
    page.mark(brief.Pair { front: 1, back: 0, target })
    allowed = smallest_nudge(page, palette, 6.0)
    if judge(page, palette) is :near_miss(nudge, found) {
      at = nudge.position
      expect points_of_chroma(palette[at]) - points_of_chroma(found.palette[at]) <= 6.0
      expect allowed == nudge.tenths.abs()
    } else {
      expect allowed is none
    }

    if allowed != smallest_nudge(page, palette, 100.0) {
      if allowed is none { rejected += 1 } else { enlarged += 1 }
    }
  }

  // The limit has to decide plenty of them for the comparison to mean much.
  expect rejected >= 20 and enlarged >= 20
}
