import ./color { rgb }
import ./templates { Template }

const navy = rgb(0x102040)
const plum = rgb(0x703070)
const sand = rgb(0xe8d8b8)
const cream = rgb(0xfff8e8)

fn arranged(mood: Mood, wishes: [Wish]) -> List<Color> {
  page = Template.minimal.brief(rgb(0x808080))
  start = scheme.find(page, [plum, sand, navy, cream]) else panic("the palette is readable")
  arrange(start, mood, wishes).colors
}

test "the mood picks the page, and text takes the strongest contrast" {
  expect arranged(:light, []) == [cream, navy]
  expect arranged(:dark, []) == [navy, cream]
}

test "a wish outranks the mood" {
  // Plum is the lightest page on which sand can be read.
  expect arranged(:light, [Wish { role: 1, color: sand }]) == [plum, sand]
}

test "of two wishes that clash, the first is granted" {
  expect arranged(:light, [Wish { role: 0, color: plum }, Wish { role: 1, color: navy }])
    == [plum, cream]
}

test "a wish that gives way doesn't take the later ones with it" {
  wishes = [
    Wish { role: 0, color: plum },
    Wish { role: 1, color: navy },
    Wish { role: 1, color: sand },
  ]
  expect arranged(:light, wishes) == [plum, sand]
}

test "a wish for a color or a role that has gone is passed over" {
  expect arranged(:light, [Wish { role: 1, color: rgb(0) }, Wish { role: 7, color: plum }])
    == [cream, navy]
}
