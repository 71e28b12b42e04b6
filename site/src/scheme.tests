import ./brief { Pair }
import ./color { rgb }
import ./templates { Template }

const navy = rgb(0x102040)
const cream = rgb(0xfff8e8)
const sand = rgb(0xe8d8b8)

test "the brand color can serve a role that isn't locked to it" {
  found = find(Template.minimal.brief(navy), [cream, sand])
  expect found?.colors == [cream, navy]
}

test "a locked role keeps the brand color, even where another would work" {
  var page = Template.minimal.brief(rgb(0x808080))
  expect find(page, [cream, navy]) is not none
  page.set_lock(1, :brand)
  expect find(page, [cream, navy]) is none
  page.mark(Pair { front: 1, back: 0, target: 40 })
  expect find(page, [cream, navy])?.colors == [navy, rgb(0x808080)]
}

test "a fixed color joins the palette, and is offered once" {
  expect find(Template.minimal.brief(sand), [cream]) is none
  page = Template.minimal.brief(sand, [navy, sand, cream])
  expect find(page, [cream])?.colors == [cream, navy]
  expect options(page, [cream], 0) == [cream, sand, navy]
}

test "a wish moves the other roles, or is refused" {
  page = Template.minimal.brief(navy)
  dark_page = Wish { role: 0, color: navy }
  expect find_granting(page, [cream], [dark_page])?.colors == [navy, cream]
  expect find_granting(page, [cream], [dark_page, Wish { role: 1, color: navy }]) is none
}

test "a brief with no pairs accepts anything" { expect find(Brief(navy), [])?.colors == [navy] }
