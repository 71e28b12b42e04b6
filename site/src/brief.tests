import ./color { rgb }
import ./templates { Template }

fn marks(page: Brief) -> List<Text> {
  page.pairs.map(pair => "{page.pair_name(pair)} {pair.target}")
}

test "marking a pair again changes its target" {
  var page = Template.minimal.brief(rgb(0))
  page.mark(Pair { front: 1, back: 0, target: 70 })
  expect marks(page) == ["Body text on Page 70"]
  page.unmark(1, 0)
  expect page.pairs.is_empty()
}

test "removing a role leaves the other pairs as they were" {
  before = Template.shop.brief(rgb(0))
  role = each(1..12)
  var after = copy before
  after.remove_role(role)
  kept = before.pairs.filter(pair => pair.front != role and pair.back != role)
  expect marks(after) == kept.map(pair => "{before.pair_name(pair)} {pair.target}")
  expect after.find_role(before.roles[role].name) is none
}

test "roles get names of their own" {
  var page = Brief(rgb(0))
  expect page.add_role(:text) == 1
  expect page.add_role(:text) == 2
  expect not page.rename(2, "PAGE")
  expect page.rename(1, "TEXT")
  expect page.roles.map(role => "{role.name}") == ["Page", "TEXT", "Text 2"]
}

test "a full brief takes no more roles" {
  var page = Template.shop.brief(rgb(0))
  expect page.add_role(:icon) is none
}

test "up to four different colors can be fixed, and one may be the brand's" {
  var page = Brief(rgb(1))
  for code in 1..=4 { expect page.add_fixed(rgb(u32(code))) is none }
  expect page.add_fixed(rgb(5)) == :full
  expect page.replace_fixed(0, rgb(2)) == :repeated
  expect page.replace_fixed(0, rgb(1)) is none
  expect page.replace_fixed(2, rgb(9)) is none
  page.remove_fixed(1)
  expect page.add_fixed(rgb(4)) == :repeated
  expect page.fixed == [rgb(1), rgb(9), rgb(4)] and page.brand == rgb(1)
}

test "a brief reads back from JSON" (template: Template, brand: Color) {
  page = template.brief(brand)
  expect json.try_decode<Brief>(json.encode(page)) == page
}

test "JSON that breaks a brief's rules is refused" {
  (good, bad) = each(
    (`"front":1`, `"front":2`),
    (`"back":0`, `"back":1`),
    (`"target":45`, `"target":5`),
    (`"background"`, `"card"`),
    (`"pairs":[`, `"pairs":[{"front":1,"back":0,"target":30},`),
    (`"blue":4}]`, `"blue":5}]`),
    (`"blue":2`, `"blue":1`),
    (`"fixed":[`, `"fixed":[{"red":9,"green":9,"blue":9},`),
  )
  var page = Template.minimal.brief(rgb(0), [rgb(1), rgb(2), rgb(3), rgb(4)])
  page.set_lock(1, :fixed(rgb(4)))
  text = json.encode(page)
  expect json.try_decode<Brief>(text) == page
  expect json.try_decode<Brief>(text.replace(good, bad)) is none
}
