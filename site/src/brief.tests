import ./color { rgb }
import ./templates { Template }

fn marks(page: Brief) -> List<Text> {
  page.pairs.map(pair => "{page.pair_name(pair)} {pair.target}")
}

test "marking a pair again changes its target" {
  var page = Template.minimal.brief(rgb(0))
  page.mark(Pair { front: 1, back: 0, target: 70 })
  expect marks(page) == ["Body text on Page 70"]
  page.unmark(1, 0)
  expect page.pairs.is_empty()
}

test "removing a role leaves the other pairs as they were" {
  before = Template.shop.brief(rgb(0))
  role = each(1..12)
  var after = copy before
  after.remove_role(role)
  kept = before.pairs.filter(pair => pair.front != role and pair.back != role)
  expect marks(after) == kept.map(pair => "{before.pair_name(pair)} {pair.target}")
  expect after.find_role(before.roles[role].name) is none
}

test "roles get names of their own" {
  var page = Brief(rgb(0))
  expect page.add_role(:text) == 1
  expect page.add_role(:text) == 2
  expect not page.rename(2, "PAGE")
  expect page.rename(1, "TEXT")
  expect page.roles.map(role => "{role.name}") == ["Page", "TEXT", "Text 2"]
}

test "a full brief takes no more roles" {
  var page = Template.shop.brief(rgb(0))
  expect page.add_role(:icon) is none
}

test "a brief reads back from JSON" (template: Template, brand: Color) {
  page = template.brief(brand)
  expect json.try_decode<Brief>(json.encode(page)) == page
}

test "JSON that breaks a brief's rules is refused" {
  (good, bad) = each(
    (`"front":1`, `"front":2`),
    (`"back":0`, `"back":1`),
    (`"target":45`, `"target":5`),
    (`"background"`, `"card"`),
    (`"pairs":[`, `"pairs":[{"front":1,"back":0,"target":30},`),
  )
  text = json.encode(Template.minimal.brief(rgb(0)))
  expect json.try_decode<Brief>(text.replace(good, bad)) is none
}
