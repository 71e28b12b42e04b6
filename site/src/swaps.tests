import random
import ./borrowing
import ./brief { Brief, Pair }
import ./color { rgb }
import ./generators { any_brief, any_palette, any_pick, edit_any, is_possible }
import ./library
import ./plain_model { all_that_work }
import ./role_names { role_named, wish }
import ./templates { Template }

const white_and_black: List<Color> = [rgb(0xffffff), rgb(0x000000)]

// Each role's color on a light page, with these swaps.
fn shown(swaps: Swaps, start: Scheme) -> List<Color> {
  arrange(start, :light, swaps.in_force(start, :light)).colors
}

fn swap(edit swaps: Swaps, pick: Wish, start: Scheme) {
  swaps.add(pick, arrange(start, :light, swaps.in_force(start, :light)), :light)
}

fn swap_any(edit swaps: Swaps, start: Scheme, edit rng: random.Rng) {
  if any_pick(start, shown(swaps, start), edit rng) is some(pick) { swap(edit swaps, pick, start) }
}

test "the latest swap comes first among the wishes, and then the one before it" {
  var page = brief.Brief(rgb(0)), swaps = Swaps {}
  for _ in 0..3 { _ = page.add_role(:text) }
  start = scheme.find(page, [rgb(1), rgb(2)]) else panic("anything works")
  swap(edit swaps, wish(page, "Text 3", rgb(1)), start)
  swap(edit swaps, wish(page, "Text", rgb(2)), start)
  expect swaps.wishes().map(one => "{page.roles[one.role].name}")
    == ["Text", "Text 3", "Page", "Text 2"]
}

test "a pick that a later one pushed out comes back only when its role has to move" {
  (white, gray, blue, black) = (rgb(0xffffff), rgb(0x767676), rgb(0x2040a0), rgb(0x000000))
  page = Template.minimal.brief(black)
  start = scheme.find(page, [white, gray, blue]) else panic("it's readable")
  var swaps = Swaps {}
  swap(edit swaps, wish(page, "Body text", blue), start)
  swap(edit swaps, wish(page, "Page", black), start)
  expect shown(swaps, start) == [black, white]

  // White text has to move on a white page, and black would be taste's choice.
  swap(edit swaps, wish(page, "Page", white), start)
  expect shown(swaps, start) == [white, blue]

  // Black text can be read on both gray and white, so it stays.
  swap(edit swaps, wish(page, "Page", gray), start)
  swap(edit swaps, wish(page, "Page", white), start)
  expect shown(swaps, start) == [white, black]
}

test "a pick that gave way to a target comes back when a new swap makes room for it" {
  (white, pale, blue, black) = (rgb(0xffffff), rgb(0xcccccc), rgb(0x2040a0), rgb(0x000000))
  var page = Template.minimal.brief(black), swaps = Swaps {}
  start = scheme.find(page, [white, pale, blue]) else panic("it's readable")
  swap(edit swaps, wish(page, "Body text", blue), start)
  swap(edit swaps, wish(page, "Page", pale), start)
  expect shown(swaps, start) == [pale, blue]

  page.mark(Pair { front: 1, back: 0, target: 70 })
  strict = scheme.find(page, [white, pale, blue]) else panic("it's still readable")
  expect shown(swaps, strict) == [pale, black]
  swap(edit swaps, wish(page, "Page", white), strict)
  expect shown(swaps, strict) == [white, blue]
}

test "a displaced pick goes on waiting when another role is removed" {
  (white, blue, black) = (rgb(0xffffff), rgb(0x2040a0), rgb(0x000000))
  var page = Brief(black), swaps = Swaps {}
  for _ in 0..2 { _ = page.add_role(:text) }
  page.mark(Pair { front: 2, back: 0, target: 45 })
  start = scheme.find(page, [white, rgb(0x767676), blue]) else panic("it's readable")
  swap(edit swaps, wish(page, "Text 2", blue), start)
  swap(edit swaps, wish(page, "Page", black), start)
  swap(edit swaps, wish(page, "Page", rgb(0x767676)), start)
  removed = role_named(page, "Text")
  page.remove_role(removed)
  expect swaps.without_role(removed).picked(pick => pick.standing.is_displaced)
    == [wish(page, "Text 2", blue)]
}

fn from_older_save(picks: List<Wish>, wishes: List<Wish>) -> Swaps {
  json.decode_saved<Swaps>(json.fill(`{"picks": ?, "wishes": ?}`, picks, wishes))
}

test "in an older save, a pick that a held color kept out is back" {
  (cream, brown, dark, brand) = (rgb(0xfffaeb), rgb(0x8f5b12), rgb(0x38260f), rgb(0x123456))
  var page = Template.minimal.brief(brand)
  _ = page.add_role(:icon)
  start = scheme.find(page, [cream, brown, dark]) else panic("it's readable")
  (icon, lost, text) =
    (wish(page, "Icon", dark), wish(page, "Page", rgb(0xc2410c)), wish(page, "Body text", cream))

  wishes = [icon, lost, wish(page, "Page", cream), text, wish(page, "Body text", brand)]
  expect shown(from_older_save([icon, lost, text], wishes), start)[1..] == [cream, dark]
}

test "in an older save, a displaced pick goes on waiting" {
  (white, pale, blue, black) = (rgb(0xffffff), rgb(0xcccccc), rgb(0x2040a0), rgb(0x000000))
  var page = Template.minimal.brief(black)
  page.mark(Pair { front: 1, back: 0, target: 70 })
  start = scheme.find(page, [white, pale, blue]) else panic("it's readable")
  (text, held) = (wish(page, "Body text", blue), wish(page, "Body text", black))
  (narrow, roomy) = (wish(page, "Page", pale), wish(page, "Page", white))
  expect shown(from_older_save([roomy, text], [roomy, held, text]), start) == [white, black]

  var swaps = from_older_save([narrow, text], [narrow, text])
  swap(edit swaps, roomy, start)
  expect shown(swaps, start) == [white, black]
}

test "picks that the targets rule out come back when those go, whatever is swapped meanwhile" {
  strict = Template.shop.brief(rgb(0xc2410c))
  var loose = copy strict
  for pair in strict.pairs { loose.unmark(pair.front, pair.back) }

  var rng = random.new(1), waited = 0
  for palette in library.palettes {
    with_targets = scheme.find(strict, palette.colors) else continue
    without = scheme.find(loose, palette.colors) else panic("anything works")
    var swaps = Swaps {}
    for _ in 0..8 { swap_any(edit swaps, without, edit rng) }
    for _ in 0..8 { swap_any(edit swaps, with_targets, edit rng) }
    colors = shown(swaps, without)
    for pick in swaps.picked(one => not is_possible(with_targets, one.wish)) {
      expect colors[pick.role] == pick.color
      waited += 1
    }
  }

  expect waited >= 50
}

test "fixed colors don't change the look of a palette whose swaps need no borrowing" {
  set_time_limit(120s)
  (plain, wider) =
    (Template.shop.brief(rgb(0xc2410c)), Template.shop.brief(rgb(0xc2410c), white_and_black))
  var rng = random.new(1), compared = 0
  for palette in library.palettes {
    start = scheme.find(plain, palette.colors) else continue
    restart = scheme.find(wider, palette.colors) else panic("it still works")
    var swaps = Swaps {}
    for _ in 0..12 {
      swap_any(edit swaps, start, edit rng)
      before = shown(swaps, start)

      // Borrowing is called for if it could give her a light page, or a swap that's giving way.
      if taste.mood_of(before[0]) == :dark { continue }
      if swaps.picks.any(pick => before[pick.wish.role] != pick.wish.color) { continue }
      expect shown(swaps, restart) == before
      compared += 1
    }
  }

  expect compared >= 200
}

// The slow, plain model lets each role stay in turn, if some assignment with the swap allows it.
test "a swap moves the other roles only if it must, and those that move borrow the least" {
  set_time_limit(120s)
  var rng = random.new(3), had_choice = 0
  for _ in 0..300 {
    (page, palette) = (any_brief(edit rng), any_palette(edit rng))
    start = scheme.find(page, palette) else continue
    var swaps = Swaps {}, left = all_that_work(page, palette)
    before = shown(swaps, start)
    role = rng.below(5)
    pick = Wish { role, color: left[rng.below(left.size)].0[role] }
    left.retain(((colors, _)) => colors[role] == pick.color)
    for other, color in before {
      if left.any(((colors, _)) => colors[other] == color) {
        left.retain(((colors, _)) => colors[other] == color)
      }
    }

    light = left.filter(((colors, _)) => taste.mood_of(colors[0]) == :light)
    if not light.is_empty() { left = light }
    least = left.map(((_, count)) => count).min() else panic("something works")
    swap(edit swaps, pick, start)
    expect left.has((shown(swaps, start), least))
    if left.any(((_, count)) => count > least) { had_choice += 1 }
  }

  // The roles that move have to have a choice for the comparison to mean much.
  expect had_choice >= 10
}

fn all_of(colors: [Color]) -> List<Wish> {
  List.filled_by(colors.size, role => Wish { role, color: colors[role] })
}

// The plain model of which picks are displaced. A swap displaces a pick that was showing and no
// longer is, and that lasts until a swap finds it showing again. The latest pick is first.
type Model { picks: List<(Wish, Bool)> = [] }

fn Model.swap(edit self, pick: Wish, before: [Color], after: [Color]) {
  @picks.retain(((earlier, _)) => earlier.role != pick.role)
  for edit entry in @picks {
    Wish { role, color } = entry.0
    entry.1 = after[role] != color and (entry.1 or before[role] == color)
  }

  @picks.insert(0, (pick, false))
}

test "a pick that gave way is back as soon as it works with the later ones, and a displaced waits" {
  set_time_limit(120s)
  var rng = random.new(5), returned = 0, waited = 0
  for _ in 0..400 {
    var page = any_brief(edit rng), swaps = Swaps {}, model = Model {}, before = List<Color>()
    palette = any_palette(edit rng) + [rgb(0xeeeeee), rgb(0x111111)]
    for _ in 0..30 {
      is_edit = before.is_empty() or rng.below(2) == 0
      if is_edit { edit_any(edit page, edit rng) }
      start = scheme.find(page, palette) else continue
      if not is_edit {
        pick = any_pick(start, before, edit rng) else continue
        earlier = copy model.picks
        swap(edit swaps, pick, start)
        after = shown(swaps, start)
        model.swap(pick, before, after)

        // Any other role that moved had to, unless it went back to a pick that had given way.
        for now in all_of(after) {
          if now == pick or now.color == before[now.role] or earlier.has((now, false)) { continue }
          var stayed = all_of(after)
          stayed[now.role].color = before[now.role]
          expect scheme.find_granting(page, palette, stayed) is none
        }
      }

      expect json.decode_saved<Swaps>(json.encode(swaps)) == swaps
      colors = shown(swaps, start)
      var applying = List<Wish>()
      for (pick, is_displaced) in model.picks {
        if colors[pick.role] == pick.color {
          applying.push(pick)
          if is_edit and before[pick.role] != pick.color { returned += 1 }
        } else if scheme.find_granting(page, palette, applying + [pick]) is not none {
          expect is_displaced
          waited += 1
        }
      }

      before = colors
    }
  }

  expect returned >= 100 and waited >= 20
}

fn mood_and_count(page: Brief, palette: [Color], colors: [Color]) -> (Bool, Int) {
  count = all_of(colors).count(now => borrowing.borrows(page, palette, now.role, now.color))
  (taste.mood_of(colors[0]) == :dark, count)
}

test "no more roles borrow a color that's fixed after a swap than if those it moved were free" {
  set_time_limit(120s)
  var rng = random.new(4), tempted = 0
  for _ in 0..2500 {
    var page = any_brief(edit rng), swaps = Swaps {}, model = Model {}
    while not page.fixed.is_empty() { page.remove_fixed(0) }
    palette = any_palette(edit rng) + [rgb(0xcccccc), rgb(0x333333)]
    start = scheme.find(page, palette) else continue
    var before = shown(swaps, start), after = copy before
    for _ in 0..4 {
      pick = any_pick(start, after, edit rng) else continue
      before = copy after
      swap(edit swaps, pick, start)
      after = shown(swaps, start)
      model.swap(pick, before, after)
    }

    if model.picks.is_empty() { continue }
    for color in white_and_black { _ = page.add_fixed(color) }
    for _ in 0..rng.below(3) { edit_any(edit page, edit rng) }
    colors = shown(swaps, scheme.find(page, palette) else continue)

    // What's shown may keep her picks and the roles that stayed, at any cost in borrowing.
    kept = all_of(colors).filter(now => {
      model.picks.has((now, false)) or (now.color == before[now.role] == after[now.role])
    })

    options = scheme.wished_options(page, palette, kept)
    least = borrowing.find_fewest(page, palette, options) else panic("what's shown works")
    (is_dark, count) = mood_and_count(page, palette, colors)
    (is_least_dark, least_count) = mood_and_count(page, palette, least.colors)
    expect count == least_count or (is_least_dark and not is_dark)

    // The comparison only means something where borrowing could have put a role back.
    moved = all_of(before).filter(was => was.color != after[was.role])
    if moved.any(was => {
      colors[was.role] != was.color
        and scheme.find_granting(page, palette, kept + [was]) is not none
    }) {
      tempted += 1
    }
  }

  expect tempted >= 50
}

test "a color that's fixed later is borrowed for a pick that gave way, and not for a displaced one" {
  var page = Template.shop.brief(rgb(0xc2410c)), swaps = Swaps {}
  palette = library.palettes[0].colors
  start = scheme.find(page, palette) else panic("it's readable")
  (footer, pale_text) = (role_named(page, "Footer"), wish(page, "Footer text", rgb(0xdce8ea)))
  swap(edit swaps, pale_text, start)
  is_displaced = each(true, false)
  if is_displaced {
    swap(edit swaps, wish(page, "Sign-up", rgb(0x21657f)), start)
  } else {
    page.mark(Pair { front: pale_text.role, back: footer, target: 130 })
  }

  before = shown(swaps, scheme.find(page, palette) else panic("it's still readable"))
  _ = page.add_fixed(rgb(0))
  after = shown(swaps, scheme.find(page, palette) else panic("it's still readable"))
  expect before[pale_text.role] != pale_text.color
  if is_displaced {
    expect after == before
  } else {
    expect after[footer] == rgb(0) and after[pale_text.role] == pale_text.color
  }
}

test "a light page doesn't borrow white just because a role went back to its old color" {
  (gray, pale, dark) = (rgb(0x666666), rgb(0xcccccc), rgb(0x333333))
  var page = Brief(gray), swaps = Swaps {}
  for (front, target) in [(1, 30), (2, 15)] {
    _ = page.add_role(:text)
    page.mark(Pair { front, back: 0, target })
  }

  start = scheme.find(page, [pale, dark]) else panic("it's readable")
  swap(edit swaps, wish(page, "Text 2", pale), start)
  swap(edit swaps, wish(page, "Text", gray), start)
  page.mark(Pair { front: 1, back: 0, target: 19 })
  _ = page.add_fixed(rgb(0xffffff))
  expect shown(swaps, scheme.find(page, [pale, dark]) else panic("it's readable"))[..2]
    == [pale, gray]
}
