import test_tabs { BrowserTab, css, open_tab }
import ./helpers {
  assigned, borrowers, choose, color_of, enter, listed, open_shelf, paint, pick, position_of,
  set_target, tile_borrows, with_swaps,
}

with test_tabs

fn on_tile(tab: BrowserTab, palette: Str, name: Str) -> Text {
  at = listed(tab).find(palette) else panic("it isn't on this shelf")
  paint(tab, ".tiles > li:nth-child({at + 1}) [data-role='{position_of(tab, name)}']")
}

// The roles' colors, with one of them changed.
fn recolored(tab: BrowserTab, take colors: List<Text>, name: Str, hex: Str) -> List<Text> {
  colors[position_of(tab, name)] = hex
  colors
}

fn swap_honey_jars_heading(tab: BrowserTab) {
  choose(tab, "Honey Jar")
  tab.click("#8f5b12 for Heading")
}

test "each tile shows its own swaps, is marked, and keeps its place" {
  set_time_limit(120s)
  tab = open_tab("/")
  order = listed(tab)
  expect with_swaps(tab).is_empty()
  swap_honey_jars_heading(tab)
  choose(tab, "Harbor Morning")
  tab.click("#21657f for Icon")
  expect on_tile(tab, "Honey Jar", "Heading") == "#8f5b12" and listed(tab) == order
  expect with_swaps(tab) == ["Harbor Morning", "Honey Jar"]
  expect tab.texts(css(".swapped")) == ["Has swaps", "Has swaps"]

  tab.reload()
  choose(tab, "Honey Jar")
  expect color_of(tab, "Heading") == "#8f5b12"
  choose(tab, "Harbor Morning")
  expect color_of(tab, "Icon") == "#21657f"

  tab.click("Reset")
  expect color_of(tab, "Icon") == "#c2410c" and with_swaps(tab) == ["Honey Jar"]
  expect on_tile(tab, "Honey Jar", "Heading") == "#8f5b12"
  tab.click("Undo")
  expect color_of(tab, "Icon") == "#21657f" and with_swaps(tab) == ["Harbor Morning", "Honey Jar"]
  tab.click("Redo")
  expect with_swaps(tab) == ["Honey Jar"]
}

test "a swap that leaves a color unused doesn't move its tile, or count against the preference" {
  tab = open_tab("/")
  pick(tab, "Start from", "Just text on a page")
  order = listed(tab)
  choose(tab, "Inkwell")
  tab.click("#c2410c for Page")
  choose(tab, "Honey Jar")
  expect tab.texts(css(".tile:has(.swapped) small")) == ["Uses 1/5"] and listed(tab) == order
  expect tab.count(css(".about strong")) == 0
}

test "a tile only shows the swaps for the current preference" {
  tab = open_tab("/")
  swap_honey_jars_heading(tab)
  tab.click("Prefer dark")
  expect on_tile(tab, "Honey Jar", "Heading") == "#38260f" and with_swaps(tab).is_empty()
}

test "a swap gives way on a tile that isn't chosen, and then comes back" {
  tab = open_tab("/")
  swap_honey_jars_heading(tab)
  choose(tab, "Harbor Morning")
  set_target(tab, "Heading on Page, 4.5", "7")
  expect on_tile(tab, "Honey Jar", "Heading") == "#38260f" and with_swaps(tab) == ["Honey Jar"]
  set_target(tab, "Heading on Page, 7", "4.5")
  expect on_tile(tab, "Honey Jar", "Heading") == "#8f5b12"
}

test "a near miss's tile shows its swaps, and is still marked once it's rejected" {
  tab = open_tab("/")
  open_shelf(tab, "Near misses")
  choose(tab, "Old Atlas")
  expect on_tile(tab, "Old Atlas", "Icon") == "#9a4a35"
  tab.click("#2c3a47 for Icon")
  choose(tab, "Campfire")
  expect on_tile(tab, "Old Atlas", "Icon") == "#2c3a47"
  expect tab.texts(css(".tile:has(.swapped) small")) == ["1.7 points lighter"]
  set_target(tab, "Heading on Page, 4.5", "21")
  open_shelf(tab, "Rejected")
  expect with_swaps(tab) == ["Old Atlas"]
}

test "a rejected palette's swaps can be reset, and no other's go with them" {
  tab = open_tab("/")
  choose(tab, "Harbor Morning")
  tab.click("#21657f for Icon")
  swap_honey_jars_heading(tab)
  set_target(tab, "Heading on Page, 4.5", "21")
  open_shelf(tab, "Rejected")
  expect with_swaps(tab) == ["Harbor Morning", "Honey Jar"]
  tab.click("Reset")
  expect with_swaps(tab) == ["Harbor Morning"] and not tab.is_visible("Reset")
}

test "a role can be swapped to a fixed color that it doesn't need, and waits while that's gone" {
  set_time_limit(120s)
  tab = open_tab("/")
  tab.click("Add White")
  choose(tab, "Honey Jar")
  (order, before) = (listed(tab), assigned(tab))
  tab.click("Fixed color #ffffff for Button label")
  expect assigned(tab) == recolored(tab, before, "Button label", "#ffffff")
    and borrowers(tab) == ["Button label"]
  expect listed(tab) == order and with_swaps(tab) == ["Honey Jar"]
  expect tile_borrows(tab) == ["1 role borrows"]

  tab.click("Remove #ffffff")
  expect color_of(tab, "Button label") == "#fffaeb" and tile_borrows(tab).is_empty()
  tab.click("Add White")
  expect color_of(tab, "Button label") == "#ffffff"

  enter(tab, "Brand color", "#1877f2")
  open_shelf(tab, "Rejected")
  expect with_swaps(tab) == ["Honey Jar"]
  tab.click("Reset")
  expect with_swaps(tab).is_empty()
}

test "a new fixed color isn't borrowed to put back a role that a swap moved" {
  set_time_limit(120s)
  tab = open_tab("/")
  pick(tab, "Start from", "Shop with a footer")
  choose(tab, "Harbor Morning")

  // This label needs a dark button, so the footer turns light. Under a black one, it needn't.
  tab.click("#f7f4ec for Sign-up label")
  before = assigned(tab)
  tab.click("Add Black")
  tab.click("Add White")
  expect assigned(tab) == before and tile_borrows(tab).is_empty()
  tab.click("#21657f for Heading")
  expect assigned(tab) == recolored(tab, before, "Heading", "#21657f")
}

test "a template clears every mark, in light and in dark" {
  set_time_limit(120s)
  tab = open_tab("/")
  for mood in ["dark", "light"] {
    tab.click("Prefer {mood}")
    choose(tab, "Honey Jar")
    tab.click("#38260f for Icon")
    choose(tab, "Harbor Morning")
  }

  tab.click("Remove Heading")
  expect with_swaps(tab) == ["Honey Jar"]
  pick(tab, "Start from", "Landing page")
  expect with_swaps(tab).is_empty()
  tab.click("Prefer dark")
  expect with_swaps(tab).is_empty()
}

test "a swap to a fixed color gives way while that has another code, and then comes back" {
  set_time_limit(120s)
  tab = open_tab("/")
  tab.click("Add White")
  choose(tab, "Honey Jar")
  tab.click("Fixed color #ffffff for Button label")
  enter(tab, "Fixed color 1", "#fafafa")
  expect color_of(tab, "Button label") == "#fffaeb" and borrowers(tab).is_empty()
  expect with_swaps(tab) == ["Honey Jar"]
  enter(tab, "Fixed color 1", "#ffffff")
  expect color_of(tab, "Button label") == "#ffffff" and borrowers(tab) == ["Button label"]
}
