import test_tabs { BrowserTab, css, open_tab }
import ./helpers {
  assigned, badge, borrowers, choose, colors_of, enter, fix, fixed, listed, mistakes, open_shelf,
  paste, pick, readings, shelf_counts, tile_borrows,
}

with test_tabs

fn change_shown(tab: BrowserTab) -> List<Text> { tab.texts(css(".rescue strong")) }

test "black rescues a brand color that no palette could label, until it's undone" {
  set_time_limit(120s)
  tab = open_tab("/")
  expect fixed(tab).is_empty()
  enter(tab, "Brand color", "#1877f2")
  expect shelf_counts(tab) == ["0", "16", "44"]
  tab.click("Add Black")
  expect shelf_counts(tab) == ["59", "1", "0"] and fixed(tab) == ["#000000"]
  choose(tab, "Honey Jar")
  expect borrowers(tab) == ["Button label"] and tile_borrows(tab) == ["1 role borrows"]
  expect readings(tab).last() == "Button label on Button 4.95 ≥ 4.5"
  open_shelf(tab, "Near misses")
  choose(tab, "Carnival Tent")
  expect change_shown(tab) == ["Change #f9c80e to #ffd554, 3.4 points lighter."]

  // Each choice of a palette is a step too.
  for _ in 0..3 { tab.click("Undo") }
  expect shelf_counts(tab) == ["0", "16", "44"] and fixed(tab).is_empty()
  tab.click("Redo")
  expect shelf_counts(tab) == ["59", "1", "0"]
}

test "an empty Readable shelf suggests white or black, if no color is fixed" {
  tab = open_tab("/")
  enter(tab, "Brand color", "#1877f2")
  expect tab.has_text(css(".empty"), "white or black")
  fix(tab, "#1877f2")
  expect shelf_counts(tab)[0] == "0" and not tab.has_text(css(".empty"), "white or black")
}

test "a pasted color that's fixed isn't nudged, and a repeat, a bad code and a fifth are refused" {
  set_time_limit(120s)
  tab = open_tab("/")
  pick(tab, "Start from", "Just text on a page")
  enter(tab, "Brand color", "#808080")
  paste(tab, "#777777 #ffffff")
  expect change_shown(tab)[0].starts_with("Change #777777 to #767676")
  fix(tab, "#777777")
  expect badge(tab) == ["Rejected"]
  expect tab.has_text(css(".reason .hint"), "Your fixed colors were tried too")
  expect tab.value("New fixed color") == ""

  fix(tab, "777")
  expect mistakes(tab) == ["#777777 is already a fixed color."]
  fix(tab, "#12345")
  expect mistakes(tab) == ["“#12345” isn't a hex code."]
  expect tab.value("New fixed color") == "#12345"
  fix(tab, "#808080")
  tab.click("Add White")
  tab.click("Add Black")
  expect mistakes(tab).is_empty()
  fix(tab, "#123456")
  expect mistakes(tab) == ["You can have up to 4 fixed colors, so remove one first."]
  expect fixed(tab) == ["#777777", "#808080", "#ffffff", "#000000"]
}

test "a fixed color can be changed and removed, and outlasts a template and a reload" {
  set_time_limit(120s)
  tab = open_tab("/")
  for hex in ["#111", "#222", "#333"] { fix(tab, hex) }
  enter(tab, "Fixed color 2", "#333")
  expect mistakes(tab) == ["#333333 is already a fixed color."]
  enter(tab, "Fixed color 2", "teal")
  expect mistakes(tab) == ["“teal” isn't a hex code."]
  expect fixed(tab) == ["#111111", "#222222", "#333333"]

  enter(tab, "Fixed color 2", "#abc")
  tab.double_click("Remove #111111")
  expect fixed(tab) == ["#aabbcc", "#333333"] and mistakes(tab).is_empty()
  tab.click("Undo")
  expect fixed(tab) == ["#111111", "#aabbcc", "#333333"]
  pick(tab, "Start from", "Article, at AAA")
  tab.reload()
  expect fixed(tab) == ["#111111", "#aabbcc", "#333333"]
}

test "a fixed color and a nudge can rescue a palette together" {
  set_time_limit(120s)
  tab = open_tab("/")
  enter(tab, "Brand color", "#635bff")
  open_shelf(tab, "Rejected")
  choose(tab, "Sherbet")
  tab.click("Add Black")
  expect shelf_counts(tab) == ["7", "49", "4"] and not listed(tab).has("Sherbet")
  expect change_shown(tab) == ["Change #fff5f0 to #fff9f6, 0.9 points lighter."]
  expect borrowers(tab) == ["Heading", "Body text", "Link"]
  open_shelf(tab, "Near misses")
  expect tile_borrows(tab) == ["3 roles borrow"]
}

test "with white and black, every palette is readable, and tiles say how many roles borrow" {
  set_time_limit(120s)
  tab = open_tab("/")
  before = listed(tab)
  tab.click("Add White")
  tab.click("Add Black")
  expect shelf_counts(tab) == ["60", "0", "0"] and listed(tab)[..34] == before
  expect tab.count(css(".tiles > li:nth-child(-n+34) .borrows")) == 0
  expect tab.texts(css(".borrows"))
    == List<Text>.filled(14, "1 role borrows")
      + List<Text>.filled(4, "2 roles borrow")
      + List<Text>.filled(7, "3 roles borrow")
      + ["4 roles borrow"]

  choose(tab, "Autumn Walk")
  expect borrowers(tab) is ["Page" | "Card", "Body text", "Button label"]

  // Seven colors are shown, but the brand's and the two fixed ones aren't the palette's.
  expect Set.of(assigned(tab)).size == 7
  expect tab.texts(css(".tile[aria-pressed=true] small")) == ["Uses 4/5"]
}

test "a page borrows black to be dark, and only then" {
  set_time_limit(120s)
  tab = open_tab("/")
  tab.click("Add Black")
  choose(tab, "Honey Jar")
  expect tab.is_visible("No role borrows a fixed color.") and tile_borrows(tab).is_empty()
  tab.click("Prefer dark")
  expect colors_of(tab, ["Page", "Card"]) == ["#000000", "#38260f"] and borrowers(tab) == ["Page"]
  expect shelf_counts(tab)[0] == "46" and tab.has_text(css(".about strong"), "only 38.")
}

test "a fixed color's swatch is told apart, unless the palette or the brand has that color" {
  set_time_limit(120s)
  tab = open_tab("/")
  choose(tab, "Honey Jar")
  for hex in ["#fffaeb", "#c2410c", "#000000"] { fix(tab, hex) }
  expect tab.count(css("li:first-child .choices .swatch")) == 7
  expect tab.attribute(css("li:first-child .choices .round"), "aria-label")
    == "Fixed color #000000 for Page"
}
