import test_tabs { BrowserTab, css, open_tab }
import ./helpers { choose, enter, fix, fixed, listed, open_shelf, pick, shelf_counts }

with test_tabs

fn mistakes(tab: BrowserTab) -> List<Text> { tab.texts(css(".mistake")) }

fn change_shown(tab: BrowserTab) -> List<Text> { tab.texts(css(".rescue strong")) }

test "black rescues a brand color that no palette could label, until it's undone" {
  set_time_limit(120s)
  tab = open_tab("/")
  expect fixed(tab).is_empty()
  enter(tab, "Brand color", "#1877f2")
  expect shelf_counts(tab) == ["0", "16", "44"]
  tab.click("Add Black")
  expect shelf_counts(tab) == ["59", "1", "0"] and fixed(tab) == ["#000000"]
  open_shelf(tab, "Near misses")
  choose(tab, "Carnival Tent")
  expect change_shown(tab) == ["Change #f9c80e to #ffd554, 3.4 points lighter."]

  // The first step back is the choice of a palette.
  for _ in 0..2 { tab.click("Undo") }
  expect shelf_counts(tab) == ["0", "16", "44"] and fixed(tab).is_empty()
  tab.click("Redo")
  expect shelf_counts(tab) == ["59", "1", "0"]
}

test "an empty Readable shelf suggests white or black, if no color is fixed" {
  tab = open_tab("/")
  enter(tab, "Brand color", "#1877f2")
  expect tab.has_text(css(".empty"), "white or black")
  fix(tab, "#1877f2")
  expect shelf_counts(tab)[0] == "0" and not tab.has_text(css(".empty"), "white or black")
}

test "a pasted color that's fixed isn't nudged, and a repeat, a bad code and a fifth are refused" {
  set_time_limit(120s)
  tab = open_tab("/")
  pick(tab, "Start from", "Just text on a page")
  enter(tab, "Brand color", "#808080")
  tab.click("Try your own")
  enter(tab, "Hex codes", "#777777 #ffffff")
  expect change_shown(tab)[0].starts_with("Change #777777 to #767676")
  fix(tab, "#777777")
  expect tab.texts(css("#preview header .badge")) == ["Rejected"]
  expect tab.has_text(css(".reason .hint"), "Your fixed colors were tried too")
  expect tab.value("New fixed color") == ""

  fix(tab, "777")
  expect mistakes(tab) == ["#777777 is already a fixed color."]
  fix(tab, "#12345")
  expect mistakes(tab) == ["“#12345” isn't a hex code."]
  expect tab.value("New fixed color") == "#12345"
  fix(tab, "#808080")
  tab.click("Add White")
  tab.click("Add Black")
  expect mistakes(tab).is_empty()
  fix(tab, "#123456")
  expect mistakes(tab) == ["You can have up to 4 fixed colors, so remove one first."]
  expect fixed(tab) == ["#777777", "#808080", "#ffffff", "#000000"]
}

test "a fixed color can be changed and removed, and outlasts a template and a reload" {
  set_time_limit(120s)
  tab = open_tab("/")
  for hex in ["#111", "#222", "#333"] { fix(tab, hex) }
  enter(tab, "Fixed color 2", "#333")
  expect mistakes(tab) == ["#333333 is already a fixed color."]
  enter(tab, "Fixed color 2", "teal")
  expect mistakes(tab) == ["“teal” isn't a hex code."]
  expect fixed(tab) == ["#111111", "#222222", "#333333"]

  enter(tab, "Fixed color 2", "#abc")
  tab.double_click("Remove #111111")
  expect fixed(tab) == ["#aabbcc", "#333333"] and mistakes(tab).is_empty()
  tab.click("Undo")
  expect fixed(tab) == ["#111111", "#aabbcc", "#333333"]
  pick(tab, "Start from", "Article, at AAA")
  tab.reload()
  expect fixed(tab) == ["#111111", "#aabbcc", "#333333"]
}

test "a fixed color and a nudge can rescue a palette together" {
  set_time_limit(120s)
  tab = open_tab("/")
  enter(tab, "Brand color", "#635bff")
  open_shelf(tab, "Rejected")
  choose(tab, "Sherbet")
  tab.click("Add Black")
  expect shelf_counts(tab) == ["7", "49", "4"] and not listed(tab).has("Sherbet")
  expect change_shown(tab) == ["Change #fff5f0 to #fff9f6, 0.9 points lighter."]
}
