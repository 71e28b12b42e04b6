import test_tabs { css, open_tab, role, wait }
import ./helpers {
  choose, enter, fixed, mistakes, paint, paste, pick, readings, set_target, shelf_counts,
}

with test_tabs

test "the brand color is used as it's given, and filters the library" {
  tab = open_tab("/")

  // These counts come from a separate program, which tried every page, card and nudge.
  enter(tab, "Brand color", "2A5BD7")
  expect shelf_counts(tab) == ["41", "6", "13"]
  expect paint(tab, ".at-hero .as-button") == "#2a5bd7"
  tab.type("Pick the brand color", "#ffcc00")
  expect shelf_counts(tab) == ["12", "24", "24"]
  expect tab.value("Brand color") == "#ffcc00"
}

test "a brand color that can't be read is turned down" {
  tab = open_tab("/")
  enter(tab, "Brand color", "#12345")
  expect mistakes(tab) == ["“#12345” isn't a hex code, so it's still #c2410c."]
  expect tab.value("Brand color") == "#c2410c"
  enter(tab, "Brand color", "#123456")
  expect tab.count(css(".mistake")) == 0
}

test "a pair's target can be changed, and the pair unmarked and marked again" {
  tab = open_tab("/")
  choose(tab, "Inkwell")
  pick(tab, "Start from", "Just text on a page")
  tab.click("Body text on Page, 4.5")
  tab.click("7:1 Text, at WCAG AAA")
  expect readings(tab) == ["Body text on Page 17.22 ≥ 7"]

  tab.click("Body text on Page, 7")
  tab.click("Unmark this pair")
  expect tab.is_visible("on nothing") and tab.count(css(".as-text")) == 0

  set_target(tab, "Body text on Page, not marked", "17.25")
  expect tab.is_visible("Use 1 to 21, with at most one decimal.")
  enter(tab, "Another ratio", "17.2")
  expect tab.is_visible("Meets every target") and tab.count(css(".as-text")) == 1

  set_target(tab, "Body text on Page, 17.2", "17.3")
  expect tab.is_visible("Near miss")
}

test "a role is added, named, locked to the brand and removed" {
  tab = open_tab("/")
  choose(tab, "Inkwell")
  pick(tab, "Start from", "Just text on a page")
  pick(tab, "Add", "Heading")
  expect tab.is_focused("Name of Heading")
  enter(tab, "Name of Heading", " Slogan ")
  tab.click("Lock Slogan to the brand color")
  expect paint(tab, ".as-heading") == "#c2410c"
  tab.click("Remove Body text")
  expect readings(tab) == ["Slogan on Page 5.01 ≥ 4.5"]
  expect tab.value("Name of Slogan") == "Slogan"
}

test "a name that's blank or taken is turned down" {
  tab = open_tab("/")
  enter(tab, "Name of Link", "card")
  expect tab.is_visible("Another role is called card.")
  enter(tab, "Name of Link", "  ")
  expect tab.is_visible("A name needs 1 to 24 characters.")
  expect tab.value("Name of Link") == "Link"
}

test "a half-typed name stays with its role when an earlier one is removed" {
  tab = open_tab("/")
  tab.type("Name of Link", "Anchor")
  tab.click("Remove Card")
  tab.click("Remove Button label")
  expect tab.is_visible("Anchor on Page, 4.5") and tab.value("Name of Icon") == "Icon"
}

test "a full page takes no more roles" {
  tab = open_tab("/")
  pick(tab, "Start from", "Shop with a footer")
  expect tab.is_disabled(role(:button, "Add")) and tab.count(css(".background")) == 2
}

test "a double click removes one role" {
  tab = open_tab("/")
  tab.double_click("Remove Link")
  expect not tab.is_visible("Remove Link") and tab.is_visible("Remove Icon")
}

test "an open panel doesn't turn into another pair's when undo brings a role back" {
  tab = open_tab("/")
  tab.click("Remove Card")
  tab.click("Link on Page, 4.5")
  expect tab.texts(css(".targets h3")) == ["Link on Page"]
  tab.press("ctrl+z")
  expect tab.texts(css(".targets h3")).is_empty()
}

test "however the roles move, a panel stays open just if its pair is still in its place" {
  set_time_limit(120s)
  (removed, is_in_place) = each(("Card", false), ("Heading", false), ("Icon", true))
  cause = each("undo", "redo", "another tab")
  tab = open_tab("/")
  if cause != "another tab" { tab.click("Remove {removed}") }
  if cause == "redo" { tab.click("Undo") }
  tab.click("Link on Page, 4.5")
  match cause {
    "undo" => tab.press("ctrl+z")
    "redo" => tab.press("ctrl+shift+z")
    else => open_tab("/").click("Remove {removed}")
  }

  expect tab.is_visible("Remove {removed}") == (cause == "undo")
  expect tab.texts(css(".targets h3")) == if is_in_place { ["Link on Page"] } else { [] }
}

test "any kind of space is taken as a space, as in text that's pasted from a document" {
  set_time_limit(120s)
  space = each("\u{a0}", "\u{3000}")
  tab = open_tab("/")
  pick(tab, "Start from", "Just text on a page")
  enter(tab, "Brand color", "{space}#123456{space}")
  expect tab.value("Brand color") == "#123456"

  set_target(tab, "Body text on Page, 4.5", "7{space}")
  paste(tab, "#fff{space}#000")
  enter(tab, "Name of Page", "Paper{space}")
  expect tab.value("Name of Paper") == "Paper"
  enter(tab, "Name of Body text", "Small{space}print")
  tab.click("CSS")
  tab.click("Copy code")
  css_text = tab.copied() else ""
  expect css_text.contains("--paper: #ffffff;\n  --small-print: #000000;")
  expect css_text.ends_with("needs 7 */")
}

test "the keyboard can find out a role's kind, which its name needn't give" {
  tab = open_tab("/")
  tab.focus("Remove Button")
  tab.press("tab")
  tab.press("tab")
  tab.press("tab")
  expect tab.is_focused("Name of Button label")
  wait(1s)
  expect tab.texts(role(:tooltip)) == ["Kind: Text"]
}

test "the reason for refusing a color goes when undo changes the colors that were kept" {
  set_time_limit(120s)
  tab = open_tab("/")
  enter(tab, "Brand color", "#123456")
  enter(tab, "Brand color", "teal")
  expect mistakes(tab) == ["“teal” isn't a hex code, so it's still #123456."]
  tab.click("Undo")
  expect tab.value("Brand color") == "#c2410c" and mistakes(tab).is_empty()

  for _ in 0..2 { tab.click("Add White") }
  expect mistakes(tab) == ["#ffffff is already a fixed color."]
  tab.click("Undo")
  expect fixed(tab).is_empty() and mistakes(tab).is_empty()
}
