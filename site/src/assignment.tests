import random
import test_tabs { BrowserTab, css, open_tab }
import ./helpers {
  assigned, badge, borrowers, choose, color_of, colors_of, enter, lock, open_shelf, paint, paste,
  pick, readings, set_target,
}

with test_tabs

// The roles are the page and its text.
fn open_inkwell() -> BrowserTab {
  tab = open_tab("/")
  pick(tab, "Start from", "Just text on a page")
  choose(tab, "Inkwell")
  tab
}

test "a swap moves the other roles only if it has to" {
  tab = open_inkwell()
  expect assigned(tab) == ["#fbfbfd", "#14162b"] and tab.is_disabled("Reset")
  expect paint(tab, `[aria-label="#3c4aa6 for Page"]`) == "#3c4aa6"
  tab.click("#3c4aa6 for Page")
  expect assigned(tab) == ["#3c4aa6", "#fbfbfd"]
  tab.click("#e3e7f3 for Body text")
  tab.click("#14162b for Page")
  expect assigned(tab) == ["#14162b", "#e3e7f3"]
  expect paint(tab, ".background") == "#14162b" and paint(tab, ".as-text") == "#e3e7f3"
  expect paint(tab, "[aria-pressed=true] .thumbnail") == "#14162b"
  expect tab.texts(css(".tile[aria-pressed=true] small")) == ["Uses 2/5"]
  tab.click("Reset")
  expect assigned(tab) == ["#fbfbfd", "#14162b"]
}

test "a color that can't work is struck out, and can't be picked" {
  tab = open_tab("/")
  choose(tab, "Inkwell")
  expect tab.is_disabled("#7d86b8 for Body text") and tab.is_enabled("#14162b for Link")
  tab.focus("#7d86b8 for Body text")
  tab.press("enter")
  expect color_of(tab, "Body text") == "#14162b" and tab.is_disabled("Reset")
}

test "a swap gives way to a higher target, and to the brand's lock" {
  tab = open_inkwell()
  tab.click("#c2410c for Body text")
  set_target(tab, "Body text on Page, 4.5", "7")
  expect assigned(tab) == ["#fbfbfd", "#14162b"]
  enter(tab, "Brand color", "#000")
  tab.click("Lock Page to the brand color")
  expect assigned(tab) == ["#000000", "#fbfbfd"]
}

test "a swap stays with its role when another is removed, and isn't carried to another palette" {
  tab = open_tab("/")
  tab.click("#c2410c for Icon")
  tab.click("Remove Heading")
  expect paint(tab, ".at-hero .as-icon") == "#c2410c"
  choose(tab, "Inkwell")
  expect paint(tab, ".at-hero .as-icon") == "#3c4aa6"
}

test "preferring a dark page turns the scheme over" {
  tab = open_inkwell()
  tab.click("#e3e7f3 for Page")
  tab.click("Prefer dark")
  expect assigned(tab) == ["#14162b", "#fbfbfd"]
  expect paint(tab, "[aria-pressed=true] .thumbnail") == "#14162b"
}

fn open_honey_jar() -> BrowserTab {
  tab = open_tab("/")
  choose(tab, "Honey Jar")
  tab
}

test "a swap is still there after a look at another palette" {
  tab = open_honey_jar()
  tab.click("#8f5b12 for Heading")
  choose(tab, "Harbor Morning")
  choose(tab, "Honey Jar")
  expect color_of(tab, "Heading") == "#8f5b12"
}

test "light and dark each keep their own swaps" {
  tab = open_honey_jar()
  tab.click("#8f5b12 for Heading")
  tab.click("Prefer dark")
  expect color_of(tab, "Heading") == "#38260f"
  tab.click("#38260f for Icon")
  tab.click("Prefer light")
  expect color_of(tab, "Heading") == "#8f5b12" and color_of(tab, "Icon") == "#c2410c"
  tab.click("Prefer dark")
  expect color_of(tab, "Icon") == "#38260f"
}

test "swaps are kept while their palette is rejected" {
  tab = open_honey_jar()
  tab.click("#8f5b12 for Heading")
  set_target(tab, "Heading on Page, 4.5", "21")
  expect badge(tab) == ["Rejected"]
  tab.reload()
  set_target(tab, "Heading on Page, 21", "4.5")
  expect color_of(tab, "Heading") == "#8f5b12"
}

test "a swap that's giving way outlasts a swap of another role" {
  tab = open_honey_jar()
  tab.click("#8f5b12 for Heading")
  set_target(tab, "Heading on Page, 4.5", "7")
  tab.click("#38260f for Icon")
  expect color_of(tab, "Heading") == "#38260f"
  set_target(tab, "Heading on Page, 7", "4.5")
  expect color_of(tab, "Heading") == "#8f5b12" and color_of(tab, "Icon") == "#38260f"
}

test "a swap that gave way to a lock comes back when the lock goes" {
  set_time_limit(120s)
  tab = open_tab("/")
  pick(tab, "Start from", "Just text on a page")
  pick(tab, "Add", "Icon")
  tab.click("Icon on Page, 3")
  tab.click("Unmark this pair")
  choose(tab, "Honey Jar")
  tab.click("#fffaeb for Body text")
  tab.click("#c2410c for Page")
  enter(tab, "Brand color", "#123456")
  tab.click("Lock Body text to the brand color")
  tab.click("#38260f for Icon")
  tab.click("Lock Body text to the brand color")
  for _ in 0..2 {
    expect assigned(tab) == ["#8f5b12", "#fffaeb", "#38260f"]
    expect readings(tab) == ["Body text on Page 5.47 ≥ 4.5"]
    tab.reload()
  }
}

test "black that's fixed after a swap isn't borrowed to put back the footer that it moved" {
  set_time_limit(120s)
  tab = open_tab("/")
  pick(tab, "Start from", "Shop with a footer")
  choose(tab, "Harbor Morning")
  tab.click("#21657f for Sign-up")
  tab.click("Add Black")
  if each(true, false) {
    lock(tab, "Heading", "#000000")
    expect color_of(tab, "Heading") == "#000000" and borrowers(tab).is_empty()
  } else {
    enter(tab, "Brand color", "#1877f2")
    expect borrowers(tab) == ["Button label"]
  }

  expect colors_of(tab, ["Footer", "Footer text", "Sign-up"]) == ["#dce8ea", "#12293b", "#21657f"]
}

test "removing a role removes its swaps everywhere, and the others stay with their roles" {
  tab = open_honey_jar()
  tab.click("#38260f for Icon")
  tab.click("Prefer dark")
  tab.click("#8f5b12 for Heading")
  choose(tab, "Harbor Morning")
  tab.click("Remove Heading")
  choose(tab, "Honey Jar")
  expect tab.is_disabled("Reset")
  tab.click("Prefer light")
  expect colors_of(tab, ["Link", "Icon"]) == ["#8f5b12", "#38260f"] and tab.is_enabled("Reset")
}

test "each palette is as she left it, in light and in dark, whatever she's done in the others" {
  set_time_limit(120s)
  tab = open_tab("/")
  pick(tab, "Start from", "Just text on a page")
  paste(tab, "#fbfbfd #e3e7f3 #3c4aa6 #14162b")

  // Her palette is cut from Inkwell, so a swap that strayed from one would fit the other.
  names = ["Your palette", "Inkwell"]
  hexes = ["#fbfbfd", "#e3e7f3", "#3c4aa6", "#14162b"]
  var left = Map<(Str, Str), List<Text>>()
  for mood in ["dark", "light"] {
    tab.click("Prefer {mood}")
    for name in names {
      choose(tab, name)
      left[(name, mood)] = assigned(tab)
    }
  }

  untouched = copy left
  var rng = random.new(each(1, 2)), name = "Inkwell"[..], mood = "light"[..]
  for _ in 0..50 {
    match rng.below(8) {
      0..=2 => {
        tab.click("{hexes[rng.below(4)]} for {["Page", "Body text"][rng.below(2)]}")
        left[(name, mood)] = assigned(tab)
      }
      3 => {
        if tab.is_enabled("Reset") { tab.click("Reset") }
        left[(name, mood)] = untouched.get((name, mood)) else panic("it was seen")
      }
      4 | 5 => {
        name = if name == names[0] { names[1] } else { names[0] }
        choose(tab, name)
      }
      6 => {
        mood = if mood == "light" { "dark" } else { "light" }
        tab.click("Prefer {mood}")
      }
      else => tab.reload()
    }

    expect assigned(tab) == left.get((name, mood))
  }
}

test "a swap to a nudged color gives way while there's no nudge, and then comes back" {
  set_time_limit(120s)
  tab = open_tab("/")
  open_shelf(tab, "Near misses")
  choose(tab, "Old Atlas")
  tab.click("#f9efd8 for Card")
  expect color_of(tab, "Page") == "#dccb9f"
  set_target(tab, "Button label on Button, 4.5", "3")
  expect badge(tab) == ["Meets every target"]
  expect colors_of(tab, ["Page", "Card"]) == ["#f3e9d2", "#dccb9f"]
  set_target(tab, "Button label on Button, 3", "4.5")
  expect badge(tab) == ["Near miss"]
  expect colors_of(tab, ["Page", "Card"]) == ["#dccb9f", "#f9efd8"]
}

test "lowering a target can hide a displaced swap again" {
  set_time_limit(120s)
  tab = open_tab("/")
  pick(tab, "Start from", "Just text on a page")
  choose(tab, "Racing Green")
  set_target(tab, "Body text on Page, 4.5", "1.1")
  for swatch in ["#e3d6ae for Body text", "#e3d6ae for Page", "#1d5c43 for Page"] {
    tab.click(swatch)
  }

  set_target(tab, "Body text on Page, 1.1", "4.5")
  expect color_of(tab, "Body text") == "#e3d6ae"
  set_target(tab, "Body text on Page, 4.5", "1.1")
  expect color_of(tab, "Body text") == "#0d261d"
}
