import test_tabs { css, open_tab }
import ./helpers {
  assigned, choose, color_of, colors_of, enter, listed, paste, pick, readings, shelf_counts,
  with_swaps,
}

with test_tabs

test "a pasted palette is judged, and can be corrected and removed" {
  tab = open_tab("/")
  paste(tab, "#ccc, #ddd")
  expect shelf_counts(tab) == ["34", "11", "16"] and listed(tab)[0] == "Your palette"

  tab.click("Try your own")
  expect tab.value("Hex codes") == "#cccccc #dddddd"
  enter(tab, "Hex codes", "fff-eee-111")
  expect shelf_counts(tab) == ["35", "11", "15"]
  pick(tab, "Start from", "Just text on a page")
  expect assigned(tab) == ["#ffffff", "#111111"]

  tab.click("Try your own")
  tab.click("Remove it")
  expect not tab.is_visible("Your palette") and tab.is_visible("Meets every target")
}

test "a palette with a bad code is turned down, and canceling changes nothing" {
  tab = open_tab("/")
  paste(tab, "#fff #000 #12")
  expect tab.count(css("dialog .mistake")) == 1
  tab.click("Cancel")
  expect tab.is_disabled("Undo")
}

test "a pasted palette's swaps outlast a correction, and are removed with it" {
  tab = open_tab("/")
  pick(tab, "Start from", "Just text on a page")
  paste(tab, "#fff #eee #111")
  for mood in ["dark", "light"] {
    tab.click("Prefer {mood}")
    tab.click("#eeeeee for Page")
  }

  choose(tab, "Inkwell")
  tab.click("#e3e7f3 for Page")
  paste(tab, "#fff #eee #111 #888")
  expect assigned(tab) == ["#eeeeee", "#111111"]

  choose(tab, "Inkwell")
  tab.click("Try your own")
  tab.click("Remove it")
  expect color_of(tab, "Page") == "#e3e7f3"
  paste(tab, "#fff #eee #111")
  for mood in ["light", "dark"] {
    tab.click("Prefer {mood}")
    expect tab.is_disabled("Reset")
  }
}

test "a swap gives way while its color is out of the pasted palette, and then comes back" {
  tab = open_tab("/")
  pick(tab, "Start from", "Just text on a page")
  paste(tab, "#fff #eee #111")
  tab.click("#eeeeee for Page")
  paste(tab, "#fff #ddd #111")
  expect color_of(tab, "Page") == "#ffffff" and with_swaps(tab) == ["Your palette"]
  paste(tab, "#fff #eee #111")
  expect color_of(tab, "Page") == "#eeeeee"
}

test "a three-digit number in a pasted palette is read as a color" {
  tab = open_tab("/")
  pick(tab, "Start from", "Just text on a page")
  paste(tab, "100 #fff")
  expect colors_of(tab, ["Page", "Body text"]) == ["#ffffff", "#110000"]
  expect readings(tab) == ["Body text on Page 20.51 ≥ 4.5"]
}
