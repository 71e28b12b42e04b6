import test_tabs { BrowserTab, css, open_tab, role }
import ./helpers {
  assigned, choose, color_of, colors_of, enter, fix, fixed, lock, open_shelf, pick, position_of,
  shelf_counts,
}

with test_tabs

// What each role's lock says, in the order of the roles.
fn locks(tab: BrowserTab) -> List<Text> { tab.texts(css(".lock")) }

fn lock_of(tab: BrowserTab, name: Str) -> Text { locks(tab)[position_of(tab, name)] }

const only_button: List<Text> = ["", "", "", "", "", "", "Brand", ""]

test "a locked role follows its fixed color, and is unlocked when that's removed" {
  set_time_limit(120s)
  tab = open_tab("/")
  tab.click("Add White")
  lock(tab, "Page", "#ffffff")
  expect shelf_counts(tab) == ["48", "5", "7"] and color_of(tab, "Page") == "#ffffff"
  expect tab.texts(css(".choices small")) == ["Fixed color", "Brand color"]
  choose(tab, "Honey Jar")
  expect tab.is_visible("No role borrows a fixed color.")

  enter(tab, "Fixed color 1", "#f5f0e6")
  expect shelf_counts(tab) == ["39", "13", "8"] and lock_of(tab, "Page") == "#f5f0e6"
  open_shelf(tab, "Near misses")
  choose(tab, "Honey Jar")
  expect tab.is_visible("Change #fffaeb to #fffcf2, 0.5 points lighter.")
  expect color_of(tab, "Page") == "#f5f0e6"

  tab.click("Remove #f5f0e6")
  expect shelf_counts(tab) == ["34", "11", "15"] and locks(tab) == only_button
  tab.click("Undo")
  expect lock_of(tab, "Page") == "#f5f0e6"
}

test "two locked roles decide every verdict, and a template brings its own locks" {
  set_time_limit(120s)
  tab = open_tab("/")
  pick(tab, "Start from", "Just text on a page")
  tab.click("Add Black")
  tab.click("Add White")
  fix(tab, "#777777")
  lock(tab, "Page", "#ffffff")
  lock(tab, "Body text", "#777777")
  tab.click("Remove #000000")
  expect shelf_counts(tab) == ["0", "0", "60"] and locks(tab) == ["#ffffff", "#777777"]
  expect tab.texts(css(".reason p"))[0]
    == "Body text on Page needs 4.5. The most it can have is 4.47, with #777777 on #ffffff."

  enter(tab, "Fixed color 2", "#767676")
  expect shelf_counts(tab) == ["60", "0", "0"]
  tab.reload()
  expect shelf_counts(tab) == ["60", "0", "0"] and assigned(tab) == ["#ffffff", "#767676"]
  tab.click("Prefer dark")
  expect tab.is_visible("Your locks and targets leave a dark page in none of them.")
  pick(tab, "Start from", "Landing page")
  expect fixed(tab) == ["#ffffff", "#767676"] and locks(tab) == only_button
}

test "a fixed color that equals the brand's keeps its own roles" {
  set_time_limit(120s)
  tab = open_tab("/")
  fix(tab, "#c2410c")
  lock(tab, "Icon", "#c2410c")
  enter(tab, "Fixed color 1", "#102040")
  expect colors_of(tab, ["Icon", "Button"]) == ["#102040", "#c2410c"]
  enter(tab, "Brand color", "#102040")
  enter(tab, "Brand color", "#703070")
  expect colors_of(tab, ["Icon", "Button"]) == ["#102040", "#703070"]

  lock(tab, "Button", "Unlocked")
  lock(tab, "Link", "Brand color")
  expect locks(tab) == ["", "", "", "", "Brand", "#102040", "", ""]
}

test "an open menu doesn't turn into another role's when undo brings a role back" {
  tab = open_tab("/")
  tab.click("Add White")
  tab.click("Remove Card")
  tab.click("Lock of Link, Unlocked")
  expect tab.count(role(:menuitemradio)) == 3
  tab.press("ctrl+z")
  expect tab.is_visible("Remove Card") and tab.count(role(:menuitemradio)) == 0
}
