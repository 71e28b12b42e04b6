import test_tabs { BrowserTab, css, open_tab, role }
import ./helpers { enter, fix, fixed, pick }

with test_tabs

fn role_count(tab: BrowserTab) -> Int { tab.count(css(".lock")) }

fn undo_and_leave(tab: BrowserTab) {
  tab.press("ctrl+z")
  tab.click(css("h1"))
}

test "Ctrl+Z takes back a new role, and leaves the brand color" {
  set_time_limit(120s)
  tab = open_tab("/")
  enter(tab, "Brand color", "#123456")
  pick(tab, "Add", "Icon")
  undo_and_leave(tab)
  expect role_count(tab) == 8 and tab.value("Brand color") == "#123456"
  if each(false, true) {
    tab.click("Redo")
    expect tab.is_visible("Name of Icon 2")
  } else {
    tab.reload()
    expect role_count(tab) == 8 and tab.value("Brand color") == "#123456"
  }
}

test "Ctrl+Z takes back a new role, and leaves an edited fixed color" {
  set_time_limit(120s)
  tab = open_tab("/")
  tab.click("Add White")
  enter(tab, "Fixed color 1", "#fafafa")
  pick(tab, "Add", "Icon")
  undo_and_leave(tab)
  expect role_count(tab) == 8 and fixed(tab) == ["#fafafa"]
}

test "Ctrl+Z takes back a fixed color that was added by its code" {
  set_time_limit(120s)
  tab = open_tab("/")
  enter(tab, "Brand color", "#123456")
  fix(tab, "#0f766e")
  undo_and_leave(tab)
  expect fixed(tab).is_empty() and tab.value("Brand color") == "#123456"
}
