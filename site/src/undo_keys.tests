import test_tabs { BrowserTab, css, open_tab }
import ./helpers { enter, fix, fixed, pick }
import ./project { Project }
import ./role_names { role_named }

with test_tabs

fn role_count(tab: BrowserTab) -> Int { tab.count(css(".lock")) }

fn undo_and_leave(tab: BrowserTab) {
  tab.press("ctrl+z")
  tab.click(css("h1"))
}

test "Ctrl+Z takes back a new role, and leaves the brand color" {
  set_time_limit(120s)
  tab = open_tab("/")
  enter(tab, "Brand color", "#123456")
  pick(tab, "Add", "Icon")
  undo_and_leave(tab)
  expect role_count(tab) == 8 and tab.value("Brand color") == "#123456"
  if each(false, true) {
    tab.click("Redo")
    expect tab.is_visible("Name of Icon 2")
  } else {
    tab.reload()
    expect role_count(tab) == 8 and tab.value("Brand color") == "#123456"
  }
}

test "Ctrl+Z takes back a new role, and leaves an edited fixed color" {
  set_time_limit(120s)
  tab = open_tab("/")
  tab.click("Add White")
  enter(tab, "Fixed color 1", "#fafafa")
  pick(tab, "Add", "Icon")
  undo_and_leave(tab)
  expect role_count(tab) == 8 and fixed(tab) == ["#fafafa"]
}

test "Ctrl+Z takes back a fixed color that was added by its code" {
  set_time_limit(120s)
  tab = open_tab("/")
  enter(tab, "Brand color", "#123456")
  fix(tab, "#0f766e")
  undo_and_leave(tab)
  expect fixed(tab).is_empty() and tab.value("Brand color") == "#123456"
}

// Heading's field, whatever that role is called by now.
fn heading_field() -> Text { css("#role-{role_named(Project().brief, "Heading")}") }

// What's saved, and what's in each of the fields that hold a part of it.
fn state(tab: BrowserTab) -> (Text?, List<Text>) {
  fields = ["Brand color", "Fixed color 1", heading_field()]
  (tab.stored(:local, "project"), fields.map(field => tab.value(field)))
}

// The browser remembers the typing in each of these fields, and would gladly take it back. This
// also returns the state before the last step.
fn open_after_typing() -> (BrowserTab, (Text?, List<Text>)) {
  tab = open_tab("/")
  fix(tab, "#ffffff")
  enter(tab, "Fixed color 1", "#fafafa")
  enter(tab, heading_field(), "Logo")
  before = state(tab)
  enter(tab, "Brand color", "#123456")
  (tab, before)
}

test "in any field, the keys cover what's typed and not entered, and then act as the buttons do" {
  set_time_limit(120s)
  (field, opener): (Text, Text?) = each(
    ("Brand color", none),
    ("Fixed color 1", none),
    ("New fixed color", none),
    ("Name of Link", none),
    ("Another ratio", some("Link on Page, 4.5")),
    ("Hex codes", some("Try your own")),
  )

  (tab, before) = open_after_typing()
  after = state(tab)
  if opener is some(button) { tab.click(button) }
  entered = tab.value(field)
  tab.type(field, "777")
  for redo in ["ctrl+shift+z", "ctrl+y"] {
    tab.press("ctrl+z")
    expect tab.value(field) == entered and state(tab) == after
    for _ in 0..2 { tab.press(redo) }
    expect tab.value(field) == "777" and state(tab).0 == after.0
  }

  for _ in 0..2 { tab.press("ctrl+z") }
  expect state(tab) == if opener is none { before } else { after }
  if opener is none { tab.press("ctrl+shift+z") } else { tab.press("escape") }
  tab.click(css("h1"))
  expect state(tab) == after
}

test "wherever else the focus is, the keys bring no old text back to a field" {
  set_time_limit(120s)
  (tab, before) = open_after_typing()
  after = state(tab)
  control = each("Pick the brand color", "Remove Card", "Cancel")
  if control == "Cancel" { tab.click("Try your own") }
  tab.press_in(control, "ctrl+z")
  expect state(tab) == if control == "Cancel" { after } else { before }
  tab.press("ctrl+shift+z")
  tab.press("escape")
  tab.click(css("h1"))
  expect state(tab) == after
}

test "what's typed after Enter is taken back only as far as what was entered" {
  set_time_limit(120s)
  (tab, before) = open_after_typing()
  after = state(tab)

  // Entering the same color again is no step, and leaves no typing to take back.
  enter(tab, "Brand color", "#123456")
  for key in ["7", "8", "backspace"] { tab.press(key) }
  for left in ["#12345678", "#123456"] {
    tab.press("ctrl+z")
    expect tab.value("Brand color") == left and state(tab).0 == after.0
  }

  tab.press("ctrl+z")
  expect state(tab) == before
}

test "text that was taken back and restored is entered like any other" {
  set_time_limit(120s)
  tab = open_tab("/")
  tab.type("Brand color", "#123456")
  tab.press("ctrl+z")
  tab.press("ctrl+shift+z")
  tab.press(each("enter", "tab"))
  tab.reload()
  expect tab.value("Brand color") == "#123456"
}

test "a code that's left in the new fixed color's field is only taken back from there" {
  set_time_limit(120s)
  tab = open_tab("/")
  tab.click("Remove Card")
  tab.type("New fixed color", "#0f7")
  tab.press_in("Brand color", "ctrl+z")
  expect tab.is_visible("Remove Card") and tab.value("New fixed color") == "#0f7"
  tab.press_in("New fixed color", "ctrl+z")
  expect tab.value("New fixed color") == ""
}
