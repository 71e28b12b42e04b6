// A click or a tap that comes straight after typing, without Enter.
import test_tabs { BrowserTab, css, open_blank_tab, role, wait }
import ./helpers { assigned }

with test_tabs

type Pointer = mouse | finger

fn open_for(pointer: Pointer, browser: Str = "tab") -> BrowserTab {
  tab = open_blank_tab(browser: browser)
  if pointer == :finger { tab.add_touch_screen() }
  tab.resize(1400, 1300)
  tab.visit("/")
  tab
}

// A hand takes long enough for the page to be drawn again between the press and the release.
fn press_on(tab: BrowserTab, target: Str, pointer: Pointer = :mouse) {
  if pointer == :finger { return tab.tap(target) }
  tab.hover(target)
  tab.pointer_down()
  wait(80ms)
  tab.pointer_up()
}

test "a role's lock takes the first click after the role is named" {
  set_time_limit(120s)
  pointer = each(Pointer.mouse, Pointer.finger)
  tab = open_for(pointer)
  tab.type("Name of Heading", "Logo")
  press_on(tab, "Lock Heading to the brand color", pointer: pointer)
  expect tab.attribute("Lock Logo to the brand color", "aria-pressed") == "true"
}

test "Tab goes from a new name to its lock" {
  tab = open_for(:mouse)
  tab.type("Name of Heading", "Logo")
  tab.press("tab")
  tab.press("space")
  expect tab.attribute("Lock Logo to the brand color", "aria-pressed") == "true"
}

test "a lock's menu opens at the first click after the role is named" {
  set_time_limit(120s)
  pointer = each(Pointer.mouse, Pointer.finger)
  tab = open_for(pointer)
  tab.click("Add White")
  tab.type("Name of Heading", "Logo")
  press_on(tab, "Lock of Heading, Unlocked", pointer: pointer)
  tab.click(role(:menuitemradio, "#ffffff"))
  expect tab.is_visible("Lock of Logo, #ffffff")
}

fn previewed(tab: BrowserTab) -> List<Text> { tab.texts(css("#preview h2")) }

fn with_swaps(tab: BrowserTab) -> List<Text> { tab.texts(css(".tile:has(.swapped) strong")) }

test "a swatch that's clicked after typing a brand color is swapped in its own palette" {
  set_time_limit(120s)
  pointer = each(Pointer.mouse, Pointer.finger)
  tab = open_for(pointer)
  tab.type("Brand color", "#0050a0")
  press_on(tab, "#566178 for Heading", pointer: pointer)
  expect previewed(tab) == ["Poppy Seed"] and with_swaps(tab) == ["Poppy Seed"]
  expect assigned(tab)[2] == "#566178" and assigned(tab)[6] == "#0050a0"

  // The click is the later of two steps.
  tab.click("Undo")
  expect with_swaps(tab).is_empty() and tab.value("Brand color") == "#0050a0"
}

test "a tile that's clicked after typing a brand color is chosen, wherever it moves" {
  set_time_limit(120s)
  pointer = each(Pointer.mouse, Pointer.finger)
  tab = open_for(pointer)
  tab.type("Brand color", "#0050a0")
  press_on(tab, css(".tile", showing: "Night Market"), pointer: pointer)
  expect previewed(tab) == ["Night Market"]
  expect assigned(tab)[0] == "#fff6df" and assigned(tab)[6] == "#0050a0"
}

test "a click on the old brand color's swatch swaps nothing" {
  set_time_limit(120s)
  tab = open_for(:mouse)
  tab.type("Brand color", "#0050a0")
  press_on(tab, "#c2410c for Icon")
  expect tab.value("Brand color") == "#0050a0" and with_swaps(tab).is_empty()
}

// What's saved, what shows, and how many menus and panels are open.
fn outcome(tab: BrowserTab) -> (Text?, Text, Int) {
  (tab.stored(:local, "project"), tab.screen(), tab.count(css("[aria-expanded=true]")))
}

// The two tabs start alike, and both get the same text. Only the second gets Enter after it.
fn typed_and_entered(pointer: Pointer, field: Str, text: Str) -> (BrowserTab, BrowserTab) {
  (typed, entered) = (open_for(pointer), open_for(pointer, browser: "another"))
  for tab in [typed, entered] {
    tab.click("Add White")
    tab.type(field, text)
  }

  entered.press("enter")
  (typed, entered)
}

test "each control of a role does the same after its name is typed as after it's entered" {
  set_time_limit(120s)
  control = css(".brief-pane li:nth-child(3) {each(".lock", ".remove", ".pair:first-of-type")}")
  (typed, entered) = typed_and_entered(:mouse, "Name of Heading", "Logo")
  before = outcome(entered)
  for tab in [typed, entered] { press_on(tab, control) }
  expect outcome(typed) == outcome(entered) and outcome(entered) != before
}

test "Tab enters what's typed in any field, and goes on to the next control" {
  set_time_limit(120s)
  (field, next) = each(
    ("Brand color", "Add White"),
    ("Fixed color 1", "Remove #aabbcc"),
    ("Name of Page", "Lock of abc, Unlocked"),
    ("Name of Button", "Lock of abc, Brand color"),
  )

  (typed, entered) = typed_and_entered(:mouse, field, "abc")
  for tab in [typed, entered] { tab.press("tab") }
  expect typed.is_focused(next) and outcome(typed).0 == outcome(entered).0
}

test "a renamed role's open menu still closes when another role moves into its place" {
  set_time_limit(120s)
  tab = open_for(:mouse)
  tab.click("Add White")
  tab.type("Name of Heading", "Logo")
  press_on(tab, "Lock of Heading, Unlocked")
  expect tab.count(role(:menuitemradio)) == 3
  open_for(:mouse).click("Remove Card")
  expect not tab.is_visible("Remove Card") and tab.count(role(:menuitemradio)) == 0
}
