// A click or a tap that comes straight after typing, without Enter.
import json
import random
import test_tabs { BrowserTab, css, open_blank_tab, role, wait }
import ./color { rgb }
import ./helpers {
  badge, color_of, fixed, listed, lock, mistakes, previewed, stored_project, with_swaps,
}
import ./library
import ./project { Project }
import ./role_names { role_named, wish }
import ./scheme { Wish }
import ./shelves
import ./swaps { Owner }

with test_tabs

type Pointer = mouse | finger

fn open_for(pointer: Pointer, browser: Str = "tab") -> BrowserTab {
  tab = open_blank_tab(browser: browser)
  if pointer == :finger { tab.add_touch_screen() }
  tab.resize(1400, 1300)
  tab.visit("/")
  tab
}

// A hand takes long enough for the page to be drawn again between the press and the release.
fn press_on(tab: BrowserTab, target: Str, pointer: Pointer = :mouse) {
  if pointer == :finger { return tab.tap(target) }
  tab.hover(target)
  tab.pointer_down()
  wait(80ms)
  tab.pointer_up()
}

test "a role's lock takes the first click after the role is named" {
  set_time_limit(120s)
  pointer = each(Pointer.mouse, Pointer.finger)
  tab = open_for(pointer)
  tab.type("Name of Heading", "Logo")
  press_on(tab, "Lock Heading to the brand color", pointer: pointer)
  expect tab.attribute("Lock Logo to the brand color", "aria-pressed") == "true"
}

test "Tab goes from a new name to its lock" {
  tab = open_for(:mouse)
  tab.type("Name of Heading", "Logo")
  tab.press("tab")
  tab.press("space")
  expect tab.attribute("Lock Logo to the brand color", "aria-pressed") == "true"
}

test "a lock's menu opens at the first click after the role is named" {
  set_time_limit(120s)
  pointer = each(Pointer.mouse, Pointer.finger)
  tab = open_for(pointer)
  tab.click("Add White")
  tab.type("Name of Heading", "Logo")
  press_on(tab, "Lock of Heading, Unlocked", pointer: pointer)
  tab.click(role(:menuitemradio, "#ffffff"))
  expect tab.is_visible("Lock of Logo, #ffffff")
}

test "a swatch that's clicked after typing a brand color is swapped in its own palette" {
  set_time_limit(120s)
  pointer = each(Pointer.mouse, Pointer.finger)
  tab = open_for(pointer)
  tab.type("Brand color", "#0050a0")
  press_on(tab, "#566178 for Heading", pointer: pointer)
  expect previewed(tab) == ["Poppy Seed"] and with_swaps(tab) == ["Poppy Seed"]
  expect color_of(tab, "Heading") == "#566178" and color_of(tab, "Button") == "#0050a0"

  // The click is the later of two steps.
  tab.click("Undo")
  expect with_swaps(tab).is_empty() and tab.value("Brand color") == "#0050a0"
}

test "a tile that's clicked after typing a brand color is chosen, wherever it moves" {
  set_time_limit(120s)
  pointer = each(Pointer.mouse, Pointer.finger)
  tab = open_for(pointer)
  tab.type("Brand color", "#0050a0")
  press_on(tab, css(".tile", showing: "Night Market"), pointer: pointer)
  expect previewed(tab) == ["Night Market"]
  expect color_of(tab, "Page") == "#fff6df" and color_of(tab, "Button") == "#0050a0"
}

test "a click on the old brand color's swatch swaps nothing" {
  set_time_limit(120s)
  tab = open_for(:mouse)
  tab.type("Brand color", "#0050a0")
  press_on(tab, "#c2410c for Icon")
  expect tab.value("Brand color") == "#0050a0" and with_swaps(tab).is_empty()
}

// What's saved, what shows, and how many menus and panels are open.
fn outcome(tab: BrowserTab) -> (Text?, Text, Int) {
  (tab.stored(:local, "project"), tab.screen(), tab.count(css("[aria-expanded=true]")))
}

// The two tabs start alike, and both get the same text. Only the second gets Enter after it.
fn typed_and_entered(pointer: Pointer, field: Str, text: Str) -> (BrowserTab, BrowserTab) {
  (typed, entered) = (open_for(pointer), open_for(pointer, browser: "another"))
  for tab in [typed, entered] {
    tab.click("Add White")
    tab.type(field, text)
  }

  entered.press("enter")
  (typed, entered)
}

// A control in the row that a role has on the starting page. Its label changes with a new name.
fn in_row(name: Str, selector: Str) -> Text {
  css(".brief-pane li:nth-child({role_named(Project().brief, name) + 1}) {selector}")
}

test "each control of a role does the same after its name is typed as after it's entered" {
  set_time_limit(120s)
  control = in_row("Heading", each(".lock", ".remove", ".pair:first-of-type"))
  (typed, entered) = typed_and_entered(:mouse, "Name of Heading", "Logo")
  before = outcome(entered)
  for tab in [typed, entered] { press_on(tab, control) }
  expect outcome(typed) == outcome(entered) and outcome(entered) != before
}

test "Tab enters what's typed in any field, and goes on to the next control" {
  set_time_limit(120s)
  (field, next) = each(
    ("Brand color", "Add White"),
    ("Fixed color 1", "Remove #aabbcc"),
    ("Name of Page", "Lock of abc, Unlocked"),
    ("Name of Button", "Lock of abc, Brand color"),
  )

  (typed, entered) = typed_and_entered(:mouse, field, "abc")
  for tab in [typed, entered] { tab.press("tab") }
  expect typed.is_focused(next) and outcome(typed).0 == outcome(entered).0
}

test "a renamed role's open menu still closes when another role moves into its place" {
  set_time_limit(120s)
  tab = open_for(:mouse)
  tab.click("Add White")
  tab.type("Name of Heading", "Logo")
  press_on(tab, "Lock of Heading, Unlocked")
  expect tab.count(role(:menuitemradio)) == 3
  open_for(:mouse).click("Remove Card")
  expect not tab.is_visible("Remove Card") and tab.count(role(:menuitemradio)) == 0
}

test "a button does the same after typing as after Enter, however the entry moves it" {
  set_time_limit(120s)

  // A refusal pushes the roles down, a long name moves the chips, and a near miss the details.
  (refused, long) = ("W".repeat(20), "W".repeat(24))
  (field, text, button, pointer): (Text, Text, Text, Pointer) = each(
    ("Brand color", refused, "Remove Link", :mouse),
    ("Fixed color 1", refused, "Remove Link", :finger),
    ("Fixed color 1", refused, "Lock of Link, Unlocked", :mouse),
    ("Name of Page", long, "Link on Card, 4.5", :mouse),
    ("Name of Page", long, in_row("Link", ".pair:first-of-type"), :finger),
    ("Brand color", "#ffcc00", role(:tab, "CSS"), :mouse),
    ("Brand color", "#0050a0", "Undo", :mouse),
    ("Brand color", "#0050a0", "Try your own", :finger),
  )

  (typed, entered) = typed_and_entered(pointer, field, text)
  before = outcome(entered)
  for tab in [typed, entered] { press_on(tab, button, pointer: pointer) }
  expect outcome(typed) == outcome(entered) and outcome(entered) != before
}

// What a click on a swatch has to do, given the project with its new brand color.
fn swap_if_possible(edit project: Project, name: Str, pick: Wish) {
  palettes = library.palettes.filter(palette => palette.name == name)
  start = shelves.judge_all(project.brief, palettes, :light)[0].scheme() else return
  if start.colors[pick.role] == pick.color { return }
  if scheme.find_granting(start.brief, start.palette, [pick]) is none { return }
  project.swap(Owner { palette: name, mood: :light }, pick, start)
}

test "after any brand color, a click chooses or swaps just what was pressed, if that can be had" {
  set_time_limit(120s)
  pointer = each(Pointer.mouse, Pointer.finger)
  tab = open_for(pointer)
  var rng = random.new(Int(pointer)), swapped = 0
  for round in 0..12 {
    var wanted = Project()
    brand = rgb(u32(rng.below(1 << 24)) & 0xbfbfbf)
    wanted.brief.set_brand(brand)
    name = if round % 3 == 0 { listed(tab)[rng.below(12)] } else { previewed(tab)[0] }
    var target = css(".tile", showing: name)
    if round % 3 == 0 {
      wanted.choose(name)
    } else {
      palette = library.palettes.first_where(one => one.name == name) else panic("it's listed")
      ink = ["Heading", "Link", "Icon"][rng.below(3)]
      pick = wish(wanted.brief, ink, palette.colors[2 + rng.below(3)])
      target = css("[aria-label='{pick.color.hex()} for {ink}']")
      swap_if_possible(edit wanted, name, pick)
    }

    tab.type("Brand color", brand.hex())
    press_on(tab, target, pointer: pointer)
    expect stored_project(tab) == wanted
    swapped += wanted.swaps.size
    while tab.is_enabled("Undo") { tab.click("Undo") }
  }

  expect swapped >= 2
}

test "Reset clears the swaps that were showing when it was pressed, and no others" {
  set_time_limit(120s)
  var project = Project()
  swap_if_possible(edit project, "Poppy Seed", wish(project.brief, "Heading", rgb(0x566178)))
  swap_if_possible(edit project, "Harbor Morning", wish(project.brief, "Heading", rgb(0x21657f)))
  project.chosen = none
  tab = open_for(:mouse)
  tab.store(:local, "project", json.encode(project))
  expect previewed(tab) == ["Poppy Seed"]
  tab.type("Brand color", "#0050a0")
  press_on(tab, "Reset")
  expect with_swaps(tab) == ["Harbor Morning"]
}

test "Copy gives the CSS with the brand color that was just typed" {
  set_time_limit(120s)
  tab = open_for(:mouse)
  tab.click("CSS")
  tab.type("Brand color", "#0050a0")
  press_on(tab, "Copy code")
  expect (tab.copied() else "").contains("--button: #0050a0;")
}

test "a press that slides off its button enters what's typed, and does nothing else" {
  set_time_limit(120s)
  (typed, entered) = typed_and_entered(:mouse, "Brand color", "#0050a0")
  typed.hover(each("Remove Link", "#566178 for Heading"))
  typed.pointer_down()
  typed.point_at("Remove Icon", 5.0, 5.0)
  typed.pointer_up()
  expect outcome(typed).0 == outcome(entered).0
}

test "a tile is chosen even if the brand color that was typed rejects it, and that's a second step" {
  set_time_limit(120s)
  tab = open_for(:mouse)
  tab.type("Brand color", "#1877f2")
  press_on(tab, css(".tile", showing: "Honey Jar"))
  expect previewed(tab) == ["Honey Jar"] and badge(tab) == ["Rejected"]
  expect tab.texts(css(".reason p"))[0]
    == "Button label on Button needs 4.5. The most it can have is 4.05, with #fffaeb on #1877f2."
  for left in ["#1877f2", "#c2410c"] {
    press_on(tab, "Undo")
    expect tab.value("Brand color") == left
  }
}

test "a click on a tile doesn't add the new fixed color that was typed" {
  set_time_limit(120s)
  tab = open_for(:mouse)
  tab.type("New fixed color", "#0f766e")
  press_on(tab, css(".tile", showing: "Inkwell"))
  expect previewed(tab) == ["Inkwell"] and fixed(tab).is_empty()
  expect tab.value("New fixed color") == "#0f766e"
}

test "removing a fixed color enters the code that was typed over another, which keeps its lock" {
  set_time_limit(120s)
  tab = open_for(:mouse)
  tab.click("Add White")
  tab.click("Add Black")
  lock(tab, "Heading", "#000000")
  tab.type("Fixed color 2", "#111")
  press_on(tab, "Remove #ffffff")
  expect fixed(tab) == ["#111111"] and tab.is_visible("Lock of Heading, #111111")
}

test "a click that's refused says why, though it also enters another fixed color's code" {
  set_time_limit(120s)
  pointer = each(Pointer.mouse, Pointer.finger)
  tab = open_for(pointer)
  tab.click("Add White")
  tab.click("Add Black")
  tab.type("Fixed color 2", "#111")
  press_on(tab, "Add White", pointer: pointer)
  expect fixed(tab) == ["#ffffff", "#111111"]
  expect mistakes(tab) == ["#ffffff is already a fixed color."]
}
