import colors
import json
import test_tabs { BrowserTab, css, role }
import ./color { Color }
import ./project { Project }

// The numbers of readable palettes, near misses and rejected palettes.
pub fn shelf_counts(tab: BrowserTab) -> List<Text> { tab.texts(css("#shelves [role=tab] .badge")) }

pub fn open_shelf(tab: BrowserTab, label: Str) { tab.click(css("[role=tab]", showing: label)) }

pub fn choose(tab: BrowserTab, palette: Str) { tab.click(css(".tile", showing: palette)) }

pub fn listed(tab: BrowserTab) -> List<Text> { tab.texts(css(".tile strong")) }

// The palettes on this shelf whose tiles say "Has swaps", in alphabetical order.
pub fn with_swaps(tab: BrowserTab) -> List<Text> {
  tab.texts(css(".tile:has(.swapped) strong")).sorted()
}

pub fn previewed(tab: BrowserTab) -> List<Text> { tab.texts(css("#preview h2")) }

// What the preview says of its palette, such as "Near miss".
pub fn badge(tab: BrowserTab) -> List<Text> { tab.texts(css("#preview header .badge")) }

pub fn mistakes(tab: BrowserTab) -> List<Text> { tab.texts(css(".mistake")) }

// The hex code of the color in an element's style.
pub fn paint(tab: BrowserTab, selector: Str) -> Text {
  style = tab.attribute(css(selector), "style") else panic("it has no style")
  value = style.cut(':').1 else panic("its style is empty")
  Color.from_css(colors.parse(value.replace(";", "").trim()) else panic("it has no color")).hex()
}

// The rows of the contrast table.
pub fn readings(tab: BrowserTab) -> List<Text> {
  tab.click(role(:tab, "Contrast"))
  tab.texts(css("tbody tr"))
}

// Each role's color, in the order of the roles.
pub fn assigned(tab: BrowserTab) -> List<Text> {
  tab.click(role(:tab, "Colors"))
  tab.texts(css(".hex"))
}

// Where a role is among the page's roles.
pub fn position_of(tab: BrowserTab, name: Str) -> Int {
  id = tab.attribute("Name of {name}", "id") else panic("its field has no id")
  id.strip_prefix("role-")?.to_int() else panic("its field's id has no position")
}

pub fn color_of(tab: BrowserTab, name: Str) -> Text { assigned(tab)[position_of(tab, name)] }

pub fn colors_of(tab: BrowserTab, names: [Str]) -> List<Text> {
  names.map(name => color_of(tab, name))
}

// Types in a field, and presses Enter.
pub fn enter(tab: BrowserTab, field: Str, text: Str) {
  tab.type(field, text)
  tab.press("enter")
}

pub fn pick(tab: BrowserTab, menu: Str, item: Str) {
  tab.click(menu)
  tab.click(role(:menuitem, item))
}

pub fn fix(tab: BrowserTab, hex: Str) { enter(tab, "New fixed color", hex) }

// `chip` names the pair and its target so far, as in "Link on Page, 4.5".
pub fn set_target(tab: BrowserTab, chip: Str, ratio: Str) {
  tab.click(chip)
  enter(tab, "Another ratio", ratio)
}

pub fn paste(tab: BrowserTab, codes: Str) {
  tab.click("Try your own")
  enter(tab, "Hex codes", codes)
}

// This needs a fixed color, since without one the lock has no menu.
pub fn lock(tab: BrowserTab, name: Str, choice: Str) {
  tab.click(css("[aria-label^='Lock of {name},']"))
  tab.click(role(:menuitemradio, choice))
}

pub fn fixed(tab: BrowserTab) -> List<Text> {
  List.filled_by(tab.count(css(".fixed li")), at => tab.value("Fixed color {at + 1}"))
}

// The roles that the preview names as borrowing.
pub fn borrowers(tab: BrowserTab) -> List<Text> { tab.texts(css(".borrowers strong")) }

// What the chosen palette's tile says about borrowing, if anything.
pub fn tile_borrows(tab: BrowserTab) -> List<Text> {
  tab.texts(css(".tile[aria-pressed=true] .borrows"))
}

pub fn stored_project(tab: BrowserTab) -> Project {
  json.decode<Project>(tab.stored(:local, "project") else "")
}
