import colors
import test_tabs { BrowserTab, css, open_blank_tab, open_tab, role }
import ./helpers {
  assigned, choose, enter, fix, lock, open_shelf, paste, pick, readings, shelf_counts,
}

with test_tabs

// The variables in the CSS tab, as in "--page: #fffaeb;".
fn variables(tab: BrowserTab) -> List<Text> {
  tab.click(role(:tab, "CSS"))
  tab.texts(css(".code-line")).filter(line => line.starts_with("--"))
}

fn switch_to(tab: BrowserTab, format: Str) {
  tab.click(role(:tab, "CSS"))
  tab.click(format)
}

fn chosen_format(tab: BrowserTab) -> List<Text> {
  tab.click(role(:tab, "CSS"))
  tab.texts(css("[aria-label='Color format'] [aria-pressed=true]"))
}

fn copied(tab: BrowserTab) -> Text {
  tab.click("Copy code")
  tab.copied() else panic("nothing was copied")
}

test "the CSS starts in Hex" {
  tab = open_tab("/")
  choose(tab, "Honey Jar")
  expect chosen_format(tab) == ["Hex"] and variables(tab)[0] == "--page: #fffaeb;"
}

fn open_navy_on_white() -> BrowserTab {
  tab = open_tab("/")
  pick(tab, "Start from", "Just text on a page")
  tab.click("Add White")
  fix(tab, "#003366")
  lock(tab, "Page", "#ffffff")
  lock(tab, "Body text", "#003366")
  switch_to(tab, "HSL")
  tab
}

test "in HSL, Copy gives what's shown, and the rest of the page keeps its hex codes" {
  tab = open_navy_on_white()
  expect variables(tab) == ["--page: hsl(0 0% 100%);", "--body-text: hsl(210 100% 20%);"]
  expect tab.is_visible("/* Body text on Page: 12.60, needs 4.5 */")
  expect copied(tab) == """
    :root \{
      --page: hsl(0 0% 100%);
      --body-text: hsl(210 100% 20%);
    }

    /* Body text on Page: 12.60, needs 4.5 */
    """

  expect assigned(tab) == ["#ffffff", "#003366"]
}

test "the HSL follows a change of a fixed color" {
  tab = open_navy_on_white()
  for (hex, value) in [
    ("#333333", "hsl(0 0% 20%)"),
    ("#990033", "hsl(340 100% 30%)"),
    ("#990000", "hsl(0 100% 30%)"),
    ("#000000", "hsl(0 0% 0%)"),
    // This only just meets its target, and #777777, which is a step lighter, misses it.
    ("#767676", "hsl(0 0% 46.3%)"),
  ] {
    enter(tab, "Fixed color 2", hex)
    expect variables(tab)[1] == "--body-text: {value};"
  }
}

test "the choice holds through a swap, an undo, Dark, a reload and a template" {
  set_time_limit(120s)
  tab = open_tab("/")
  enter(tab, "Brand color", "#cc3300")
  paste(tab, "#ffffcc #99ccff #003366 #663399")
  switch_to(tab, "HSL")
  expect variables(tab) == [
    "--page: hsl(60 100% 90%);",
    "--card: hsl(210 100% 80%);",
    "--heading: hsl(210 100% 20%);",
    "--body-text: hsl(210 100% 20%);",
    "--link: hsl(270 50% 40%);",
    "--icon: hsl(15 100% 40%);",
    "--button: hsl(15 100% 40%);",
    "--button-label: hsl(60 100% 90%);",
  ]

  tab.click(role(:tab, "Colors"))
  tab.click("#003366 for Link")
  expect variables(tab)[4] == "--link: hsl(210 100% 20%);"
  for format in ["Hex", "HSL"] { switch_to(tab, format) }
  tab.click("Undo")
  expect variables(tab)[4] == "--link: hsl(270 50% 40%);"

  tab.click("Prefer dark")
  dark = variables(tab)
  expect dark[..2] == ["--page: hsl(210 100% 80%);", "--card: hsl(60 100% 90%);"]
  tab.reload()
  expect variables(tab) == dark
  pick(tab, "Start from", "Just text on a page")
  expect chosen_format(tab) == ["HSL"]
}

test "a switch is no step, and undo and redo leave it alone" {
  tab = open_tab("/")
  switch_to(tab, "HSL")
  expect tab.is_disabled("Undo")
  tab.click("Remove Card")
  switch_to(tab, "Hex")
  tab.click("Undo")
  expect chosen_format(tab) == ["Hex"] and tab.is_visible("Remove Card")
  switch_to(tab, "HSL")
  tab.click("Redo")
  expect chosen_format(tab) == ["HSL"] and not tab.is_visible("Remove Card")
}

test "a switch changes only the values, in a near miss with a swap too" {
  set_time_limit(120s)
  tab = open_tab("/")
  open_shelf(tab, "Near misses")
  choose(tab, "Old Atlas")
  tab.click("#c2410c for Icon")
  before = (shelf_counts(tab), assigned(tab), readings(tab), tab.stored(:local, "project"))
  expect variables(tab)[0] == "--page: #f9efd8;"
  in_hex = copied(tab)

  switch_to(tab, "HSL")
  in_hsl = copied(tab)
  expect in_hsl.lines().count(line => line.contains(": hsl(")) == 8
  expect in_hsl.lines().map(line => with_hex_code(line)).join("\n") == in_hex
  expect (shelf_counts(tab), assigned(tab), readings(tab), tab.stored(:local, "project")) == before
  switch_to(tab, "Hex")
  expect copied(tab) == in_hex
}

fn with_hex_code(line: Str) -> Text {
  (name, some(numbers)) = line.cut_text("hsl(") else return line
  read = colors.parse("hsl({numbers.replace(";", "")}") else panic("it isn't a color")
  "{name}{Color.from_css(read).hex()};"
}

test "two tabs share the choice, and a switch in one leaves the other's undo" {
  (first, second) = (open_tab("/"), open_tab("/"))
  first.click("Remove Card")
  switch_to(second, "HSL")
  expect chosen_format(first) == ["HSL"]
  first.click("Undo")
  expect second.is_visible("Remove Card") and chosen_format(second) == ["HSL"]
}

test "an older save starts in Hex" {
  tab = open_blank_tab()
  tab.store(
    :local,
    "project",
    `{"brief":{"brand":{"red":0,"green":51,"blue":102},"pairs":[],`
      + `"roles":[{"name":"Page","kind":"background","is_brand":true}]}}`,
  )

  tab.visit("/")
  expect chosen_format(tab) == ["Hex"] and variables(tab) == ["--page: #003366;"]
}

test "the fresh project that replaces a damaged save starts in Hex" {
  tab = open_tab("/")
  switch_to(tab, "HSL")
  tab.store(:local, "project", "damaged", is_heard: false)
  tab.reload()
  expect chosen_format(tab) == ["Hex"]
  switch_to(tab, "HSL")
  choose(tab, "Inkwell")
  tab.reload()
  expect chosen_format(tab) == ["HSL"]
}

test "the switch works when nothing can be saved" {
  tab = open_tab("/")
  tab.set_storage_full(true)
  switch_to(tab, "HSL")
  expect variables(tab)[6] == "--button: hsl(17.5 88% 40.4%);"
}

test "the switch and Copy fit on a small phone" {
  tab = open_tab("/")
  tab.resize(320, 640)
  tab.click("Show Preview")
  switch_to(tab, "HSL")
  expect not tab.overflows_horizontally(css(".preview-pane"))
  expect not tab.overflows_horizontally(css(".viewer-bar"))

  // They share a row, even while Copy says "Copied".
  tab.click("Copy code")
  first = tab.bounding_box("Hex")
  for label in ["Hex", "HSL", "Copy code"] {
    box = tab.bounding_box(label)
    expect box.x >= 0.0 and box.x + box.width <= 320.0 and box.height >= 24.0
    expect box.y < first.y + first.height
  }
}
