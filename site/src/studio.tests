import json
import test_tabs { BrowserTab, css, open_blank_tab, open_tab, role, wait }
import ./helpers {
  assigned, choose, color_of, colors_of, enter, fix, fixed, lock, paste, pick, previewed,
  stored_project,
}
import ./role_names { role_named, wish }
import ./swaps { Pick }

with test_tabs

const unreadable_notice = "Your saved work couldn't be read, so this is a fresh project."

test "the project is still there after a reload" {
  tab = open_tab("/")
  enter(tab, "Brand color", "#123456")
  pick(tab, "Start from", "Just text on a page")
  choose(tab, "Inkwell")
  tab.click("#123456 for Body text")
  tab.reload()
  expect assigned(tab) == ["#fbfbfd", "#123456"]
}

test "a project that was saved with one set of swaps has them in its palette and its mood" {
  tab = open_blank_tab()
  tab.store(
    :local,
    "project",
    `{"brief":{"brand":{"red":194,"green":65,"blue":12},"roles":[`
      + `{"name":"Page","kind":"background","is_brand":false},`
      + `{"name":"Body text","kind":"text","is_brand":false}],`
      + `"pairs":[{"front":1,"back":0,"target":45}]},"mood":"dark","chosen":"Inkwell","wishes":[`
      + `{"role":0,"color":{"red":60,"green":74,"blue":166}},`
      + `{"role":1,"color":{"red":227,"green":231,"blue":243}}]}`,
  )

  tab.visit("/")
  expect assigned(tab) == ["#3c4aa6", "#e3e7f3"]
  tab.click("Prefer light")
  expect assigned(tab) == ["#fbfbfd", "#14162b"] and tab.is_disabled("Reset")
  tab.reload()
  tab.click("Prefer dark")
  expect assigned(tab) == ["#3c4aa6", "#e3e7f3"]
  choose(tab, "Honey Jar")
  expect tab.is_disabled("Reset")
}

test "a role that was locked in the first kind of save is still locked" {
  text = `{"brief":{"brand":{"red":0,"green":0,"blue":0},"pairs":[],`
    + `"roles":[{"name":"Page","kind":"background","is_brand":true}]}}`
  expect json.decode<Project>(text).brief.roles[0].lock == :brand
}

test "a project that was saved before there were fixed colors has none, and keeps its locks" {
  tab = open_blank_tab()
  swaps = `[{"role":0,"color":{"red":227,"green":231,"blue":243}}]`
  tab.store(
    :local,
    "project",
    `{"stet_version":2,"brief":{"brand":{"red":18,"green":52,"blue":86},"roles":[`
      + `{"name":"Page","kind":"background","is_brand":false},`
      + `{"name":"Body text","kind":"text","is_brand":true}],`
      + `"pairs":[{"front":1,"back":0,"target":45}]},"mood":"light","chosen":"Inkwell","swaps":[`
      + `[{"palette":"Inkwell","mood":"light"},{"picks":`
      + swaps
      + `,"wishes":`
      + swaps
      + `}]]}`,
  )

  tab.visit("/")
  expect assigned(tab) == ["#e3e7f3", "#123456"] and fixed(tab).is_empty()
  tab.click("Reset")
  tab.reload()
  expect assigned(tab) == ["#fbfbfd", "#123456"] and tab.texts(css(".lock")) == ["", "Brand"]
}

test "undo brings back a removed role with its pairs, and redo removes it again" {
  tab = open_tab("/")
  expect tab.is_disabled("Undo")
  tab.click("Remove Card")
  tab.press("ctrl+z")
  expect tab.is_visible("Body text on Card, 7")
  tab.click("Redo")
  expect not tab.is_visible("Body text on Card, 7") and tab.is_disabled("Redo")
}

test "each drag of the color picker is one step" {
  tab = open_tab("/")
  for drag in [["#111111", "#222222"], ["#333333", "#444444"]] {
    for hex in drag { tab.type("Pick the brand color", hex) }
    wait(3s)
  }

  tab.click("Undo")
  expect tab.value("Brand color") == "#222222"
  tab.click("Undo")
  expect tab.value("Brand color") == "#c2410c" and tab.is_disabled("Undo")
}

test "another change ends a drag" {
  tab = open_tab("/")
  tab.type("Pick the brand color", "#111111")
  tab.click("Remove Card")
  tab.type("Pick the brand color", "#222222")
  tab.click("Undo")
  expect tab.value("Brand color") == "#111111" and not tab.is_visible("Remove Card")
}

test "two tabs share the project, and neither undoes the other's work" {
  (first, second) = (open_tab("/"), open_tab("/"))
  first.click("Remove Card")
  enter(second, "Brand color", "#123456")
  expect first.value("Brand color") == "#123456" and first.is_disabled("Undo")
  expect not second.is_visible("Remove Card")
}

test "a damaged save gives a fresh project, and says so" {
  tab = open_blank_tab()
  tab.store(
    :local,
    "project",
    `{"brief":{"brand":{"red":0,"green":0,"blue":0},"roles":[],"pairs":[]}}`,
  )
  tab.visit("/")
  expect tab.value("Brand color") == "#c2410c"
  expect tab.is_visible(unreadable_notice)
}

test "the page goes on working when nothing can be saved" {
  tab = open_tab("/")
  has_earlier_save = each(false, true)
  if has_earlier_save { tab.click("Prefer dark") }
  tab.set_storage_full(true)
  tab.click("Remove Card")
  tab.type("Pick the brand color", "#123456")
  expect tab.value("Brand color") == "#123456" and not tab.is_visible("Remove Card")
  tab.click("Remove Link")
  expect tab.value("Brand color") == "#123456" and not tab.is_visible("Remove Link")
  tab.click("Undo")
  expect tab.is_visible("Remove Link") and not tab.is_visible("Remove Card")
}

test "no other edit changes the brand color, on the page or in what's saved" {
  set_time_limit(120s)
  tab = open_tab("/")
  enter(tab, "Brand color", "#123456")
  always(
    () => tab.value("Brand color") == "#123456",
    () => {
      pick(tab, "Start from", "Article, at AAA")
      pick(tab, "Add", "Button")
      enter(tab, "Name of Button", "Order")
      tab.click("Lock Order to the brand color")
      tab.click("Order on Aside, not marked")
      tab.click("3:1 Large text, icons and buttons")
      tab.click("Remove Link")
      choose(tab, "Inkwell")
      tab.click("#123456 for Body text")
      tab.click("Prefer dark")
      paste(tab, "#123457 #fff #eee")
      tab.click("Undo")
      tab.click("Redo")
    },
  )

  tab.reload()
  expect tab.value("Brand color") == "#123456"
  expect colors_of(tab, ["Title", "Order"]) == ["#123456", "#123456"]
}

// A tab that's frozen doesn't hear what another saves.
fn save_unheard(tab: BrowserTab, make_change: fn(edit Project)) {
  var newer = json.try_decode<Project>(tab.stored(:local, "project") else "") else Project()
  make_change(edit newer)
  tab.hide()
  tab.store(:local, "project", json.encode(newer), is_heard: false)
  tab.show()
}

fn remove_card_unheard(tab: BrowserTab) {
  save_unheard(tab, it => it.remove_role(role_named(it.brief, "Card")))
}

test "no other edit changes a fixed color, on the page or in what's saved" {
  set_time_limit(120s)
  tab = open_tab("/")
  for hex in ["#123456", "#ffffff"] { fix(tab, hex) }
  always(
    () => tab.value("Fixed color 1") == "#123456" and tab.value("Fixed color 2") == "#ffffff",
    () => {
      pick(tab, "Start from", "Article, at AAA")
      lock(tab, "Link", "#123456")
      enter(tab, "Brand color", "#123456")
      tab.type("Pick the brand color", "#703070")
      tab.click("Remove Aside")
      choose(tab, "Inkwell")
      tab.click("Fixed color #ffffff for Page")
      paste(tab, "#123456 #fff #eee")
      tab.click("Undo")
      tab.click("Redo")
    },
  )

  tab.reload()
  expect fixed(tab) == ["#123456", "#ffffff"] and color_of(tab, "Link") == "#123456"
}

test "a tab that slept through a change of the brand color doesn't put the old one back" {
  set_time_limit(120s)
  tab = open_tab("/")
  tab.click("Remove Link")
  tab.click("Remove Icon")
  tab.click("Undo")
  save_unheard(tab, it => it.brief.set_brand(color.rgb(0x123456)))
  step = each("Remove Card", "Undo", "Redo")
  tab.click(step)
  tab.reload()
  expect tab.value("Brand color") == "#123456"
  expect tab.is_visible("Remove Card") == (step != "Remove Card")
  expect tab.is_visible("Remove Icon") and not tab.is_visible("Remove Link")
}

test "a tab that slept while the roles changed doesn't act on the wrong one" {
  tab = open_tab("/")
  remove_card_unheard(tab)
  tab.click("Remove Link")
  expect tab.is_visible("The roles were changed in another tab. Please try that again.")
  expect tab.is_visible("Remove Link") and tab.is_visible("Remove Icon")
  expect not tab.is_visible("Remove Card")
}

test "a tab that slept while the fixed colors changed doesn't lose them, or act on the wrong one" {
  set_time_limit(120s)
  tab = open_tab("/")
  for hex in ["#111111", "#222222", "#333333"] { fix(tab, hex) }
  save_unheard(tab, it => it.brief.remove_fixed(0))
  tab.click(each("Remove #222222", "Remove #333333", "Add White", "Remove Card"))
  expect tab.is_visible("The fixed colors were changed in another tab. Please try that again.")
  tab.reload()
  expect fixed(tab) == ["#222222", "#333333"]
}

test "a new brand color keeps what another tab did while this one slept" {
  set_time_limit(120s)
  tab = open_tab("/")
  remove_card_unheard(tab)
  enter(tab, each("Brand color", "Pick the brand color"), "#123456")
  expect tab.value("Brand color") == "#123456" and not tab.is_visible("Remove Card")
  tab.click("Undo")
  expect tab.value("Brand color") == "#c2410c" and not tab.is_visible("Remove Card")
}

test "a tab that slept swaps and resets in the set that it shows, and in no other" {
  set_time_limit(120s)
  tab = open_tab("/")
  choose(tab, "Honey Jar")
  tab.click("#8f5b12 for Heading")
  theirs =
    each(Owner { palette: "Honey Jar", mood: :dark }, Owner { palette: "Inkwell", mood: :light })

  pick = wish(Project().brief, "Icon", color.rgb(0xc2410c))
  save_unheard(tab, it => {
    it.prefer(theirs.mood)
    start = scheme.find(it.brief, [0xffffff, 0xeeeeee, 0].map(code => color.rgb(u32(code))))
    it.swap(theirs, pick, it.arranged(theirs, start else panic("it's readable")))
  })

  step = each("#38260f for Icon", "Reset")
  tab.click(step)
  kept = stored_project(tab).swaps
  expect kept.get(theirs)?.picks == [Pick { wish: pick }]
  expect kept.get(Owner { palette: "Honey Jar", mood: :light })?.picks.size
    == if step == "Reset" { none } else { some(2) }
}

test "a click that makes no swap in what a tab shows changes nothing, though that tab slept" {
  set_time_limit(120s)
  tab = open_tab("/")
  choose(tab, "Honey Jar")
  before = stored_project(tab)
  tab.click("#8f5b12 for Heading")
  theirs = stored_project(tab)
  tab.click("Undo")
  expect stored_project(tab) == before

  // This tab still shows Heading in #38260f.
  save_unheard(tab, it => it = copy theirs)
  tab.click("#38260f for Heading")
  expect stored_project(tab) == theirs
}

test "a swap doesn't hold a role in a color that another tab reset while this one slept" {
  set_time_limit(120s)
  tab = open_tab("/")
  choose(tab, "Honey Jar")
  tab.click("#8f5b12 for Heading")
  save_unheard(tab, it => it.reset(Owner { palette: "Honey Jar", mood: :light }))
  tab.click("#38260f for Icon")
  expect colors_of(tab, ["Heading", "Icon"]) == ["#38260f", "#38260f"]
}

test "a swap in a pasted palette that another tab has removed doesn't reach the next one" {
  tab = open_tab("/")
  paste(tab, "#fff #eee #123")
  save_unheard(tab, it => it.remove_own_colors())
  tab.click("#112233 for Link")
  paste(tab, "#fff #ddd #123")
  expect tab.is_disabled("Reset")
}

test "a pasted palette isn't lost when its tab slept while the roles changed" {
  tab = open_tab("/")
  tab.click("Try your own")
  tab.type("Hex codes", "#fff #eee #123")
  remove_card_unheard(tab)
  tab.click("Judge it")
  expect tab.is_visible("The roles were changed in another tab. Please try that again.")
  expect tab.count(css("dialog[open]")) == 1 and tab.value("Hex codes") == "#fff #eee #123"
  tab.click("Judge it")
  expect previewed(tab) == ["Your palette"]
}

// The pane that shows, any open dialog, and the text field that has the focus.
fn whereabouts(tab: BrowserTab) -> (Text?, Int, Int) {
  (
    tab.attribute(css("main"), "class"),
    tab.count(css("dialog[open]")),
    tab.count(css("input:focus")),
  )
}

test "a refused edit leaves her where she was, and works when she tries it again" {
  set_time_limit(120s)
  steps: List<Text> = each(
    ["Try your own", "Judge it"],
    ["Try your own", "Remove it"],
    ["Add", role(:menuitem, "Icon")],
    ["Start from", role(:menuitem, "Just text on a page")],
    [css(".tile", showing: "Inkwell")],
    ["Prefer dark"],
    ["Lock Link to the brand color"],
    ["Link on Page, 4.5", "Unmark this pair"],
  )

  var project = Project()
  project.own_colors = library.parse_colors("#fff #eee #123")
  tab = open_blank_tab()
  tab.store(:local, "project", json.encode(project))
  tab.visit("/")
  for step in steps[..steps.size - 1] { tab.click(step) }
  (pane, dialogs, _) = whereabouts(tab)

  remove_card_unheard(tab)
  theirs = tab.stored(:local, "project")
  tab.click(steps[steps.size - 1])
  expect tab.stored(:local, "project") == theirs and whereabouts(tab) == (pane, dialogs, 0)

  for step in steps[dialogs..] { tab.click(step) }
  expect tab.stored(:local, "project") != theirs
}

test "whatever is saved, and whenever it comes, she either has her brand color or is told" {
  set_time_limit(120s)
  var project = Project()
  project.brief.set_brand(color.rgb(0x123456))
  (good, bad) = each(
    (`"light"`, `"dark"`),
    (`"light"`, `"dusk"`),
    (`"icon"`, `"border"`),
    (`"target":45`, `"target":450`),
    (`"pairs":`, ""),
  )

  text = json.encode(project).replace(good, bad)
  tab = open_tab("/")
  tab.store(:local, "project", text)
  if each(false, true) { tab.reload() }
  expect tab.is_visible(unreadable_notice) == (tab.value("Brand color") != "#123456")
  enter(tab, "Brand color", "#123456")
  expect not tab.is_visible(unreadable_notice)
}
