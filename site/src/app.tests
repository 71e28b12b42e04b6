import test_tabs { css, open_tab, role }
import ./helpers {
  borrowers, choose, enter, fix, listed, lock, open_shelf, paste, readings, shelf_counts,
}

with test_tabs

test "every palette is on one of the three shelves" {
  tab = open_tab("/")

  // These counts come from a separate program, which tried every page, card and nudge.
  expect shelf_counts(tab) == ["34", "11", "15"]
  expect listed(tab).size == 34 and listed(tab).has("Inkwell")
  open_shelf(tab, "Near misses")
  expect listed(tab).size == 11
  open_shelf(tab, "Rejected")
  expect listed(tab).size == 15 and listed(tab).has("Sherbet")
  choose(tab, "Sherbet")
  expect tab.texts(css(".tile[aria-pressed=true] strong")) == ["Sherbet"]
}

test "the palettes that allow a dark page come first, and are counted" {
  tab = open_tab("/")
  expect tab.count(css(".about strong")) == 0
  tab.click("Prefer dark")
  expect tab.texts(css(".about strong"))
    == ["Your brand color and targets leave a dark page in only 6."]
  expect listed(tab)[..6].sorted()
    == ["Inkwell", "Neon Alley", "Plum Wine", "Polar Night", "Racing Green", "Velvet Seat"]
}

test "a phone shows one pane at a time, and choosing a palette opens its preview" {
  tab = open_tab("/")
  tab.resize(375, 740)
  expect not tab.is_visible(css(".sample")) and not tab.overflows_horizontally(css(".library-pane"))
  choose(tab, "Inkwell")
  expect tab.is_visible(css(".sample")) and not tab.overflows_horizontally(css(".preview-pane"))
  tab.click("Show Your page")
  expect tab.is_visible("Remove Card") and not tab.overflows_horizontally(css(".brief-pane"))
}

test "the longest names fit on a small phone, wherever they're shown" {
  set_time_limit(120s)
  letter = each("W", "色")
  tab = open_tab("/")
  for at, name in ["Page", "Card", "Body text", "Button"] {
    enter(tab, "Name of {name}", "{letter.repeat(brief.max_name_length - 1)}{at}")
  }

  tab.resize(320, 640)
  tab.click("Show Your page")
  expect not tab.overflows_horizontally(css(".brief-pane"))
  tab.click(css("li:nth-child(2) .pair"))
  panel = tab.bounding_box(css(".targets"))
  expect panel.x + panel.width <= 320.0 and not tab.overflows_horizontally(css(".targets"))
  tab.press("escape")

  tab.click("Show Preview")
  for detail in ["Colors", "Contrast", "CSS"] {
    tab.click(role(:tab, detail))
    expect not tab.overflows_horizontally(css(".preview-pane"))
  }

  tab.click("Show Palettes")
  open_shelf(tab, "Rejected")
  choose(tab, "Sherbet")
  expect not tab.overflows_horizontally(css(".preview-pane"))
}

test "four fixed colors and the largest palette fit on a small phone" {
  set_time_limit(120s)
  tab = open_tab("/")
  for hex in ["#ffffff", "#000000", "#0f766e", "#f5f0e6"] { fix(tab, hex) }
  lock(tab, "Icon", "#0f766e")
  enter(tab, "Name of Body text", "W".repeat(brief.max_name_length))
  paste(tab, "555 666 777 888 999 aaa bbb ccc")
  tab.resize(320, 640)
  expect tab.has_text(css(".borrowers"), "WWW")
  for (label, pane) in [("Preview", "preview"), ("Palettes", "library"), ("Your page", "brief")] {
    tab.click("Show {label}")
    expect not tab.overflows_horizontally(css(".{pane}-pane"))
  }

  for at in 1..=4 { expect not tab.overflows_horizontally("Fixed color {at}") }
}

test "every tooltip can be had by keyboard" {
  tab = open_tab("/")
  tab.click(role(:tab, each("Colors", "Contrast", "CSS")))

  // The sample's tooltips name a pair and its ratio, as the contrast table does.
  expect tab.count(css("[data-tip]:is(button, input)")) > 0
  expect tab.count(css("[data-tip]:not(button, input, .sample *)")) == 0
}

test "random use doesn't break the page" {
  set_time_limit(120s)
  open_tab("/").run_random_steps(80)
}

test "random use doesn't break a page that has fixed colors" {
  set_time_limit(120s)
  tab = open_tab("/")
  for hex in ["#ffffff", "#000000", "#0f766e"] { fix(tab, hex) }
  lock(tab, "Icon", "#0f766e")
  tab.run_random_steps(80)
}

test "README.md's example runs as it's shown" {
  set_time_limit(120s)
  tab = open_tab("/")
  enter(tab, "Brand color", "#1877f2")
  expect shelf_counts(tab)[0] == "0"
  tab.click("Add Black")
  expect shelf_counts(tab)[0] == "59"
  choose(tab, "Honey Jar")
  expect borrowers(tab) == ["Button label"]
  expect readings(tab).has("Button label on Button 4.95 ≥ 4.5")
  tab.click(role(:tab, "Colors"))
  tab.click("#8f5b12 for Heading")
  tab.click(role(:tab, "CSS"))
  tab.click("Copy code")
  variables = """
    :root \{
      --page: #fffaeb;
      --card: #fbe7b0;
      --heading: #8f5b12;
      --body-text: #38260f;
      --link: #8f5b12;
      --icon: #1877f2;
      --button: #1877f2;
      --button-label: #000000;
    }
    """

  expect (tab.copied() else "").starts_with(variables)
}
