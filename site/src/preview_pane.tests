// The ratios here were worked out separately, from WCAG's formula.
import test_tabs { css, open_tab }
import ./helpers {
  choose, enter, listed, open_shelf, paint, paste, pick, readings, set_target, shelf_counts,
}

with test_tabs

test "the table has the ratio of every marked pair" {
  tab = open_tab("/")
  choose(tab, "Inkwell")
  expect tab.is_visible("Meets every target")
  expect readings(tab) == [
    "Card on Page 1.19 ≥ 1.1",
    "Heading on Page 17.22 ≥ 4.5",
    "Heading on Card 14.40 ≥ 4.5",
    "Body text on Page 17.22 ≥ 7",
    "Body text on Card 14.40 ≥ 7",
    "Link on Page 7.46 ≥ 4.5",
    "Link on Card 6.24 ≥ 4.5",
    "Icon on Page 7.46 ≥ 3",
    "Icon on Card 6.24 ≥ 3",
    "Button on Page 5.01 ≥ 3",
    "Button label on Button 5.01 ≥ 4.5",
  ]

  // The last specimen is a near-white bar on the brand color.
  specimen = css(`.specimen[style^="color: rgb(251, 251, 253)"]`)
  expect tab.attribute(specimen, "style")?.ends_with("background-color: rgb(194, 65, 12);") == true
}

test "the sample and the thumbnail are painted in the colors that were judged" {
  tab = open_tab("/")
  choose(tab, "Inkwell")
  for (selector, hex) in [
    (".background", "#fbfbfd"),
    (".at-hero .as-heading", "#14162b"),
    (".at-hero .as-link", "#3c4aa6"),
    (".at-hero .as-button", "#c2410c"),
    (".at-hero .as-button .as-text", "#fbfbfd"),
    (".as-card:first-child", "#e3e7f3"),
    (".at-vases > .as-text", "#14162b"),
    ("[aria-pressed=true] .thumbnail", "#fbfbfd"),
    ("[aria-pressed=true] .title", "#14162b"),
    ("[aria-pressed=true] .pill", "#c2410c"),
    ("[aria-pressed=true] .pill span", "#fbfbfd"),
    ("[aria-pressed=true] .inset", "#e3e7f3"),
    ("[aria-pressed=true] .inset u", "#3c4aa6"),
  ] {
    expect paint(tab, selector) == hex
  }

  expect tab.attribute(css(".at-vases .as-link"), "data-tip") == "Link on Card, 6.24"
}

test "a second background is drawn in its own color, with only what's marked on it" {
  tab = open_tab("/")
  pick(tab, "Start from", "Shop with a footer")
  choose(tab, "Inkwell")
  expect paint(tab, ".background:last-child") == "#14162b"
  expect paint(tab, ".at-band > .as-text") == "#fbfbfd"
  expect tab.count(css(".at-band .as-heading")) == 0
}

test "a near miss names its change, and is shown with it" {
  tab = open_tab("/")
  open_shelf(tab, "Near misses")
  choose(tab, "Old Atlas")
  expect tab.texts(css(".tile[aria-pressed=true] small")) == ["1.7 points lighter"]
  expect tab.is_visible("Change #f3e9d2 to #f9efd8, 1.7 points lighter.")
  expect paint(tab, ".change .swatch:first-child") == "#f3e9d2"
  expect paint(tab, ".change .swatch:last-child") == "#f9efd8"
  expect paint(tab, ".background") == "#f9efd8"
  expect paint(tab, ".at-hero .as-button") == "#c2410c"
  expect not tab.is_visible("Meets every target")
}

test "a palette that only works with its yellow washed out is rejected" {
  tab = open_tab("/")
  open_shelf(tab, "Rejected")

  // The yellow would have to become #fff0a9, which loses 7.2 points of chroma, and then #fffbe5.
  expect listed(tab).has("Arcade Carpet") and shelf_counts(tab) == ["34", "11", "15"]
  enter(tab, "Brand color", "#635bff")
  expect listed(tab).has("Arcade Carpet") and shelf_counts(tab) == ["6", "34", "20"]

  // Some nudge does work, so the page mustn't say that none does.
  choose(tab, "Arcade Carpet")
  for selector in [".library-pane .about", ".reason .hint"] {
    expect tab.has_text(css(selector), "not counting changes that would wash a color out.")
  }
}

test "a nudge may lose a little chroma" {
  (brand, palette, change) = each(
    ("#635bff", "Campfire", "Change #ffeccc to #fffaf1"),
    ("#0f766e", "Arcade Carpet", "Change #ffe14d to #ffea86, 2.3 points lighter."),
  )

  tab = open_tab("/")
  enter(tab, "Brand color", brand)
  open_shelf(tab, "Near misses")
  choose(tab, palette)
  expect tab.texts(css(".rescue strong"))[0].starts_with(change)
}

test "a larger nudge of another color is offered in place of one that washes out" {
  tab = open_tab("/")
  pick(tab, "Start from", "Just text on a page")
  enter(tab, "Brand color", "#707070")
  tab.click("Lock Body text to the brand color")
  paste(tab, "#ffe14d #dddddd")
  expect tab.texts(css(".rescue strong")) == ["Change #dddddd to #f4f4f4, 6.9 points lighter."]
}

test "a rejected palette has no sample, and names the pair that's out of reach" {
  tab = open_tab("/")
  expect tab.count(css(".sample")) == 1
  open_shelf(tab, "Rejected")
  choose(tab, "Sherbet")
  expect tab.count(css(".sample")) == 0 and tab.count(css(".thumbnail")) == 0
  expect tab.texts(css(".reason p"))[0]
    == "Body text on Card needs 7. The most it can have is 4.82, with #c2410c on #fff5f0."
}

test "targets that only fail together are listed together" {
  tab = open_tab("/")

  // Only Beach Hut's darkest color is dark enough for a white button, and the card needs another.
  enter(tab, "Brand color", "#ffffff")
  tab.click("Button on Card, not marked")
  tab.click("3:1 Large text, icons and buttons")
  for name in ["Heading", "Body text", "Link", "Icon", "Button label"] {
    tab.click("Remove {name}")
  }

  open_shelf(tab, "Rejected")
  choose(tab, "Beach Hut")
  expect tab.texts(css(".reason li"))
    == ["Card on Page needs 1.1", "Button on Page needs 3", "Button on Card needs 3"]
}

test "the CSS has the colors that are shown" {
  tab = open_tab("/")
  pick(tab, "Start from", "Just text on a page")
  choose(tab, "Inkwell")
  tab.click("#3c4aa6 for Body text")
  enter(tab, "Name of Page", "Page */")
  tab.click("CSS")
  tab.click("Copy code")
  expect tab.copied() == """
    :root \{
      --page: #fbfbfd;
      --body-text: #3c4aa6;
    }

    /* Body text on Page * /: 7.46, needs 4.5 */
    """
}

test "a pale color can be nudged to pure white" {
  tab = open_tab("/")
  pick(tab, "Start from", "Just text on a page")
  set_target(tab, "Body text on Page, 4.5", "21")
  paste(tab, "#000000 #fff3c9")
  expect tab.is_visible("Change #fff3c9 to #ffffff, 3.7 points lighter.")
}
