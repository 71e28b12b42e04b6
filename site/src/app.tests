import test_tabs { css, open_tab }
import ./helpers { choose, listed, open_shelf, shelf_counts }

with test_tabs

test "every palette is on one of the three shelves" {
  tab = open_tab("/")
  expect shelf_counts(tab) == ["34", "9", "17"]
  expect listed(tab).size == 34 and listed(tab).has("Inkwell")
  open_shelf(tab, "Near misses")
  expect listed(tab).size == 9
  open_shelf(tab, "Rejected")
  expect listed(tab).size == 17 and listed(tab).has("Sherbet")
  choose(tab, "Sherbet")
  expect tab.texts(css(".tile[aria-pressed=true] strong")) == ["Sherbet"]
}

test "a phone shows one pane at a time, and choosing a palette opens its preview" {
  tab = open_tab("/")
  tab.resize(375, 740)
  expect not tab.is_visible(css(".sample")) and not tab.overflows_horizontally(css(".library-pane"))
  choose(tab, "Inkwell")
  expect tab.is_visible(css(".sample")) and not tab.overflows_horizontally(css(".preview-pane"))
  tab.click("Show Your page")
  expect tab.is_visible("Remove Card") and not tab.overflows_horizontally(css(".brief-pane"))
}

test "random use doesn't break the page" {
  set_time_limit(120s)
  open_tab("/").run_random_steps(80)
}
