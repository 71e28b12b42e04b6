import test_tabs { css, open_tab }
import ./helpers { choose, listed, open_shelf, shelf_counts }

with test_tabs

test "every palette is on one of the three shelves" {
  tab = open_tab("/")
  expect shelf_counts(tab) == ["34", "9", "17"]
  expect listed(tab).size == 34 and listed(tab).has("Inkwell")
  open_shelf(tab, "Near misses")
  expect listed(tab).size == 9
  open_shelf(tab, "Rejected")
  expect listed(tab).size == 17 and listed(tab).has("Sherbet")
  choose(tab, "Sherbet")
  expect tab.texts(css(".tile[aria-pressed=true] strong")) == ["Sherbet"]
}
