import test_tabs { BrowserTab, css }

// The numbers of readable palettes, near misses and rejected palettes.
pub fn shelf_counts(tab: BrowserTab) -> List<Text> { tab.texts(css("#shelves [role=tab] .badge")) }

pub fn open_shelf(tab: BrowserTab, label: Str) { tab.click(css("[role=tab]", showing: label)) }

pub fn choose(tab: BrowserTab, palette: Str) { tab.click(css(".tile", showing: palette)) }

pub fn listed(tab: BrowserTab) -> List<Text> { tab.texts(css(".tile strong")) }
