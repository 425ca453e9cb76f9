// The helpers that the page's tests share. Those of the rules' tests are in rules/small.tests.
import json
import test_tabs { BrowserTab }
import ./rules/design { Design }

// Saves a design as another tab would. With `is_heard: false`, this tab misses that, as a frozen
// one may.
pub fn store_design(tab: BrowserTab, design: Design, is_heard: Bool = true) {
  store_text(tab, json.encode(design), is_heard: is_heard)
}

pub fn stored_design(tab: BrowserTab) -> Design? { json.try_decode<Design>(try stored_text(tab)) }

// Puts any text in the saved design's place. With none, the page is back at the example.
pub fn store_text(tab: BrowserTab, text: Str?, is_heard: Bool = true) {
  tab.store(:local, "design", text, is_heard: is_heard)
}

pub fn stored_text(tab: BrowserTab) -> Text? { tab.stored(:local, "design") }
