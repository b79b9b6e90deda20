// Word of one tab's saves reaches another a moment later, or never if that one is asleep. These
// let a test say when it does.
import test_tabs { BrowserTab, open_blank_tab }

// Each of the two has its own copy of the storage, as in Chromium. `agreed` is what both last held.
pub data Tabs { a: BrowserTab, b: BrowserTab, agreed: Map<Text, Text> }

pub fn storage_of(tab: BrowserTab) -> Map<Text, Text> {
  Map.of(tab.stored_keys(:local), key => (key, tab.stored(:local, key) else ""))
}

pub fn open_copy(stored: Map<Text, Text>, browser: Str) -> BrowserTab {
  tab = open_blank_tab(browser: browser)
  for key, text in stored { tab.store(:local, key, text) }
  tab.visit("/")
  tab
}

pub fn Tabs.new(a: BrowserTab) -> Tabs {
  agreed = storage_of(a)
  Tabs { a, b: open_copy(agreed, "b"), agreed }
}

// Each gets what the other has written. Where both wrote, A was the later. A tab that doesn't hear
// of it is one that slept.
pub fn Tabs.exchange(edit self, a_hears: Bool = true, b_hears: Bool = true) {
  (in_a, in_b) = (storage_of(@a), storage_of(@b))
  for key in Set.of(@agreed.keys() + in_a.keys() + in_b.keys()) {
    if in_a.get(key) != @agreed.get(key) {
      @b.store(:local, key, in_a.get(key), is_heard: b_hears)
    } else if in_b.get(key) != @agreed.get(key) {
      @a.store(:local, key, in_b.get(key), is_heard: a_hears)
    }
  }

  @agreed = storage_of(@a)
}
