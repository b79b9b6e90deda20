// Word of one tab's saves reaches another a moment later, or never if that one is asleep.
import test_tabs { BrowserTab, css, open_blank_tab, open_tab, wait }
import ./reading { cages, hatch_both, jars, rename, shelve, skip_days, time_shown }
import ./sound/quiet { QuietSpeaker }
import ./sound/speaker { Speaker }

with test_tabs, Speaker = QuietSpeaker {}

// Each of the two has its own copy of the storage, as in Chromium. `agreed` is what both last held.
data Tabs { a: BrowserTab, b: BrowserTab, agreed: Map<Text, Text> }

fn storage_of(tab: BrowserTab) -> Map<Text, Text> {
  Map.of(tab.stored_keys(:local), key => (key, tab.stored(:local, key) else ""))
}

fn open_copy(stored: Map<Text, Text>, browser: Str) -> BrowserTab {
  tab = open_blank_tab(browser: browser)
  for key, text in stored { tab.store(:local, key, text) }
  tab.visit("/")
  tab
}

fn Tabs.new(a: BrowserTab) -> Tabs {
  agreed = storage_of(a)
  Tabs { a, b: open_copy(agreed, "b"), agreed }
}

// Each gets what the other has written. Where both wrote, A was the later.
fn Tabs.exchange(edit self, a_hears: Bool = true) {
  (in_a, in_b) = (storage_of(@a), storage_of(@b))
  for key in Set.of(@agreed.keys() + in_a.keys() + in_b.keys()) {
    if in_a.get(key) != @agreed.get(key) {
      @b.store(:local, key, in_a.get(key))
    } else if in_b.get(key) != @agreed.get(key) {
      @a.store(:local, key, in_b.get(key), is_heard: a_hears)
    }
  }

  @agreed = storage_of(@a)
}

fn is_paused(tab: BrowserTab) -> Bool { tab.texts(css(".play")) == ["Listen"] }

test "a name or a new game from one tab stands, though the other is passing midnight" {
  set_time_limit(120s)
  first = open_tab("/")
  skip_days(first, 1)
  var tabs = Tabs(first)
  tabs.a.click("30 days a minute")
  tabs.a.click("Listen")

  // A day takes two seconds.
  wait(each(1960ms, 2000ms, 2040ms))
  tabs.exchange()
  starts_over = each(false, true)
  if starts_over {
    tabs.b.click("Start over…")
    tabs.b.click("Start over")
  } else {
    rename(tabs.b, "Ember", "Old Copper")
  }

  wait(80ms)
  tabs.exchange(a_hears: each(true, false))
  wait(80ms)
  for is_reloaded in [false, true] {
    for tab in [tabs.a, tabs.b] {
      if is_reloaded { tab.reload() }
      expect is_paused(tab) and cages(tab).starts_with("Old Copper") != starts_over
      expect (time_shown(tab) == "Day 12 21:00") == starts_over
    }
  }
}

test "a tab that slept through five days acts on the latest game" {
  set_time_limit(120s)
  (button, time, shade) = each(
    ("Leave open", "Day 19 00:00", "Daylight 06:00–18:00"),
    ("Skip to midnight", "Day 20 00:00", "No daylight"),
    ("Listen", "Day 19 00:24", "No daylight"),
  )

  first = open_tab("/")
  hatch_both(first)
  var tabs = Tabs(first)
  shelve(tabs.b, ["Wick"])
  skip_days(tabs.b, 5)
  tabs.exchange(a_hears: false)
  first.click(button)
  wait(1s)
  first.reload()
  expect time_shown(first) == time and jars(first) == "Wick - - - - -"
  expect first.texts(css(".setting"))[0] == shade
}
