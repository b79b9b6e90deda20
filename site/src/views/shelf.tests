// What the jars show, and the moves to and from them.
import test_tabs { BrowserTab, css, open_tab }
import ../sound/quiet { QuietSpeaker }
import ../sound/speaker { Speaker }
import ../testing/playing { hatch_both, listen, move_in, shelve, skip_days, start_over, swap }
import ../testing/reading { bars, cages, has_dialog, jars, sung }

with test_tabs, Speaker = QuietSpeaker {}

fn next_songs(tab: BrowserTab) -> List<Text> { tab.texts(css(".next-song span")) }

test "a nymph goes to the first empty jar, which shows it until the keeper starts over" {
  set_time_limit(120s)
  tab = open_tab("/")
  expect tab.texts(css(".jar p")) == List.filled(6, "Empty jar")
  hatch_both(tab)
  shelve(tab, ["Bramble", "Dusk"])
  expect tab.is_visible("Dusk goes to jar 2.")
  tab.reload()
  expect jars(tab) == "Bramble Dusk - - - -" and tab.count(css(".jar .insect")) == 2
  expect tab.texts(css(".jar .kind")) == ["Cicada", "Katydid"]
  expect tab.texts(css(".jar .traits")) == ["day 23 h 56 song 3 h 53", "day 23 h 53 song 3 h 36"]
  expect next_songs(tab) == ["day 14 at 10:05", "day 14 at 22:11"]
  expect tab.texts(css(".nymphs b")) == ["Fennel", "Wick", "Clover", "Hazel", "Sedge", "Minnow"]

  start_over(tab)
  expect jars(tab) == "- - - - - -"
}

test "a shelved clock runs on, and once its song would have begun the jar gives the next" {
  set_time_limit(120s)
  tab = open_tab("/")
  hatch_both(tab)
  shelve(tab, ["Bramble"])
  listen(tab, 10)
  expect next_songs(tab) == ["day 14 at 10:05"]
  listen(tab, 1)
  expect next_songs(tab) == ["day 15 at 10:01"]
  skip_days(tab, 2)
  expect next_songs(tab) == ["day 16 at 09:57"]
}

test "no nymph can be shelved once the six jars are full" {
  set_time_limit(120s)
  tab = open_tab("/")
  hatch_both(tab)
  shelve(tab, ["Bramble", "Fennel", "Wick", "Clover", "Dusk"])
  expect tab.is_enabled("Shelve Sedge")
  shelve(tab, ["Hazel"])
  expect tab.is_disabled("Shelve Sedge") and jars(tab) == "Bramble Fennel Wick Clover Dusk Hazel"
  expect tab.has_text(css(".katydid-tray .caption"), "The shelf is full.")
}

test "a singer that's replaced goes to the first empty jar unasked, and comes back on its own time" {
  set_time_limit(120s)
  tab = open_tab("/")
  hatch_both(tab)
  move_in(tab, "Bramble", "Ember")
  expect not has_dialog(tab) and jars(tab) == "Ember - - - - -"
  expect tab.texts(css(".forecast [data-day='15'] .total")) == ["14 h 36"]
  expect next_songs(tab) == ["day 14 at 15:19"]
  for next_song in ["day 15 at 15:54", "day 16 at 16:29", "day 17 at 17:04"] {
    skip_days(tab, 1)
    expect next_songs(tab) == [next_song]
  }

  expect [14, 15, 16].map(day => sung(tab, day, 0)) == [[(605, 838)], [(601, 834)], [(597, 830)]]

  swap(tab, "Ember", "Bramble")
  expect not has_dialog(tab) and jars(tab) == "Bramble - - - - -"
  tab.reload()
  skip_days(tab, 1)
  undisturbed = open_tab("/", browser: "elsewhere")
  skip_days(undisturbed, 6)
  expect sung(tab, 17, 0) == [(1024, 1229)] and sung(undisturbed, 17, 0) == [(1024, 1229)]
}

test "a singer that daylight held drifts in its jar, and a cage's light stays with the cage" {
  set_time_limit(120s)
  tab = open_tab("/")
  hatch_both(tab)
  move_in(tab, "Bramble", "Sorrel")
  for next_song in ["day 15 at 07:33", "day 16 at 06:49", "day 17 at 06:05"] {
    skip_days(tab, 1)
    expect next_songs(tab) == [next_song]
  }

  swap(tab, "Sorrel", "Juniper")
  expect jars(tab) == "Juniper - - - - -"
  skip_days(tab, 1)
  expect sung(tab, 17, 5) == [(365, 550)]
  expect bars(tab, ".log [data-day='17'] .lit") == [(1200, 1290)]
  tab.click("Cage 3, Bramble")
  expect tab.is_visible("Daylight 06:00–18:00")
}

test "the keyboard alone can shelve, swap and set free" {
  set_time_limit(120s)
  tab = open_tab("/")
  hatch_both(tab)
  tab.press_in("Shelve Wick", "enter")
  tab.press_in("Swap Wick", "enter")
  for key in ["down", "enter"] { tab.press(key) }
  expect cages(tab) == "Ember Wick Sorrel Pip Tansy Juniper" and tab.is_focused("Swap Vesper")
  for key in ["tab", "enter", "tab", "enter"] { tab.press(key) }
  expect jars(tab) == "- - - - - -" and tab.is_focused("Jar 1")
}

test "a full shelf and its menus fit a phone and a tablet" {
  set_time_limit(120s)
  tab = open_tab("/")
  hatch_both(tab)
  shelve(tab, ["Bramble", "Fennel", "Wick", "Clover", "Dusk", "Minnow"])
  for width in [340, 560, 820, 1060] {
    tab.resize(width, 640)
    expect not tab.overflows_horizontally(css("html"))
    for jar in 1..=6 { expect not tab.overflows_horizontally("Jar {jar}") }
    tab.click("Swap Minnow")
    menu = tab.bounding_box(css("[role=menu]"))
    expect menu.x >= 0.0 and menu.x + menu.width <= F64(width)
    expect menu.y >= 0.0 and menu.y + menu.height <= 640.0
    expect not tab.overflows_horizontally(css("[role=menu]"))
    tab.press("escape")
  }
}
