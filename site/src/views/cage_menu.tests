// What each cage says of tomorrow, before a move is made.
import test_tabs { BrowserTab, css, open_tab, wait }
import ../sound/quiet { QuietSpeaker }
import ../sound/speaker { Speaker }
import ../testing/playing { hatch_both, move_in, shelve, skip_days }
import ../testing/reading { time_shown }

with test_tabs, Speaker = QuietSpeaker {}

fn offers(tab: BrowserTab) -> List<Text> { tab.texts(css(".tomorrow strong")) }

fn tomorrow(tab: BrowserTab) -> Text { tab.texts(css(".forecast .total"))[0] }

test "each cage tells a nymph or a shelved insect how much of tomorrow would be sung" {
  set_time_limit(120s)
  tab = open_tab("/")
  hatch_both(tab)
  tab.click("Move Bramble in")
  expect tab.is_visible("Without a move, tomorrow has 16 h 30 of song.")
  expect offers(tab) == ["14 h 36", "14 h 54", "16 h 10", "17 h 12", "15 h 54", "17 h 06"]
  tab.click("Replace Ember")
  expect tomorrow(tab) == "14 h 36"

  skip_days(tab, 3)
  tab.click("Swap Ember")
  expect offers(tab)[0] == "16 h 14" and offers(tab)[5] == "17 h 38"
  expect tab.texts(css("#unmoved span")) == [tomorrow(tab)]
}

test "just the figures that beat staying put are gold" {
  set_time_limit(120s)
  tab = open_tab("/")
  hatch_both(tab)
  tab.click("Move Bramble in")
  expect tab.texts(css("#unmoved span")) == ["16 h 30"]
  expect tab.texts(css(".choice:has(.better) :is(b, strong)"))
    == ["Pip", "17 h 12", "Juniper", "17 h 06"]
}

test "looking changes nothing, even when a letter that's a shortcut is typed in the menu" {
  set_time_limit(120s)
  tab = open_tab("/")
  hatch_both(tab)
  shelve(tab, ["Wick"])
  saved = tab.stored(:local, "night-watch")
  for menu in ["Move Bramble in", "Swap Wick"] {
    tab.click(menu)
    for key in ["down", "s", "escape"] { tab.press(key) }
  }

  expect time_shown(tab) == "Day 14 00:00" and tab.stored(:local, "night-watch") == saved
}

// Once cage 6's lamp has burned, at 20:00, it can't delay a newcomer before tomorrow's song.
test "the figures follow the time while a menu is open, and the forecast bears them out" {
  set_time_limit(120s)
  (menu, choice) = each(("Move Minnow in", "Replace Juniper"), ("Swap Pip", "Swap with Juniper"))
  tab = open_tab("/")
  hatch_both(tab)
  move_in(tab, "Wick", "Pip")
  tab.click("30 days a minute")
  tab.click("Listen")
  tab.click(menu)
  at_first = offers(tab)[5]
  wait(1840ms)
  promised = offers(tab)[5]
  tab.click(choice)
  expect time_shown(tab) == "Day 14 22:04" and tomorrow(tab) == promised and promised != at_first
}
