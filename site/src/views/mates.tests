// Who can be a mate, and how long a tick beside one lasts.
import test_tabs { BrowserTab, css, open_tab }
import ../testing/playing { hatch_both, move_in, shelve, skip_days, start_over, swap }
import ../testing/reading { question, songs, ticked }
import ../testing/two_tabs { Tabs }

with test_tabs

const mates: List<Text> = ["Ember", "Sorrel", "Vesper", "Pip"]

fn has_no_pair(tab: BrowserTab) -> Bool {
  ticked(tab) == [] and tab.is_disabled("Pair the cicadas") and tab.is_disabled("Pair the katydids")
}

test "the mates stay ticked when the question about nymphs is declined, escaped or reloaded" {
  set_time_limit(120s)
  tab = open_tab("/")
  hatch_both(tab)
  tab.click("Pair the cicadas")
  tab.click("Cancel")
  expect ticked(tab) == mates
  tab.click("Pair the cicadas")
  tab.press("escape")
  expect ticked(tab) == mates
  tab.click("Pair the cicadas")
  tab.reload()
  expect ticked(tab) == mates and tab.is_enabled("Pair the cicadas")
}

test "starting over unticks every mate, unless it's declined" {
  tab = open_tab("/")
  for name in mates { tab.click("Mate {name}") }
  tab.click("Start over…")
  tab.click("Cancel")
  expect ticked(tab) == mates
  start_over(tab)
  expect has_no_pair(tab)
}

fn reload_with(tab: BrowserTab, saved: Str?) {
  tab.store(:local, "night-watch", saved, is_heard: false)
  tab.reload()
}

type Ending = start_over_here | start_over_elsewhere | start_over_unheard | spoiled | erased

test "however a game ends, the next one's nursery is as a first visit finds it" {
  set_time_limit(120s)
  tab = open_tab("/")
  first_visit = tab.texts(css(".tray"))
  if each(false, true) { skip_days(tab, 1) }
  for name in mates { tab.click("Mate {name}") }
  match Ending.all[each(0..Ending.all.size)] {
    :start_over_here => start_over(tab)
    :start_over_elsewhere => start_over(open_tab("/"))
    :start_over_unheard => {
      var tabs = Tabs(tab)
      start_over(tabs.b)
      tabs.exchange(a_hears: false)
      tab.reload()
    }
    :spoiled => reload_with(tab, "spoiled")
    :erased => reload_with(tab, none)
  }

  expect has_no_pair(tab) and tab.texts(css(".tray")) == first_visit
  tab.reload()
  expect has_no_pair(tab)
}

test "mates stay ticked while another tab plays the same game" {
  tab = open_tab("/")
  skip_days(tab, 1)
  for name in mates { tab.click("Mate {name}") }
  other = open_tab("/")
  other.click("Mate Tansy")
  skip_days(other, 1)
  expect ticked(tab) == mates and ticked(other) == ["Tansy"]
}

fn cicada_mates(tab: BrowserTab) -> Text {
  tab.texts(css(".cicada-tray .mate :is(b, .home)")).join(" ")
}

test "shelved mates can pair, stay ticked through a swap, and disturb nobody" {
  set_time_limit(120s)
  tab = open_tab("/")
  hatch_both(tab)
  shelve(tab, ["Bramble", "Fennel"])
  for name in ["Bramble", "Fennel"] { tab.click("Mate {name}") }
  expect cicada_mates(tab) == "Ember Cage 1 Sorrel Cage 3 Tansy Cage 5 Bramble Jar 1 Fennel Jar 2"
  expect tab.texts(css(".cicada-tray .prospects"))
    == ["Their young will have inner days of 23 h 45 to 24 h 09, and songs of 2 h 49 to 4 h 09."]

  swap(tab, "Fennel", "Tansy")
  expect cicada_mates(tab) == "Ember Cage 1 Sorrel Cage 3 Fennel Cage 5 Bramble Jar 1 Tansy Jar 2"
  expect ticked(tab) == ["Fennel", "Bramble", "Vesper", "Pip"]
  swap(tab, "Tansy", "Fennel")
  expect ticked(tab) == ["Bramble", "Fennel", "Vesper", "Pip"]

  tab.click("Pair the cicadas")
  expect question(tab)[0] == "Set Wick and Clover free?"
  tab.click("Set free")
  expect tab.is_visible("Eggs of Bramble and Fennel, which hatch at midnight tomorrow night.")
  skip_days(tab, 1)
  expect tab.texts(css(".log [data-day='14'] .total")) == ["15 h 55"]
  expect tab.is_visible("Raise a singer of your own")
  expect not tab.texts(css(".aims .reached span")).has("Raise a singer of your own")

  undisturbed = open_tab("/", browser: "elsewhere")
  skip_days(undisturbed, 3)
  expect songs(tab, 14) == songs(undisturbed, 14)
}

test "a question about a pair stays good when another tab shelves a mate" {
  set_time_limit(120s)
  first = open_tab("/")
  hatch_both(first)
  first.click("Pair the cicadas")
  move_in(open_tab("/"), "Dusk", "Ember")
  expect ticked(first) == ["Sorrel", "Ember", "Vesper", "Pip"]
  first.click("Set free")
  expect first.is_visible("Eggs of Ember and Sorrel, which hatch at midnight tomorrow night.")
}
