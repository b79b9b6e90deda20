// How long a tick beside a mate lasts.
import test_tabs { BrowserTab, css, open_tab }
import ../reading { hatch_both, skip_days }

with test_tabs

const mates: List<Text> = ["Ember", "Sorrel", "Vesper", "Pip"]

fn ticked(tab: BrowserTab) -> List<Text> { tab.texts(css(".mate:has(:checked) b")) }

fn has_no_pair(tab: BrowserTab) -> Bool {
  ticked(tab) == [] and tab.is_disabled("Pair the cicadas") and tab.is_disabled("Pair the katydids")
}

fn start_over(tab: BrowserTab) {
  tab.click("Start over…")
  tab.click("Start over")
}

test "the mates stay ticked when the question about nymphs is declined, escaped or reloaded" {
  set_time_limit(120s)
  tab = open_tab("/")
  hatch_both(tab)
  tab.click("Pair the cicadas")
  tab.click("Cancel")
  expect ticked(tab) == mates
  tab.click("Pair the cicadas")
  tab.press("escape")
  expect ticked(tab) == mates
  tab.click("Pair the cicadas")
  tab.reload()
  expect ticked(tab) == mates and tab.is_enabled("Pair the cicadas")
}

test "starting over unticks every mate, unless it's declined" {
  tab = open_tab("/")
  for name in mates { tab.click("Mate {name}") }
  tab.click("Start over…")
  tab.click("Cancel")
  expect ticked(tab) == mates
  start_over(tab)
  expect has_no_pair(tab)
}

fn reload_with(tab: BrowserTab, saved: Str?) {
  tab.store(:local, "night-watch", saved, is_heard: false)
  tab.reload()
}

type Ending = start_over_here | start_over_elsewhere | start_over_unheard | spoiled | erased

test "however a game ends, the next one's nursery is as a first visit finds it" {
  set_time_limit(120s)
  tab = open_tab("/")
  first_visit = tab.texts(css(".tray"))
  if each(false, true) { skip_days(tab, 1) }
  for name in mates { tab.click("Mate {name}") }
  match Ending.all[each(0..Ending.all.size)] {
    :start_over_here => start_over(tab)
    :start_over_elsewhere => start_over(open_tab("/"))
    :start_over_unheard => {
      elsewhere = open_tab("/", browser: "elsewhere")
      start_over(elsewhere)
      reload_with(tab, elsewhere.stored(:local, "night-watch"))
    }
    :spoiled => reload_with(tab, "spoiled")
    :erased => reload_with(tab, none)
  }

  expect has_no_pair(tab) and tab.texts(css(".tray")) == first_visit
  tab.reload()
  expect has_no_pair(tab)
}

test "mates stay ticked while another tab plays the same game" {
  tab = open_tab("/")
  skip_days(tab, 1)
  for name in mates { tab.click("Mate {name}") }
  other = open_tab("/")
  other.click("Mate Tansy")
  skip_days(other, 1)
  expect ticked(tab) == mates and ticked(other) == ["Tansy"]
}
