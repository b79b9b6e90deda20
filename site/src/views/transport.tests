// The news in the top bar.
import test_tabs { css, open_tab, wait }
import ../testing/playing { hatch_both, rename, shelve, skip_days, start_over }
import ../testing/reading { chosen, news }

with test_tabs

test "hatching is told in the top bar for ten seconds, and not in a toast" {
  tab = open_tab("/")
  hatch_both(tab)
  expect tab.count(css(".toast")) == 0
  wait(9s)
  expect news(tab) == "The cicada and katydid eggs have hatched in the nursery."
  wait(1s)
  skip_days(tab, 1)
  expect news(tab) == ""
}

test "later news gets its own ten seconds, and outlasts the renaming of someone else" {
  set_time_limit(120s)
  tab = open_tab("/")
  hatch_both(tab)
  shelve(tab, ["Wick"])
  wait(6s)
  shelve(tab, ["Dusk"])
  rename(tab, "Wick", "Spare")
  expect chosen(tab) == "Ember"
  wait(9s)
  expect news(tab) == "Dusk goes to jar 2."
  wait(1s)
  expect news(tab) == ""
}

test "a new game has no news of the last one" {
  tab = open_tab("/")
  hatch_both(tab)
  start_over(tab)
  expect news(tab) == ""
}

test "the news stays inside the bar, which doesn't grow, and covers none of its controls" {
  set_time_limit(120s)
  tab = open_tab("/")
  tab.resize(each(340, 390, 820, 1280), 800)
  height = tab.bounding_box(css(".transport")).height
  hatch_both(tab)
  (bar, told) = (tab.bounding_box(css(".transport")), tab.bounding_box(css(".bulletin")))
  expect news(tab) != "" and bar.height == height
  expect bar.y <= told.y and told.y + told.height <= bar.y + bar.height
  for control in [css(".time"), css(".play"), css(".pace"), "Skip to midnight", "Mute"] {
    expect not told.overlaps(tab.bounding_box(control))
  }
}
