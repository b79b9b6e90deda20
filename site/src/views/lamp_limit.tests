// The six hours limit how the lamps are set at one moment, and burning uses nothing up.
import test_tabs { css, open_tab, wait }
import ../sound/quiet { QuietSpeaker }
import ../sound/speaker { Speaker }
import ../testing/playing { skip_days }
import ../testing/reading { bars, limit_text, time_shown }

with test_tabs, Speaker = QuietSpeaker {}

test "a lamp that's rehung burns again the same day, and the page promises no daily ration" {
  set_time_limit(120s)
  tab = open_tab("/")
  expect limit_text(tab) == "Between them the lamps can be set to burn for 6 h, and 4 h 30 is left."
  tab.click("Cage 6, Juniper")
  tab.type("Burns for", "0")
  tab.click("Cage 1, Ember")
  tab.type("Lit at", "0")
  tab.type("Burns for", "360")
  skip_days(tab, 1)
  tab.click("Listen")
  wait(16280ms)
  tab.click("Pause")
  expect time_shown(tab) == "Day 13 06:30"
  tab.type("Lit at", "720")
  skip_days(tab, 1)
  expect bars(tab, ".log [data-day='13'] .lit") == [(0, 360), (720, 1080)]

  tab.click("Cage 6, Juniper")
  tab.type("Burns for", "10")
  expect tab.value("Burns for") == "0"
}

test "nothing on the page speaks of oil, whatever the lamps are set to" {
  set_time_limit(120s)
  tab = open_tab("/")
  for minutes in ["0", "60", "360"] {
    tab.type("Burns for", minutes)
    expect not tab.screen().lower_ascii().contains("oil")
    expect not limit_text(tab).contains("day")
  }

  // This brings up the notice that the lamp can't be lit.
  tab.click("Cage 2, Vesper")
  tab.click(css(".rail"))
  expect tab.count(css(".toast")) == 1 and not tab.screen().lower_ascii().contains("oil")
}
