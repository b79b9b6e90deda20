// What the cage's panel says that its singer has sung today, when a cage changes singers.
import json
import test_tabs { BrowserTab, css, open_tab, wait }
import ../reading { skip_days, sung, time_shown }
import ../rules/game { Game }
import ../rules/hours { hour }
import ../rules/insect { Insect, Kind }
import ../rules/nursery { Clutch }
import ../rules/opening { opening_watch }
import ../rules/samples
import ../sound/quiet { QuietSpeaker }
import ../sound/speaker { Speaker }

with test_tabs, Speaker = QuietSpeaker {}

// The name at the top of the panel, and what it's credited with.
fn heard(tab: BrowserTab) -> Text {
  "{tab.texts(css(".portrait h2"))[0]}: {tab.texts(css(".portrait dd"))[3]}"
}

fn listen(tab: BrowserTab, hours: Int) {
  tab.click("Listen")

  // An hour takes 2.5 s, and the watch is only moved on every 40 ms.
  wait(40ms * (hours * 2500).ceil_div(40))
  tab.click("Pause")
}

fn move_in(tab: BrowserTab, nymph: Str, replacing: Str) {
  tab.click("Move {nymph} in")
  tab.click("Replace {replacing}")
}

// A new game that has been left alone until day 14, with Wick and Clover waiting in the nursery.
// Each has an inner day of 24 h 40 and a song of 3 h 20.
fn open_day_14(at_hour: Int, nymphs: Kind) -> BrowserTab {
  var game = Game { watch: opening_watch() }
  game.pass_minutes((27 + at_hour) * hour)
  nymph = samples.insect(nymphs, 1480, song: 200)
  edit tray = game.nursery.tray(nymphs)
  tray = Clutch { young: [Insect { ..nymph, name: "Wick" }, Insect { ..nymph, name: "Clover" }] }

  tab = open_tab("/")
  tab.store(:local, "night-watch", json.encode(game))
  tab
}

test "a newcomer isn't credited with the last singer's song, which stays on the chart" {
  set_time_limit(120s)
  tab = open_tab("/")
  tab.click("Gather wild katydid eggs")
  skip_days(tab, 2)
  listen(tab, 20)
  expect time_shown(tab) == "Day 14 20:00" and heard(tab) == "Ember: 15:19–18:44"

  move_in(tab, "Wick", "Ember")
  expect heard(tab) == "Wick: Nothing yet"
  expect sung(tab, 14, 0) == [(919, 1124)] and tab.texts(css(".today .total")) == ["12 h 47"]
  tab.click("Cage 3, Sorrel")
  expect heard(tab) == "Sorrel: 08:17–11:22"
}

test "a newcomer is credited with its own song, and with all of it after midnight" {
  tab = open_day_14(20, :katydid)
  move_in(tab, "Wick", "Ember")
  listen(tab, 3)
  expect time_shown(tab) == "Day 14 23:00" and heard(tab) == "Wick: 22:30–23:00"
  expect sung(tab, 14, 0) == [(919, 1124), (1350, 1380)]

  listen(tab, 4)
  expect time_shown(tab) == "Day 15 03:00" and heard(tab) == "Wick: 00:00–01:50"
}

test "a song that's handed on without a gap is divided at each move, even after a reload" {
  tab = open_day_14(11, :cicada)
  move_in(tab, "Wick", "Sorrel")
  expect heard(tab) == "Wick: Nothing yet"
  listen(tab, 1)
  expect time_shown(tab) == "Day 14 12:00" and heard(tab) == "Wick: 11:00–12:00"
  expect sung(tab, 14, 2) == [(497, 720)]

  tab.reload()
  tab.click("Cage 3, Wick")
  expect heard(tab) == "Wick: 11:00–12:00"

  move_in(tab, "Clover", "Wick")
  listen(tab, 2)
  expect time_shown(tab) == "Day 14 14:00" and heard(tab) == "Clover: 12:00–13:30"
  expect sung(tab, 14, 2) == [(497, 810)]
}

test "two tabs credit the same minutes, whichever of them makes a move" {
  first = open_day_14(11, :cicada)
  move_in(first, "Wick", "Sorrel")
  listen(first, 1)
  second = open_tab("/")
  second.click("Cage 3, Wick")
  expect heard(second) == "Wick: 11:00–12:00"

  move_in(second, "Clover", "Wick")
  expect heard(first) == "Clover: Nothing yet"
  listen(first, 2)
  expect heard(first) == "Clover: 12:00–13:30" and heard(second) == heard(first)
}

// The page saved this on day 14 at 20:00, just after Wick had replaced Ember, when it didn't yet
// keep the time of a move.
const earlier_save: Str = embed "earlier_save.json"

test "a game that was saved without times of moving in opens whole, and counts from midnight" {
  tab = open_tab("/")
  tab.store(:local, "night-watch", earlier_save, is_heard: false)
  tab.reload()
  expect time_shown(tab) == "Day 14 20:00" and heard(tab) == "Wick: 15:19–18:44"

  // A game is only written when it changes, so make a change and take it back.
  tab.click("Leave open")
  tab.click("Keep drawn")
  saved_again = tab.stored(:local, "night-watch") else ""
  expect saved_again.contains("here_since")
  expect saved_again.replace(`,"here_since":0`, "").replace(`,"id":0`, "") == earlier_save.trim()

  move_in(tab, "Fennel", "Wick")
  expect heard(tab) == "Fennel: Nothing yet" and sung(tab, 14, 0) == [(919, 1124)]
}
