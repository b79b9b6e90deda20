// What the cage's panel says that its singer has sung today, when a cage changes singers.
import json
import test_tabs { BrowserTab, css, open_tab }
import ../rules/game { Game }
import ../rules/hours { hour }
import ../rules/insect { Insect, Kind }
import ../rules/nursery { Clutch }
import ../rules/opening { opening_watch }
import ../rules/samples
import ../sound/quiet { QuietSpeaker }
import ../sound/speaker { Speaker }
import ../testing/playing { hatch_both, listen, move_in, open_game, shelve, skip_days, swap }
import ../testing/reading { heard, sung, time_shown }

with test_tabs, Speaker = QuietSpeaker {}

// A new game that has been left alone until day 14, with Wick and Clover waiting in the nursery.
// Each has an inner day of 24 h 40 and a song of 3 h 20.
fn open_day_14(at_hour: Int, nymphs: Kind) -> BrowserTab {
  var game = Game { watch: opening_watch() }
  game.pass_minutes((27 + at_hour) * hour)
  nymph = samples.insect(nymphs, 1480, song: 200)
  edit tray = game.nursery.tray(nymphs)
  tray = Clutch {
    young: [Insect { ..nymph, birth_name: "Wick" }, Insect { ..nymph, birth_name: "Clover" }],
  }

  open_game(game)
}

test "a newcomer isn't credited with the last singer's song, which stays on the chart" {
  set_time_limit(120s)
  tab = open_tab("/")
  tab.click("Gather wild katydid eggs")
  skip_days(tab, 2)
  listen(tab, 20)
  expect time_shown(tab) == "Day 14 20:00" and heard(tab) == "Ember: 15:19–18:44"

  move_in(tab, "Wick", "Ember")
  expect heard(tab) == "Wick: Nothing yet"
  expect sung(tab, 14, 0) == [(919, 1124)] and tab.texts(css(".today .total")) == ["12 h 47"]
  tab.click("Cage 3, Sorrel")
  expect heard(tab) == "Sorrel: 08:17–11:22"
}

test "a newcomer is credited with its own song, and with all of it after midnight" {
  tab = open_day_14(20, :katydid)
  move_in(tab, "Wick", "Ember")
  listen(tab, 3)
  expect time_shown(tab) == "Day 14 23:00" and heard(tab) == "Wick: 22:30–23:00"
  expect sung(tab, 14, 0) == [(919, 1124), (1350, 1380)]

  listen(tab, 4)
  expect time_shown(tab) == "Day 15 03:00" and heard(tab) == "Wick: 00:00–01:50"
}

test "a song that's handed on without a gap is divided at each move, even after a reload" {
  tab = open_day_14(11, :cicada)
  move_in(tab, "Wick", "Sorrel")
  expect heard(tab) == "Wick: Nothing yet"
  listen(tab, 1)
  expect time_shown(tab) == "Day 14 12:00" and heard(tab) == "Wick: 11:00–12:00"
  expect sung(tab, 14, 2) == [(497, 720)]

  tab.reload()
  tab.click("Cage 3, Wick")
  expect heard(tab) == "Wick: 11:00–12:00"

  move_in(tab, "Clover", "Wick")
  listen(tab, 2)
  expect time_shown(tab) == "Day 14 14:00" and heard(tab) == "Clover: 12:00–13:30"
  expect sung(tab, 14, 2) == [(497, 810)]
}

test "two tabs credit the same minutes, whichever of them makes a move" {
  first = open_day_14(11, :cicada)
  move_in(first, "Wick", "Sorrel")
  listen(first, 1)
  second = open_tab("/")
  second.click("Cage 3, Wick")
  expect heard(second) == "Wick: 11:00–12:00"

  move_in(second, "Clover", "Wick")
  expect heard(first) == "Clover: Nothing yet"
  listen(first, 2)
  expect heard(first) == "Clover: 12:00–13:30" and heard(second) == heard(first)
}

// Each cage's credit and today's bars, and the forecast.
fn record(tab: BrowserTab) -> List<Text> {
  List.filled_by(6, place => {
    tab.click(css("button.cage-{place}"))
    "{heard(tab)} {json.encode(sung(tab, 14, place))}"
  }) + tab.texts(css(".forecast .total, .gaps"))
}

test "what's heard follows an insect through the shelf, and the chart stays by cage" {
  set_time_limit(120s)
  tab = open_tab("/")
  hatch_both(tab)
  shelve(tab, ["Bramble"])
  listen(tab, 9)
  swap(tab, "Bramble", "Sorrel")
  expect tab.texts(css(".next-song span")) == ["day 15 at 07:33"]
  listen(tab, 1)
  swap(tab, "Sorrel", "Ember")
  listen(tab, 2)
  before = record(tab)
  expect before[0] == "Sorrel: 08:17–09:00, 10:00–11:22 [[600,682]]"
  expect before[2] == "Bramble: 10:05–12:00 [[497,540],[605,720]]"

  saved = json.decode<Game>(tab.stored(:local, "night-watch") else "")
  swap(tab, "Ember", "Sorrel")
  expect heard(tab) == "Ember: Nothing yet"
  swap(tab, "Sorrel", "Ember")
  tab.reload()
  expect record(tab) == before
  expect tab.stored(:local, "night-watch") == json.encode(Game { ..saved, saves: saved.saves + 2 })
}
