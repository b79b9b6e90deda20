// What tabs do to each other. The one that was used last is in charge, and the others follow it.
import json
import test_tabs { BrowserTab, css, open_tab, wait }
import ./rules/game { Game }
import ./rules/opening { opening_watch }
import ./sound/quiet { QuietSpeaker }
import ./sound/speaker { Speaker }
import ./testing/playing {
  hatch_both, move_in, open_game, rename, set_free, shelve, skip_days, start_over, swap,
}
import ./testing/reading {
  cages, game_shown, is_listening, jars, lamp, news, notices, nymphs, settings, songs, time_shown,
}
import ./testing/two_tabs { Tabs, open_copy, storage_of }

with test_tabs, Speaker = QuietSpeaker {}

// Everything that the keeper can do to the game.
type Move =
  | listen_or_pause
  | skip
  | open_shade
  | draw_shade
  | raise_shade
  | hang_lamp
  | burn_lamp
  | rename
  | gather
  | shelve
  | move_in
  | swap
  | set_free
  | start_over

fn make(tab: BrowserTab, move: Move) {
  match move {
    :listen_or_pause => tab.click(css(".play"))
    :skip => tab.click("Skip to midnight")
    :open_shade => tab.click("Leave open")
    :draw_shade => tab.click("Keep drawn")
    :raise_shade => tab.type("Shade goes up at", "400")
    :hang_lamp => tab.type("Lit at", "100")
    :burn_lamp => tab.type("Burns for", "30")
    :rename => rename(tab, "Ember", "Old Copper")
    :gather => tab.click("Gather wild katydid eggs")
    :shelve => shelve(tab, ["Fennel"])
    :move_in => move_in(tab, "Fennel", "Pip")
    :swap => swap(tab, "Wick", "Pip")
    :set_free => set_free(tab, "Wick")
    :start_over => start_over(tab)
  }
}

// It's day 13, 00:00, with three cicada nymphs in their tray and Wick in jar 1.
const game_in_play = begin_game()

fn begin_game() -> Game {
  var game = Game { watch: opening_watch() }
  game.pass_minutes(180)
  game.nursery.gather(:cicada, 1, 1, game.names)
  _ = game.shelve(copy game.nursery.cicadas.young[2])
  game
}

test "a second tab takes over, and the first stops and follows it" {
  first = open_tab("/")
  first.click("Listen")
  wait(6s)
  second = open_tab("/")
  second.type("Burns for", "50")
  second.click("Listen")
  wait(10s)
  second.click("Pause")
  wait(10s)
  expect first.is_visible("Listen") and time_shown(first) == time_shown(second)
  expect first.value("Burns for") == "50" and second.value("Burns for") == "50"
  expect first.texts(css(".forecast .total")) == second.texts(css(".forecast .total"))
}

test "pressing Listen in a second tab is enough to take over" {
  first = open_tab("/")
  first.click("Listen")
  wait(6s)
  second = open_tab("/")
  second.click("Listen")
  wait(1s)
  expect first.is_visible("Listen") and second.is_visible("Pause")
  wait(10s)
  expect first.is_visible("Listen") and second.is_visible("Pause")
}

test "starting over in a second tab isn't undone by the first, which has only just begun" {
  first = open_tab("/")
  first.click("Listen")
  wait(3s)
  second = open_tab("/")
  start_over(second)
  wait(10s)
  expect time_shown(first) == "Day 12 21:00" and time_shown(second) == "Day 12 21:00"
}

test "only the tab that was used last goes on listening, and the other shows its game" {
  set_time_limit(120s)
  (used, other) = (open_tab("/"), open_tab("/"))
  listener = each(some(used), some(other), none)
  if listener is some(tab) {
    tab.click("Listen")

    // After the longer of these, a tab that goes on listening passes midnight below.
    wait(each(1s, 5200ms))
  }

  // Drawing Ember's shade leaves the game just as it was, and counts as using a tab all the same.
  move = each(Move.listen_or_pause, Move.skip, Move.open_shade, Move.draw_shade, Move.start_over)
  goes_on = match move {
    :listen_or_pause => listener != used
    :start_over => false
    else => listener == used
  }

  make(used, move)
  game = game_shown(used)
  expect game_shown(other) == game and not is_listening(other)

  wait(5200ms)
  expect is_listening(used) == goes_on and not is_listening(other)
  expect goes_on or game_shown(used) == game and game_shown(other) == game
}

test "a second tab takes over from where a listening one had got to" {
  set_time_limit(120s)
  first = open_tab("/")
  skip_days(first, 1)
  second = open_tab("/")
  first.click("Cage 3, Sorrel")
  first.click("6 days a minute")
  first.click("Listen")
  wait(4520ms)
  expect time_shown(first) == "Day 13 10:50"

  listens = each(false, true)
  if listens { second.click("Listen") } else { rename(second, "Ember", "Old Copper") }
  expect not is_listening(first) and is_listening(second) == listens
  second.click("Cage 3, Sorrel")
  for tab in [first, second] {
    expect time_shown(tab) == "Day 13 10:50" and tab.texts(css(".portrait dd"))[3] == "08:17–10:50"
  }

  skip_days(second, 1)
  alone = open_tab("/", browser: "elsewhere")
  skip_days(alone, 2)
  expect second.texts(css(".log [data-day='13'] .total")) == ["15 h 22"]
  expect songs(second, 13) == songs(alone, 13)
}

test "a second tab follows a listening one through a hatching, but has no news of it" {
  set_time_limit(120s)
  first = open_tab("/")
  first.click("Gather wild cicada eggs")
  skip_days(first, 1)
  second = open_tab("/")
  first.click("6 days a minute")
  first.click("Listen")
  wait(12520ms)
  expect is_listening(first) and not is_listening(second)
  expect time_shown(first) == "Day 14 06:02" and time_shown(second) == "Day 14 06:02"
  expect nymphs(second) == "Bramble Fennel Wick Clover"
  expect second.texts(css(".forecast .chart-row:first-of-type > span")) == ["15", "16 h 30"]
  expect news(first) == "The cicada eggs have hatched in the nursery." and news(second) == ""
}

test "a game that couldn't be saved isn't lost when a second tab is used" {
  first = open_tab("/")
  skip_days(first, 1)
  first.set_storage_full(true)
  skip_days(first, 3)
  expect first.has_text(css("body"), "couldn't be saved")

  // There's room for the time that the other tab has listened to, though not for a longer game.
  older = json.decode<Game>(first.stored(:local, "night-watch") else "")
  first.store(:local, "night-watch-listening/{older.id}/{older.saves}/time", "{13 * 1440 + 60}")
  expect time_shown(first) == "Day 16 00:00"
}

test "a name or a new game from one tab stands, though the other is passing midnight" {
  set_time_limit(120s)
  first = open_tab("/")
  skip_days(first, 1)
  var tabs = Tabs(first)
  tabs.a.click("30 days a minute")
  tabs.a.click("Listen")

  // A day takes two seconds.
  wait(each(1960ms, 2000ms, 2040ms))
  tabs.exchange()
  starts_over = each(false, true)
  if starts_over { start_over(tabs.b) } else { rename(tabs.b, "Ember", "Old Copper") }

  wait(80ms)
  tabs.exchange(a_hears: each(true, false))
  wait(80ms)
  for is_reloaded in [false, true] {
    for tab in [tabs.a, tabs.b] {
      if is_reloaded { tab.reload() }
      expect not is_listening(tab) and cages(tab).starts_with("Old Copper") != starts_over
      expect (time_shown(tab) == "Day 12 21:00") == starts_over
    }
  }
}

test "however late a listening tab hears of a move, it undoes none of it" {
  set_time_limit(120s)
  var tabs = Tabs(open_game(game_in_play))
  tabs.a.click("30 days a minute")
  tabs.a.click("Listen")
  tabs.exchange()
  make(tabs.b, Move.all[each(0..Move.all.size)])
  wait(2200ms)

  // Leaving the page is its last chance to save.
  if each(false, true) { tabs.a.reload() }
  made = game_shown(tabs.b)
  tabs.exchange()
  expect not is_listening(tabs.a) and game_shown(tabs.a) == made and game_shown(tabs.b) == made
  expect game_shown(open_copy(tabs.agreed, "later")) == made
}

test "whatever is done in a second tab, it comes out as it would have in the listening one" {
  set_time_limit(120s)
  var tabs = Tabs(open_game(game_in_play))
  alone = open_copy(tabs.agreed, "alone")

  // The first stops before noon, and the second is past midnight.
  (pace, time) = each(("6 days a minute", 3s), ("30 days a minute", 2600ms))
  for tab in [tabs.a, alone] {
    tab.click(pace)
    tab.click("Listen")
  }

  tabs.exchange()
  wait(time)
  tabs.exchange(b_hears: false)
  move = Move.all[each(0..Move.all.size)]
  make(tabs.b, move)
  make(alone, move)
  tabs.exchange()
  expect not is_listening(tabs.a) and is_listening(tabs.b) == (move == :listen_or_pause)
  expect game_shown(tabs.a) == game_shown(alone) and game_shown(tabs.b) == game_shown(alone)
}

test "if Listen is pressed in two tabs in the same instant, the one that falls behind stops" {
  set_time_limit(120s)
  var tabs = Tabs(open_game(game_in_play))
  tabs.a.click("6 days a minute")
  for tab in [tabs.a, tabs.b] { tab.click("Listen") }
  for _ in 0..5 {
    wait(40ms)
    tabs.exchange()
  }

  expect is_listening(tabs.a)
    and not is_listening(tabs.b)
    and time_shown(tabs.a) == time_shown(tabs.b)
}

fn hatched_tabs() -> Tabs {
  first = open_tab("/")
  hatch_both(first)
  Tabs(first)
}

test "a tab that slept through five days acts on the latest game" {
  set_time_limit(120s)
  (button, time, shade) = each(
    ("Leave open", "Day 19 00:00", "Daylight 06:00–18:00"),
    ("Skip to midnight", "Day 20 00:00", "No daylight"),
    ("Listen", "Day 19 00:24", "No daylight"),
  )

  var tabs = hatched_tabs()
  shelve(tabs.b, ["Wick"])
  skip_days(tabs.b, 5)
  tabs.exchange(a_hears: false)
  tabs.a.click(button)
  wait(1s)
  tabs.a.reload()
  expect time_shown(tabs.a) == time and jars(tabs.a) == "Wick - - - - -"
  expect settings(tabs.a)[0] == shade
}

test "a tab that slept can set one cage's light, and keeps the lamp that was hung in another" {
  set_time_limit(120s)
  var tabs = hatched_tabs()
  tabs.b.click("Cage 4, Pip")
  tabs.b.type("Burns for", "60")
  tabs.exchange(a_hears: false)
  tabs.a.click("Leave open")
  expect notices(tabs.a) == []
  tabs.a.reload()
  expect settings(tabs.a) == ["Daylight 06:00–18:00", "Unlit"]
  tabs.a.click("Cage 4, Pip")
  expect lamp(tabs.a) == "21:00–22:00, 1 h"
}

test "a tab that slept through a change to a cage's light sets it only at the second press" {
  set_time_limit(120s)
  var tabs = hatched_tabs()
  tabs.b.type("Burns for", "60")
  tabs.exchange(a_hears: false)
  tabs.a.click("Leave open")
  expect notices(tabs.a) == ["Another tab has changed this cage's light, so it wasn't set."]
  expect settings(tabs.a) == ["No daylight", "21:00–22:00, 1 h"]
  tabs.a.click("Leave open")
  expect settings(tabs.a) == ["Daylight 06:00–18:00", "21:00–22:00, 1 h"]
}

test "a tab that slept through only a skip moves an insect only at the second press" {
  set_time_limit(120s)
  var tabs = hatched_tabs()
  skip_days(tabs.b, 1)
  tabs.exchange(a_hears: false)
  shelve(tabs.a, ["Wick"])
  expect notices(tabs.a)
    == ["Another tab has changed the game, so nobody was moved and nobody went free."]
  expect jars(tabs.a) == "- - - - - -" and time_shown(tabs.a) == "Day 15 00:00"
  shelve(tabs.a, ["Wick"])
  expect jars(tabs.a) == "Wick - - - - -"
}

test "a tab that slept does what one that's up to date would, or else nothing and says so" {
  set_time_limit(120s)
  var tabs = Tabs(open_game(game_in_play))
  was_listening = each(false, true)
  if was_listening { tabs.a.click("Listen") }
  tabs.exchange()
  for (slider, value) in [("Shade comes down at", "900"), ("Lit at", "600"), ("Burns for", "90")] {
    tabs.b.type(slider, value)
  }

  shelve(tabs.b, ["Clover"])
  skip_days(tabs.b, 1)
  tabs.exchange(a_hears: false)
  awake = open_copy(tabs.agreed, "awake")

  move = Move.all[each(0..Move.all.size)]
  make(tabs.a, move)
  if notices(tabs.a).any(notice => notice.contains("Another tab has changed")) {
    expect move is not (:listen_or_pause | :skip | :start_over)
  } else {
    make(awake, move)
  }

  expect is_listening(tabs.a) == (not was_listening and move == :listen_or_pause)
  expect game_shown(tabs.a) == game_shown(awake)
  expect game_shown(open_copy(storage_of(tabs.a), "later")) == game_shown(awake)
}

test "closing a tab that slept doesn't save over another's game" {
  first = open_tab("/")
  first.click("Listen")
  wait(1s)
  var tabs = Tabs(first)
  start_over(tabs.b)
  skip_days(tabs.b, 3)
  tabs.exchange(a_hears: false)
  first.close()
  expect time_shown(open_tab("/")) == "Day 15 00:00"
}
