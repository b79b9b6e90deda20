// Word of one tab's saves reaches another a moment later, or never if that one is asleep.
import test_tabs { BrowserTab, css, open_blank_tab, open_tab, wait }
import ./rules/game { Game }
import ./rules/opening { opening_watch }
import ./sound/quiet { QuietSpeaker }
import ./sound/speaker { Speaker }
import ./testing/playing {
  hatch_both, move_in, open_game, rename, set_free, shelve, skip_days, start_over, swap,
}
import ./testing/reading { cages, game_shown, is_listening, jars, settings, time_shown }

with test_tabs, Speaker = QuietSpeaker {}

// Each of the two has its own copy of the storage, as in Chromium. `agreed` is what both last held.
data Tabs { a: BrowserTab, b: BrowserTab, agreed: Map<Text, Text> }

fn storage_of(tab: BrowserTab) -> Map<Text, Text> {
  Map.of(tab.stored_keys(:local), key => (key, tab.stored(:local, key) else ""))
}

fn open_copy(stored: Map<Text, Text>, browser: Str) -> BrowserTab {
  tab = open_blank_tab(browser: browser)
  for key, text in stored { tab.store(:local, key, text) }
  tab.visit("/")
  tab
}

fn Tabs.new(a: BrowserTab) -> Tabs {
  agreed = storage_of(a)
  Tabs { a, b: open_copy(agreed, "b"), agreed }
}

// Each gets what the other has written. Where both wrote, A was the later.
fn Tabs.exchange(edit self, a_hears: Bool = true, b_hears: Bool = true) {
  (in_a, in_b) = (storage_of(@a), storage_of(@b))
  for key in Set.of(@agreed.keys() + in_a.keys() + in_b.keys()) {
    if in_a.get(key) != @agreed.get(key) {
      @b.store(:local, key, in_a.get(key), is_heard: b_hears)
    } else if in_b.get(key) != @agreed.get(key) {
      @a.store(:local, key, in_b.get(key), is_heard: a_hears)
    }
  }

  @agreed = storage_of(@a)
}

test "a name or a new game from one tab stands, though the other is passing midnight" {
  set_time_limit(120s)
  first = open_tab("/")
  skip_days(first, 1)
  var tabs = Tabs(first)
  tabs.a.click("30 days a minute")
  tabs.a.click("Listen")

  // A day takes two seconds.
  wait(each(1960ms, 2000ms, 2040ms))
  tabs.exchange()
  starts_over = each(false, true)
  if starts_over { start_over(tabs.b) } else { rename(tabs.b, "Ember", "Old Copper") }

  wait(80ms)
  tabs.exchange(a_hears: each(true, false))
  wait(80ms)
  for is_reloaded in [false, true] {
    for tab in [tabs.a, tabs.b] {
      if is_reloaded { tab.reload() }
      expect not is_listening(tab) and cages(tab).starts_with("Old Copper") != starts_over
      expect (time_shown(tab) == "Day 12 21:00") == starts_over
    }
  }
}

test "a tab that slept through five days acts on the latest game" {
  set_time_limit(120s)
  (button, time, shade) = each(
    ("Leave open", "Day 19 00:00", "Daylight 06:00–18:00"),
    ("Skip to midnight", "Day 20 00:00", "No daylight"),
    ("Listen", "Day 19 00:24", "No daylight"),
  )

  first = open_tab("/")
  hatch_both(first)
  var tabs = Tabs(first)
  shelve(tabs.b, ["Wick"])
  skip_days(tabs.b, 5)
  tabs.exchange(a_hears: false)
  first.click(button)
  wait(1s)
  first.reload()
  expect time_shown(first) == time and jars(first) == "Wick - - - - -"
  expect settings(first)[0] == shade
}

// Everything that the keeper can do to the game.
type Move =
  | listen_or_pause
  | skip
  | open_shade
  | raise_shade
  | hang_lamp
  | burn_lamp
  | rename
  | gather
  | shelve
  | move_in
  | swap
  | set_free
  | start_over

fn make(tab: BrowserTab, move: Move) {
  match move {
    :listen_or_pause => tab.click(css(".play"))
    :skip => tab.click("Skip to midnight")
    :open_shade => tab.click("Leave open")
    :raise_shade => tab.type("Shade goes up at", "400")
    :hang_lamp => tab.type("Lit at", "100")
    :burn_lamp => tab.type("Burns for", "30")
    :rename => rename(tab, "Ember", "Old Copper")
    :gather => tab.click("Gather wild katydid eggs")
    :shelve => shelve(tab, ["Fennel"])
    :move_in => move_in(tab, "Fennel", "Pip")
    :swap => swap(tab, "Wick", "Pip")
    :set_free => set_free(tab, "Wick")
    :start_over => start_over(tab)
  }
}

// It's day 13, 00:00, with three cicada nymphs in their tray and Wick in jar 1.
const game_in_play = begin_game()

fn begin_game() -> Game {
  var game = Game { watch: opening_watch() }
  game.pass_minutes(180)
  game.nursery.gather(:cicada, 1, 1, game.names)
  _ = game.shelve(copy game.nursery.cicadas.young[2])
  game
}

test "however late a listening tab hears of a move, it undoes none of it" {
  set_time_limit(120s)
  var tabs = Tabs(open_game(game_in_play))
  tabs.a.click("30 days a minute")
  tabs.a.click("Listen")
  tabs.exchange()
  make(tabs.b, Move.all[each(0..Move.all.size)])
  wait(2200ms)

  // Leaving the page is its last chance to save.
  if each(false, true) { tabs.a.reload() }
  made = game_shown(tabs.b)
  tabs.exchange()
  expect not is_listening(tabs.a) and game_shown(tabs.a) == made and game_shown(tabs.b) == made
  expect game_shown(open_copy(tabs.agreed, "later")) == made
}

test "a tab that slept does what one that's up to date would, or else nothing and says so" {
  set_time_limit(120s)
  var tabs = Tabs(open_game(game_in_play))
  was_listening = each(false, true)
  if was_listening { tabs.a.click("Listen") }
  tabs.exchange()
  for (slider, value) in [("Shade comes down at", "900"), ("Lit at", "600"), ("Burns for", "90")] {
    tabs.b.type(slider, value)
  }

  shelve(tabs.b, ["Clover"])
  skip_days(tabs.b, 1)
  tabs.exchange(a_hears: false)
  awake = open_copy(tabs.agreed, "awake")

  move = Move.all[each(0..Move.all.size)]
  make(tabs.a, move)
  if tabs.a.texts(css(".toast")).any(notice => notice.contains("Another tab has changed")) {
    expect move is not (:listen_or_pause | :skip | :start_over)
  } else {
    make(awake, move)
  }

  expect is_listening(tabs.a) == (not was_listening and move == :listen_or_pause)
  expect game_shown(tabs.a) == game_shown(awake)
  expect game_shown(open_copy(storage_of(tabs.a), "later")) == game_shown(awake)
}

test "whatever is done in a second tab, it comes out as it would have in the listening one" {
  set_time_limit(120s)
  var tabs = Tabs(open_game(game_in_play))
  alone = open_copy(tabs.agreed, "alone")

  // The first stops before noon, and the second is past midnight.
  (pace, time) = each(("6 days a minute", 3s), ("30 days a minute", 2600ms))
  for tab in [tabs.a, alone] {
    tab.click(pace)
    tab.click("Listen")
  }

  tabs.exchange()
  wait(time)
  tabs.exchange(b_hears: false)
  move = Move.all[each(0..Move.all.size)]
  make(tabs.b, move)
  make(alone, move)
  tabs.exchange()
  expect not is_listening(tabs.a) and is_listening(tabs.b) == (move == :listen_or_pause)
  expect game_shown(tabs.a) == game_shown(alone) and game_shown(tabs.b) == game_shown(alone)
}

test "if Listen is pressed in two tabs in the same instant, the one that falls behind stops" {
  set_time_limit(120s)
  var tabs = Tabs(open_game(game_in_play))
  tabs.a.click("6 days a minute")
  for tab in [tabs.a, tabs.b] { tab.click("Listen") }
  for _ in 0..5 {
    wait(40ms)
    tabs.exchange()
  }

  expect is_listening(tabs.a)
    and not is_listening(tabs.b)
    and time_shown(tabs.a) == time_shown(tabs.b)
}
