// Reads figures and drawings back from the page.
import json
import test_tabs { BrowserTab, css, open_blank_tab, wait }
import ./rules/game { Game }

pub fn open_game(game: Game) -> BrowserTab {
  tab = open_blank_tab()
  tab.store(:local, "night-watch", json.encode(game))
  tab.visit("/")
  tab
}

pub fn time_shown(tab: BrowserTab) -> Text { tab.texts(css(".time"))[0] }

// Where each bar inside an element starts and ends, in minutes.
pub fn bars(tab: BrowserTab, within: Str) -> List<(Int, Int)> {
  List.filled_by(tab.count(css("{within} rect")), index => {
    bar = css("{within} rect:nth-of-type({index + 1})")
    from = number(tab, bar, "x")
    (from, from + number(tab, bar, "width"))
  })
}

// What the chart says that a cage sang on one day.
pub fn sung(tab: BrowserTab, day: Int, place: Int) -> List<(Int, Int)> {
  bars(tab, ".log [data-day='{day}'] .sung.cage-{place}")
}

fn number(tab: BrowserTab, target: Str, attribute: Str) -> Int {
  tab.attribute(target, attribute)?.to_int() else panic("{target} has no number for {attribute}")
}

pub fn skip_days(tab: BrowserTab, days: Int) {
  for _ in 0..days { tab.click("Skip to midnight") }
}

// Takes a new game to the start of day 14, with four nymphs in each tray and their parents ticked.
pub fn hatch_both(tab: BrowserTab) {
  for name in ["Ember", "Sorrel", "Vesper", "Pip"] { tab.click("Mate {name}") }
  tab.click("Pair the cicadas")
  tab.click("Pair the katydids")
  skip_days(tab, 2)
}

pub fn listen(tab: BrowserTab, hours: Int) {
  tab.click("Listen")

  // An hour takes 2.5 s, and the watch is only moved on every 40 ms.
  wait(40ms * (hours * 2500).ceil_div(40))
  tab.click("Pause")
}

pub fn move_in(tab: BrowserTab, nymph: Str, replacing: Str) {
  tab.click("Move {nymph} in")
  tab.click("Replace {replacing}")
}

pub fn shelve(tab: BrowserTab, nymphs: [Str]) {
  for nymph in nymphs { tab.click("Shelve {nymph}") }
}

// Who is in each jar, with a dash for an empty one.
pub fn jars(tab: BrowserTab) -> Text {
  tab.texts(css(".jar b, .jar .unused p")).join(" ").replace("Empty jar", "-")
}

pub fn cages(tab: BrowserTab) -> Text { tab.texts(css(".cage .name")).join(" ") }

pub fn set_free(tab: BrowserTab, shelved: Str) {
  tab.click("Set {shelved} free")
  tab.click("Set free")
}

pub fn swap(tab: BrowserTab, shelved: Str, caged: Str) {
  tab.click("Swap {shelved}")
  tab.click("Swap with {caged}")
}

pub fn rename(tab: BrowserTab, name: Str, typed: Str) {
  tab.click("Rename {name}")
  tab.type("Name", typed)
  tab.press("enter")
}
