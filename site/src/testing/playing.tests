// Plays the page as a keeper would.
import json
import test_tabs { BrowserTab, open_blank_tab, wait }
import ../rules/game { Game }

pub fn open_game(game: Game) -> BrowserTab { open_save(json.encode(game)) }

pub fn open_save(text: Str) -> BrowserTab {
  tab = open_blank_tab()
  tab.store(:local, "night-watch", text)
  tab.visit("/")
  tab
}

pub fn skip_days(tab: BrowserTab, days: Int) {
  for _ in 0..days { tab.click("Skip to midnight") }
}

// Takes a new game to the start of day 14, with four nymphs in each tray and their parents ticked.
pub fn hatch_both(tab: BrowserTab) {
  for name in ["Ember", "Sorrel", "Vesper", "Pip"] { tab.click("Mate {name}") }
  tab.click("Pair the cicadas")
  tab.click("Pair the katydids")
  skip_days(tab, 2)
}

pub fn listen(tab: BrowserTab, hours: Int) {
  tab.click("Listen")

  // An hour takes 2.5 s, and the watch is only moved on every 40 ms.
  wait(40ms * (hours * 2500).ceil_div(40))
  tab.click("Pause")
}

pub fn move_in(tab: BrowserTab, nymph: Str, replacing: Str) {
  tab.click("Move {nymph} in")
  tab.click("Replace {replacing}")
}

pub fn shelve(tab: BrowserTab, nymphs: [Str]) {
  for nymph in nymphs { tab.click("Shelve {nymph}") }
}

pub fn set_free(tab: BrowserTab, shelved: Str) {
  tab.click("Set {shelved} free")
  tab.click("Set free")
}

pub fn swap(tab: BrowserTab, shelved: Str, caged: Str) {
  tab.click("Swap {shelved}")
  tab.click("Swap with {caged}")
}

pub fn rename(tab: BrowserTab, name: Str, typed: Str) {
  tab.click("Rename {name}")
  tab.type("Name", typed)
  tab.press("enter")
}

pub fn start_over(tab: BrowserTab) {
  tab.click("Start over…")
  tab.click("Start over")
}
