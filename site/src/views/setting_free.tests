// Nobody leaves a cage or a jar for good unless the keeper was asked about it, and said yes.
import test_tabs { BrowserTab, open_tab, wait }
import ../sound/quiet { QuietSpeaker }
import ../sound/speaker { Speaker }
import ../testing/playing { hatch_both, move_in, set_free, shelve, skip_days, start_over, swap }
import ../testing/reading { cages, everyone, jars, question, time_shown }
import ../testing/two_tabs { Tabs }

with test_tabs, Speaker = QuietSpeaker {}

const too_late = "Another tab has changed the game, so nobody was moved and nobody went free."
const full_shelf = "Bramble Fennel Wick Clover Dusk Hazel"

fn open_full_shelf() -> BrowserTab {
  tab = open_tab("/")
  hatch_both(tab)
  shelve(tab, full_shelf.words().list())
  tab
}

type Asking = about_pip | about_wick

fn ask(tab: BrowserTab, asking: Asking) {
  if asking == :about_pip { move_in(tab, "Sedge", "Pip") } else { tab.click("Set Wick free") }
  expect question(tab)[0] == if asking == :about_pip { "Set Pip free?" } else { "Set Wick free?" }
}

test "a full shelf means a question, and a jar that has been emptied is used without one" {
  set_time_limit(120s)
  tab = open_full_shelf()
  ask(tab, :about_pip)
  tab.click("Set free")
  expect everyone(tab) == ["Ember Vesper Sorrel Sedge Tansy Juniper", full_shelf, "Minnow"]
  expect tab.is_visible("Sedge moves into cage 4, and Pip goes free.")

  ask(tab, :about_wick)
  tab.click("Set free")
  tab.reload()
  expect jars(tab) == "Bramble Fennel - Clover Dusk Hazel"

  move_in(tab, "Minnow", "Vesper")
  expect question(tab) == []
    and tab.is_visible("Minnow moves into cage 2, and Vesper goes to jar 3.")
  expect everyone(tab)
    == ["Ember Minnow Sorrel Sedge Tansy Juniper", "Bramble Fennel Vesper Clover Dusk Hazel", ""]
}

test "declining, Escape and a reload each leave everyone where they were" {
  set_time_limit(120s)
  tab = open_full_shelf()
  before: List<Text> = ["Ember Vesper Sorrel Pip Tansy Juniper", full_shelf, "Sedge Minnow"]
  for asking in Asking.all {
    ask(tab, asking)
    expect tab.is_focused("Cancel")
    tab.click("Cancel")
    expect everyone(tab) == before
    ask(tab, asking)
    tab.press("escape")
    expect everyone(tab) == before and question(tab) == []
    ask(tab, asking)
    tab.reload()
    expect everyone(tab) == before and question(tab) == []
  }
}

test "time goes on behind either question, and a yes on another day still counts" {
  set_time_limit(120s)
  tab = open_full_shelf()
  tab.click("6 days a minute")
  tab.click("Listen")
  ask(tab, Asking.all[each(0..2)])
  wait(15s)
  expect time_shown(tab) == "Day 15 12:00"
  tab.click("Set free")
  expect everyone(tab).join(" ").words().list().count(name => name != "-") == 13
}

test "a yes does nothing once another tab has changed who is on the shelf" {
  set_time_limit(120s)
  first = open_full_shelf()
  ask(first, Asking.all[each(0..2)])
  second = open_tab("/")
  set_free(second, "Hazel")
  if each(false, true) { shelve(second, [each("Sedge", "Minnow")]) }
  left = everyone(second)
  first.click("Set free")
  expect everyone(first) == left and everyone(second) == left and first.is_visible(too_late)
}

test "a yes does nothing once another tab has moved the nymph, or the singer that it replaces" {
  set_time_limit(120s)
  first = open_full_shelf()
  ask(first, :about_pip)
  second = open_tab("/")
  (nymph, replaced) = each(("Sedge", "Ember"), ("Minnow", "Pip"))
  move_in(second, nymph, replaced)
  second.click("Set free")
  left = everyone(second)
  first.click("Set free")
  expect everyone(first) == left and everyone(second) == left and first.is_visible(too_late)
}

test "a yes does nothing once another tab has swapped the insect that it's about" {
  set_time_limit(120s)
  first = open_full_shelf()
  ask(first, :about_pip)
  second = open_tab("/")
  swap(second, "Bramble", "Pip")
  first.click("Set free")
  for tab in [first, second] {
    expect cages(tab) == "Ember Vesper Sorrel Bramble Tansy Juniper"
    expect everyone(tab)[1..] == ["Pip Fennel Wick Clover Dusk Hazel", "Sedge Minnow"]
  }

  expect first.is_visible(too_late)
}

test "when another tab only rearranges the jars, a yes counts unless its own insect has moved" {
  set_time_limit(120s)
  first = open_full_shelf()
  ask(first, :about_wick)
  second = open_tab("/")
  (moved, left) = each(
    ("Wick", "Wick Fennel Bramble Clover Dusk Hazel"),
    ("Fennel", "Fennel Bramble - Clover Dusk Hazel"),
  )

  swap(second, "Bramble", "Ember")
  swap(second, moved, "Bramble")
  swap(second, "Ember", moved)
  first.click("Set free")
  expect jars(second) == left and first.is_visible(too_late) == (moved == "Wick")
}

test "a yes still counts if another tab has changed only the rest of the game" {
  set_time_limit(120s)
  first = open_full_shelf()
  ask(first, :about_pip)
  second = open_tab("/")
  move_in(second, "Minnow", "Ember")
  second.click("Set free")
  skip_days(second, 1)
  first.click("Set free")
  expect everyone(second) == ["Minnow Vesper Sorrel Sedge Tansy Juniper", full_shelf, ""]
}

test "a yes about one game's Ember doesn't free the next game's" {
  set_time_limit(120s)
  first = open_tab("/")
  hatch_both(first)
  move_in(first, "Bramble", "Ember")
  first.click("Set Ember free")
  second = open_tab("/")
  start_over(second)
  hatch_both(second)
  move_in(second, "Bramble", "Ember")
  first.click("Set free")
  expect jars(second) == "Ember - - - - -" and first.is_visible(too_late)
}

type Attempt = shelving | moving_in | swapping | freeing

test "a tab that slept through another's move doesn't save over it" {
  set_time_limit(120s)
  frozen = open_tab("/")
  hatch_both(frozen)
  shelve(frozen, ["Wick"])
  var tabs = Tabs(frozen)
  move_in(tabs.b, "Dusk", "Pip")
  tabs.exchange(a_hears: false)
  match Attempt.all[each(0..Attempt.all.size)] {
    :shelving => shelve(frozen, ["Sedge"])
    :moving_in => move_in(frozen, "Sedge", "Pip")
    :swapping => swap(frozen, "Wick", "Pip")
    :freeing => set_free(frozen, "Wick")
  }

  expect everyone(frozen) == everyone(tabs.b) and frozen.is_visible(too_late)
}

test "a game that couldn't be saved isn't lost to a move" {
  tab = open_tab("/")
  hatch_both(tab)
  tab.set_storage_full(true)
  skip_days(tab, 1)
  shelve(tab, ["Wick", "Dusk"])
  set_free(tab, "Wick")
  expect time_shown(tab) == "Day 15 00:00" and jars(tab) == "- Dusk - - - -"
}
