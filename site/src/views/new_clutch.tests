// A new clutch takes the place of the nymphs in its tray, so the keeper is asked first.
import test_tabs { BrowserTab, css, open_tab, wait }
import ../sound/quiet { QuietSpeaker }
import ../sound/speaker { Speaker }
import ../testing/playing { hatch_both, move_in, set_free, shelve, skip_days, start_over }
import ../testing/reading { cages, caption, has_dialog, jars, notices, question, time_shown }
import ../testing/two_tabs { Tabs }

with test_tabs, Speaker = QuietSpeaker {}

const too_late = "The tray or the mates have changed, so no eggs were laid and nobody went free."

// Each nymph's name and traits, and whatever is said of eggs.
fn trays(tab: BrowserTab) -> List<Text> { tab.texts(css(".clutch")) }

fn asks(tab: BrowserTab, title: Str) -> Bool {
  detail = "The new clutch needs the tray, and a nymph that goes free is gone for good."
  question(tab) == [title, detail]
}

test "one press of Pair or Gather loses no nymphs" {
  tab = open_tab("/")
  hatch_both(tab)
  hatched = trays(tab)
  tab.click(each("Gather wild cicada eggs", "Pair the cicadas"))
  expect trays(tab) == hatched
}

test "declining, Escape and a reload each leave both trays as they were" {
  set_time_limit(120s)
  tab = open_tab("/")
  hatch_both(tab)
  hatched = trays(tab)
  tab.click("Gather wild cicada eggs")
  expect asks(tab, "Set Bramble, Fennel, Wick and Clover free?") and tab.is_focused("Cancel")
  tab.click("Cancel")
  expect trays(tab) == hatched

  tab.click("Pair the cicadas")
  tab.press("escape")
  expect trays(tab) == hatched and not has_dialog(tab)

  tab.click("Pair the cicadas")
  expect asks(tab, "Set Bramble, Fennel, Wick and Clover free?")
  tab.reload()
  expect trays(tab) == hatched and not has_dialog(tab)
}

test "the question names the nymphs that are left, and a yes changes only their tray" {
  set_time_limit(120s)
  tab = open_tab("/")
  hatch_both(tab)
  move_in(tab, "Wick", "Tansy")
  others = css(".katydid-tray .clutch, .cage, .forecast .total")
  before = tab.texts(others)
  tab.click("Pair the cicadas")
  expect asks(tab, "Set Bramble, Fennel and Clover free?")
  tab.click("Set free")
  expect trays(tab)[0] == "Eggs of Ember and Sorrel, which hatch at midnight tomorrow night."
  expect tab.count(css(".eggs span")) == 4 and tab.texts(others) == before

  skip_days(tab, 1)
  expect tab.count(css(".eggs span")) == 4
  skip_days(tab, 1)
  expect time_shown(tab) == "Day 16 00:00"
  expect tab.texts(css(".cicada-tray .nymphs b")) == ["Thistle", "Cinder", "Willow", "Burr"]
}

test "even one nymph is asked about, but an empty tray isn't, whatever the other holds" {
  set_time_limit(120s)
  tab = open_tab("/")
  hatch_both(tab)
  move_in(tab, "Bramble", "Ember")
  for (leaving, nymph, title) in [
    ("Sorrel", "Fennel", "Set Wick and Clover free?"),
    ("Tansy", "Wick", "Set Clover free?"),
  ] {
    move_in(tab, nymph, leaving)
    tab.click("Gather wild cicada eggs")
    expect asks(tab, title)
    tab.click("Cancel")
  }

  move_in(tab, "Clover", "Juniper")
  tab.click("Gather wild cicada eggs")
  expect not has_dialog(tab) and tab.count(css(".cicada-tray .eggs span")) == 4
  expect tab.count(css(".katydid-tray .nymphs li")) == 4
}

test "time goes on behind the question, and the eggs hatch at the second midnight after the yes" {
  set_time_limit(120s)
  tab = open_tab("/")
  hatch_both(tab)
  tab.click("Listen")
  tab.click("Gather wild katydid eggs")
  wait(90s)
  expect time_shown(tab) == "Day 15 12:00" and asks(tab, "Set Dusk, Hazel, Sedge and Minnow free?")
  tab.click("Set free")
  skip_days(tab, 1)
  expect caption(tab, "katydid") == "Eggs from the garden, which hatch at midnight tonight."
  skip_days(tab, 1)
  expect time_shown(tab) == "Day 17 00:00"
  expect tab.texts(css(".katydid-tray .nymphs b")) == ["Thistle", "Cinder", "Willow", "Burr"]
}

type Meddling = lay_eggs | hatch_others | take_a_nymph | free_a_mate | hatch_namesakes

fn meddle(tab: BrowserTab, meddling: Meddling) {
  match meddling {
    :lay_eggs | :hatch_others => {
      tab.click("Gather wild cicada eggs")
      tab.click("Set free")
      if meddling == :hatch_others { skip_days(tab, 2) }
    }
    :take_a_nymph => move_in(tab, "Wick", "Tansy")
    :free_a_mate => {
      move_in(tab, "Dusk", "Sorrel")
      set_free(tab, "Sorrel")
    }

    // A new game hands out the same names again.
    :hatch_namesakes => {
      start_over(tab)
      hatch_both(tab)
    }
  }
}

test "a yes does nothing once another tab has changed the tray or the mates" {
  set_time_limit(120s)
  first = open_tab("/")
  hatch_both(first)
  first.click("Pair the cicadas")
  second = open_tab("/")
  meddle(second, Meddling.all[each(0..Meddling.all.size)])
  left = trays(second)
  first.click("Set free")
  expect trays(first) == left and trays(second) == left and first.is_visible(too_late)
}

test "a yes still counts if another tab has changed only the rest of the game" {
  set_time_limit(120s)
  first = open_tab("/")
  hatch_both(first)
  first.click("Pair the cicadas")
  second = open_tab("/")
  move_in(second, "Dusk", "Tansy")
  skip_days(second, 1)
  first.click("Set free")
  expect trays(second)[0] == "Eggs of Ember and Sorrel, which hatch at midnight tomorrow night."
  expect second.texts(css(".nymphs b")) == ["Hazel", "Sedge", "Minnow"]
  expect trays(first) == trays(second) and not first.is_visible(too_late)
}

test "a yes to wild eggs still counts, though a ticked mate has gone and the shelf has changed" {
  set_time_limit(120s)
  first = open_tab("/")
  hatch_both(first)
  first.click("Gather wild cicada eggs")
  second = open_tab("/")
  move_in(second, "Dusk", "Sorrel")
  set_free(second, "Sorrel")
  shelve(second, ["Hazel"])
  first.click("Set free")
  expect notices(first) == []
  expect caption(first, "cicada") == "Eggs from the garden, which hatch at midnight tomorrow night."
  expect cages(first) == "Ember Vesper Dusk Pip Tansy Juniper" and jars(first) == "Hazel - - - - -"
}

test "a tab that slept through another's clutch doesn't lay over it" {
  set_time_limit(120s)
  is_asking = each(false, true)
  frozen = open_tab("/")
  if is_asking {
    hatch_both(frozen)
    frozen.click("Gather wild cicada eggs")
  }

  var tabs = Tabs(frozen)
  if is_asking { start_over(tabs.b) }
  tabs.b.click("Gather wild cicada eggs")
  skip_days(tabs.b, 2)
  tabs.exchange(a_hears: false)
  frozen.click(if is_asking { "Set free" } else { "Gather wild cicada eggs" })
  expect trays(frozen) == trays(tabs.b) and frozen.is_visible(too_late)
}

test "a game that couldn't be saved isn't lost to a new clutch" {
  tab = open_tab("/")
  skip_days(tab, 1)
  tab.set_storage_full(true)
  skip_days(tab, 2)
  tab.click("Gather wild cicada eggs")
  expect time_shown(tab) == "Day 15 00:00" and tab.count(css(".eggs span")) == 4
}
