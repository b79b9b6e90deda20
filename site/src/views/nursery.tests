import test_tabs { BrowserTab, css, open_tab }
import ../testing/playing { move_in, set_free, skip_days }
import ../testing/reading { bars, sung, ticked }

with test_tabs

fn pair_ember_and_sorrel(tab: BrowserTab) {
  tab.click("Mate Ember")
  tab.click("Mate Sorrel")
  tab.click("Pair the cicadas")
}

// Reads "24 h 05" as 1445.
fn minutes(text: Str) -> Int {
  numbers = text.words().list().filter_map(word => word.to_int())
  numbers[0] * 60 + (numbers.get(1) else 0)
}

// The nymphs' inner days if `row` is 1, and their songs if it's 2.
fn nymph_traits(tab: BrowserTab, row: Int) -> List<Int> {
  tab.texts(css(".nymphs .traits > :nth-child({row}) span")).map(text => minutes(text))
}

test "a pair lays eggs that hatch at the second midnight, within the promised range" {
  tab = open_tab("/")
  expect tab.is_disabled("Pair the cicadas")
  pair_ember_and_sorrel(tab)
  expect tab.texts(css(".cicada-tray .prospects"))
    == ["Their young will have inner days of 23 h 43 to 24 h 07, and songs of 2 h 35 to 3 h 55."]
  expect tab.is_visible("Eggs of Ember and Sorrel, which hatch at midnight tomorrow night.")
  expect tab.is_disabled("Pair the cicadas") and tab.is_disabled("Gather wild cicada eggs")

  skip_days(tab, 1)
  expect tab.is_visible("Eggs of Ember and Sorrel, which hatch at midnight tonight.")
  skip_days(tab, 1)
  expect tab.is_visible("The cicada eggs have hatched in the nursery.")
  expect tab.texts(css(".nymphs b")) == ["Bramble", "Fennel", "Wick", "Clover"]
  expect nymph_traits(tab, 1).count(period => 1423 <= period <= 1447) == 4
  expect nymph_traits(tab, 2).count(song => 155 <= song <= 235) == 4
}

test "a nymph that moves into a dark cage sings the day and the song that its card showed" {
  tab = open_tab("/")
  pair_ember_and_sorrel(tab)
  skip_days(tab, 2)
  (period, song) = (nymph_traits(tab, 1)[1], nymph_traits(tab, 2)[1])
  move_in(tab, "Fennel", "Pip")
  expect tab.is_visible("Cicada, generation 1, in cage 4")
  expect tab.texts(css(".nymphs b")) == ["Bramble", "Wick", "Clover"]
  foretold = bars(tab, ".forecast [data-day='15'] .cage-3")

  skip_days(tab, 2)
  (start, end) = sung(tab, 14, 3)[0]
  expect end - start == song
  expect sung(tab, 15, 3) == [(start + period - 1440, end + period - 1440)]
  expect sung(tab, 15, 3) == foretold
}

test "a third mate takes the place of the first, and one that's set free is no longer ticked" {
  tab = open_tab("/")
  pair_ember_and_sorrel(tab)
  tab.click("Mate Tansy")
  expect ticked(tab) == ["Sorrel", "Tansy"]
  skip_days(tab, 2)
  move_in(tab, "Wick", "Tansy")
  set_free(tab, "Tansy")
  expect ticked(tab) == ["Sorrel"]
  expect tab.is_disabled("Pair the cicadas")
  tab.click("Mate Wick")
  expect ticked(tab) == ["Sorrel", "Wick"]
}

test "a kind that's down to one singer can be brought back from the garden" {
  tab = open_tab("/")
  pair_ember_and_sorrel(tab)
  skip_days(tab, 2)
  for (nymph, katydid) in [("Wick", "Pip"), ("Clover", "Vesper")] {
    move_in(tab, nymph, katydid)
    set_free(tab, katydid)
  }

  expect tab.is_visible("A pair needs two katydids, caged or shelved. Gather wild eggs for more.")
  tab.click("Gather wild katydid eggs")
  skip_days(tab, 2)
  move_in(tab, "Dusk", "Ember")
  expect tab.is_visible("Wild katydid, in cage 1")
  expect tab.texts(css(".katydid-tray .mate b")) == ["Dusk", "Juniper"]
}

test "a nymph moves into the cage that was chosen for it, and no other" {
  place = each(0..6)
  var names: List<Text> = ["Ember", "Vesper", "Sorrel", "Pip", "Tansy", "Juniper"]
  tab = open_tab("/")
  tab.click("Gather wild cicada eggs")
  skip_days(tab, 2)
  move_in(tab, "Wick", names[place])
  names[place] = "Wick"
  expect tab.texts(css(".cage .name")) == names
}

test "the same pair has different young the next time" {
  tab = open_tab("/")
  pair_ember_and_sorrel(tab)
  skip_days(tab, 2)
  first_songs = nymph_traits(tab, 2)
  tab.click("Pair the cicadas")
  tab.click("Set free")
  skip_days(tab, 2)
  expect nymph_traits(tab, 2).size == 4 and nymph_traits(tab, 2) != first_songs
}
