// The keeper's names, wherever the page names an insect.
import test_tabs { BrowserTab, css }
import ../reading { cages, jars, move_in, open_game, set_free, shelve, swap }
import ../rules/game { Game }
import ../rules/opening { opening_watch }

with test_tabs

fn news(tab: BrowserTab) -> Text { tab.texts(css(".bulletin")).join("") }

fn question(tab: BrowserTab) -> Text { tab.texts(css("dialog > h2, dialog > p")).join(" ") }

// Both trays have hatched. The singers are called C1 to C6, and the nymphs N1 to N8.
fn renamed_game() -> Game {
  var game = Game { watch: opening_watch() }
  caged = game.watch.cages.map(cage => cage.singer.insect)
  game.nursery.pair(caged[0], caged[2], 1, 1, game.names)
  game.nursery.pair(caged[1], caged[3], 1, 2, game.names)
  for place, insect in caged { game.rename(0, insect, "C{place + 1}") }
  for index, nymph in game.nursery.cicadas.young + game.nursery.katydids.young {
    game.rename(0, nymph, "N{index + 1}")
  }

  game
}

test "the keeper's names are used in every place, menu, question and piece of news" {
  set_time_limit(120s)
  tab = open_game(renamed_game())
  expect cages(tab) == "C1 C2 C3 C4 C5 C6" and tab.is_visible("Cage 2, C2")
  expect tab.texts(css(".portrait h2, .lamp-rail h2")) == ["C1's night", "C1"]
  expect tab.texts(css(".mate b")).join(" ") == "C1 C3 C5 C2 C4 C6"
  expect tab.texts(css(".nymphs b")).join(" ") == "N1 N2 N3 N4 N5 N6 N7 N8"
  expect tab.has_text(css(".katydid-tray .news"), "Nymphs of C2 and C4.")

  shelve(tab, ["N1"])
  expect news(tab) == "N1 goes to jar 1."
  move_in(tab, "N2", "C1")
  expect news(tab) == "N2 moves into cage 1, and C1 goes to jar 2."
  swap(tab, "N1", "C4")
  expect news(tab) == "N1 moves into cage 4, and C4 goes to jar 1."
  shelve(tab, ["N5", "N6", "N7", "N8"])
  expect jars(tab) == "C4 C1 N5 N6 N7 N8" and tab.is_visible("Mate N5")

  tab.click("Gather wild cicada eggs")
  expect question(tab).starts_with("Set N3 and N4 free?")
  tab.click("Cancel")
  tab.click("Move N3 in")
  expect tab.texts(css("[role=menu] b")).join(" ") == "N2 C2 C3 N1 C5 C6"
  tab.click("Replace C2")
  expect question(tab).starts_with("Set C2 free? N3 needs the cage")
  tab.click("Set free")
  expect news(tab) == "N3 moves into cage 2, and C2 goes free."
  set_free(tab, "C1")
  expect news(tab) == "C1 goes free."
  expect tab.has_text(css(".cicada-tray .news"), "Nymphs of C1 and C3.")
}
