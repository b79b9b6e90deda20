// The keeper's names, wherever the page names an insect.
import test_tabs { BrowserTab, css, open_tab }
import ../rules/game { Game }
import ../rules/opening { opening_watch }
import ../testing/playing { hatch_both, move_in, open_game, rename, set_free, shelve, swap }
import ../testing/reading { cages, jars, news, nymphs, question }

with test_tabs

// Both trays have hatched. The singers are called C1 to C6, and the nymphs N1 to N8.
fn renamed_game() -> Game {
  var game = Game { watch: opening_watch() }
  caged = game.watch.cages.map(cage => cage.singer.insect)
  game.nursery.pair(caged[0], caged[2], 1, 1, game.names)
  game.nursery.pair(caged[1], caged[3], 1, 2, game.names)
  for place, insect in caged { game.rename(0, insect, "C{place + 1}") }
  for index, nymph in game.nursery.cicadas.young + game.nursery.katydids.young {
    game.rename(0, nymph, "N{index + 1}")
  }

  game
}

test "the keeper's names are used in every place, menu, question and piece of news" {
  set_time_limit(120s)
  tab = open_game(renamed_game())
  expect cages(tab) == "C1 C2 C3 C4 C5 C6" and tab.is_visible("Cage 2, C2")
  expect tab.texts(css(".portrait h2, .lamp-rail h2")) == ["C1's night", "C1"]
  expect tab.texts(css(".mate b")).join(" ") == "C1 C3 C5 C2 C4 C6"
  expect nymphs(tab) == "N1 N2 N3 N4 N5 N6 N7 N8"
  expect tab.has_text(css(".katydid-tray .caption"), "Nymphs of C2 and C4.")

  shelve(tab, ["N1"])
  expect news(tab) == "N1 goes to jar 1."
  move_in(tab, "N2", "C1")
  expect news(tab) == "N2 moves into cage 1, and C1 goes to jar 2."
  swap(tab, "N1", "C4")
  expect news(tab) == "N1 moves into cage 4, and C4 goes to jar 1."
  shelve(tab, ["N5", "N6", "N7", "N8"])
  expect jars(tab) == "C4 C1 N5 N6 N7 N8" and tab.is_visible("Mate N5")

  tab.click("Gather wild cicada eggs")
  expect question(tab)[0] == "Set N3 and N4 free?"
  tab.click("Cancel")
  tab.click("Move N3 in")
  expect tab.texts(css("[role=menu] b")).join(" ") == "N2 C2 C3 N1 C5 C6"
  tab.click("Replace C2")
  expect question(tab)[0] == "Set C2 free?" and question(tab)[1].starts_with("N3 needs the cage")
  tab.click("Set free")
  expect news(tab) == "N3 moves into cage 2, and C2 goes free."
  set_free(tab, "C1")
  expect news(tab) == "C1 goes free."
  expect tab.has_text(css(".cicada-tray .caption"), "Nymphs of C1 and C3.")
}

const names = ".cage .name, .jar b, .lamp-rail h2, .portrait h2, .mate b, .nymphs b"

// The top bar is left out, since the page scrolls under it, and so is each cage's own button.
const neighbors = "main button:not(.cage), main input[type=checkbox], .cage > svg, .doing, .dial, .plank > svg, main .traits"

fn expect_apart(tab: BrowserTab, named: Str, others: Str) {
  boxes = tab.bounding_boxes(css(named))
  beside = tab.bounding_boxes(css(others))
  expect not boxes.is_empty() and not beside.is_empty()
  for box in boxes {
    expect boxes.count(other => other.overlaps(box)) == 1
    expect not beside.any(other => other.overlaps(box))
  }
}

fn expect_nothing_covered(tab: BrowserTab) {
  expect not tab.overflows_horizontally(css("html"))
  expect_apart(tab, names, neighbors)
  for number in 1..=6 {
    expect not tab.overflows_horizontally("Jar {number}")
    expect not tab.overflows_horizontally(css(".cage.cage-{number - 1} .name"))
  }

  for part in [".portrait h2", ".lamp-rail h2", ".cicada-tray", ".katydid-tray"] {
    expect not tab.overflows_horizontally(css(part))
  }
}

fn expect_menu_fits(tab: BrowserTab, button: Str, width: Int) {
  tab.click(button)
  menu = tab.bounding_box(css("[role=menu]"))
  expect menu.x >= 0.0 and menu.x + menu.width <= F64(width)
  expect menu.y >= 0.0 and menu.y + menu.height <= 640.0
  expect not tab.overflows_horizontally(css("[role=menu]"))
  expect_apart(tab, "[role=menu] b", ".tomorrow")
  tab.press("escape")
}

test "the longest names cover nothing on a phone" {
  set_time_limit(120s)
  tab = open_tab("/")
  tab.resize(340, 640)
  hatch_both(tab)
  shelve(tab, ["Wick"])
  tab.click("Cage 5, Tansy")
  rename(tab, "Tansy", "W".repeat(16))
  rename(tab, "Wick", "M".repeat(16))
  rename(tab, "Fennel", "Understudy No. 2")
  expect_nothing_covered(tab)
  expect_menu_fits(tab, "Swap {"M".repeat(16)}", 340)
  expect_menu_fits(tab, "Move Understudy No. 2 in", 340)
}

fn long(name: Str) -> Text { "W".repeat(14) + name }

test "at any width, the page, its questions and its news fit when every name is of the longest" {
  set_time_limit(120s)
  var game = renamed_game()
  young = game.nursery.cicadas.young + game.nursery.katydids.young
  for insect in game.watch.cages.map(cage => cage.singer.insect) + young {
    game.rename(0, insect, long(game.names.of(insect)))
  }

  tab = open_game(game)
  width = each(340, 660, 820, 1280)
  tab.resize(width, 640)
  shelve(tab, [long("N5"), long("N6")])
  swap(tab, long("N5"), long("C1"))
  (bar, told) = (tab.bounding_box(css(".transport")), tab.bounding_box(css(".bulletin")))
  expect news(tab) == "{long("N5")} moves into cage 1, and {long("C1")} goes to jar 1."
  expect bar.y <= told.y and told.y + told.height <= bar.y + bar.height
  expect not tab.overflows_horizontally(css(".bulletin"))
  expect_apart(tab, ".bulletin", ".time, .transport button")
  expect_nothing_covered(tab)
  expect_menu_fits(tab, "Swap {long("N6")}", width)
  for button in ["Gather wild cicada eggs", "Rename {long("N1")}"] {
    tab.click(button)
    dialog = tab.bounding_box(css("dialog"))
    expect dialog.x >= 0.0 and dialog.x + dialog.width <= F64(width)
    expect not tab.overflows_horizontally(css("dialog"))
    tab.click("Cancel")
  }
}

test "spaces inside a name take up their room" {
  tab = open_tab("/")
  rename(tab, "Ember", "A B")
  narrow = tab.bounding_box(css(".mate.cage-0 b")).width
  rename(tab, "A B", "A     B")
  expect tab.bounding_box(css(".mate.cage-0 b")).width > narrow + 8.0
}
