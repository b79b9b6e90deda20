// A new clutch takes the place of the nymphs in its tray, so the keeper is asked first.
import test_tabs { BrowserTab, css, open_tab }
import ../reading { hatch_both }

with test_tabs

// Each nymph's name and traits, and whatever is said of eggs.
fn trays(tab: BrowserTab) -> List<Text> { tab.texts(css(".clutch")) }

test "one press of Pair or Gather loses no nymphs" {
  tab = open_tab("/")
  hatch_both(tab)
  hatched = trays(tab)
  tab.click(each("Gather wild cicada eggs", "Pair the cicadas"))
  expect trays(tab) == hatched
}
