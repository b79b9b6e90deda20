// How long a tick beside a mate lasts.
import test_tabs { BrowserTab, css, open_tab }

with test_tabs

const mates: List<Text> = ["Ember", "Sorrel", "Vesper", "Pip"]

fn ticked(tab: BrowserTab) -> List<Text> { tab.texts(css(".mate:has(:checked) b")) }

fn has_no_pair(tab: BrowserTab) -> Bool {
  ticked(tab) == [] and tab.is_disabled("Pair the cicadas") and tab.is_disabled("Pair the katydids")
}

test "starting over unticks every mate, unless it's declined" {
  tab = open_tab("/")
  for name in mates { tab.click("Mate {name}") }
  tab.click("Start over…")
  tab.click("Cancel")
  expect ticked(tab) == mates
  tab.click("Start over…")
  tab.click("Start over")
  expect has_no_pair(tab)
}
