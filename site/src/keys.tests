import test_tabs { css, open_tab, wait }
import ./reading { time_shown }
import ./sound/quiet { QuietSpeaker }
import ./sound/speaker { Speaker }

test "the keys work, even while a slider has the focus" with test_tabs, Speaker = QuietSpeaker {} {
  tab = open_tab("/")
  tab.focus("Lit at")
  tab.press("s")
  tab.press("l")
  wait(5s)
  tab.press("l")
  wait(5s)
  expect time_shown(tab) == "Day 13 02:00"
  tab.press("j")
  expect tab.texts(css(".portrait h2")) == ["Juniper"]
  tab.press("k")
  expect tab.texts(css(".portrait h2")) == ["Ember"]
  tab.press("m")
  expect tab.attribute("Mute", "aria-pressed") == "true"
}
