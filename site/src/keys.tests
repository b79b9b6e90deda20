import test_tabs { BrowserTab, css, open_tab, wait }
import ./reading { time_shown }
import ./sound/quiet { QuietSpeaker }
import ./sound/speaker { Speaker }

with test_tabs, Speaker = QuietSpeaker {}

test "the keys work, even while a slider has the focus" {
  tab = open_tab("/")
  tab.focus("Lit at")
  tab.press("s")
  tab.press("l")
  wait(5s)
  tab.press("l")
  wait(5s)
  expect time_shown(tab) == "Day 13 02:00"
  tab.press("j")
  expect tab.texts(css(".portrait h2")) == ["Juniper"]
  tab.press("k")
  expect tab.texts(css(".portrait h2")) == ["Ember"]
  tab.press("m")
  expect tab.attribute("Mute", "aria-pressed") == "true"
}

fn hold(tab: BrowserTab, key: Str, repeats: Int) {
  tab.key_down(key)
  for _ in 0..repeats { tab.key_repeat(key) }
  tab.key_up(key)
}

test "a held S skips one day, a held L plays and a held M mutes" {
  set_time_limit(120s)
  tab = open_tab("/")
  hold(tab, "s", 20)
  expect time_shown(tab) == "Day 13 00:00"
  tab.press("s")
  expect time_shown(tab) == "Day 14 00:00"
  hold(tab, "l", 1)
  expect tab.is_visible("Pause")
  hold(tab, "m", 3)
  expect tab.attribute("Mute", "aria-pressed") == "true"
}
