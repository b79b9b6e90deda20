import test_tabs { BrowserTab, css, open_tab, wait }
import ./sound/quiet { QuietSpeaker }
import ./sound/speaker { Speaker }
import ./testing/reading { chosen, time_shown }

with test_tabs, Speaker = QuietSpeaker {}

test "the keys work, even while a slider has the focus" {
  tab = open_tab("/")
  tab.focus("Lit at")
  tab.press("s")
  tab.press("l")
  wait(5s)
  tab.press("l")
  wait(5s)
  expect time_shown(tab) == "Day 13 02:00"
  tab.press("j")
  expect chosen(tab) == "Juniper"
  tab.press("k")
  expect chosen(tab) == "Ember"
  tab.press("m")
  expect tab.attribute("Mute", "aria-pressed") == "true"
}

fn hold(tab: BrowserTab, key: Str, repeats: Int) {
  tab.key_down(key)
  for _ in 0..repeats { tab.key_repeat(key) }
  tab.key_up(key)
}

test "a held S skips one day, a held L plays and a held M mutes" {
  set_time_limit(120s)
  tab = open_tab("/")
  hold(tab, "s", 20)
  expect time_shown(tab) == "Day 13 00:00"
  tab.press("s")
  expect time_shown(tab) == "Day 14 00:00"
  hold(tab, "l", 1)
  expect tab.is_visible("Pause")
  hold(tab, "m", 3)
  expect tab.attribute("Mute", "aria-pressed") == "true"
}

// This reads the keys from the page's own guide, so it also tries any that are added.
test "holding any shortcut but J or K does just what one press does" {
  set_time_limit(120s)
  (held, pressed) = (open_tab("/"), open_tab("/", browser: "another"))
  letters = held.texts(css(".keys kbd kbd")).map(cap => cap.lower_ascii())
  expect letters.has("s")
  for letter in letters.filter(other => other != "j" and other != "k") {
    for repeats in [1, 2] {
      hold(held, letter, repeats)
      pressed.press(letter)
      expect held.screen() == pressed.screen()
      expect held.attribute("Mute", "aria-pressed") == pressed.attribute("Mute", "aria-pressed")
    }
  }
}

test "J, K and a slider's arrows go on repeating" {
  tab = open_tab("/")
  hold(tab, "k", 3)
  expect chosen(tab) == "Tansy"
  hold(tab, "j", 2)
  expect chosen(tab) == "Vesper"
  tab.focus("Burns for")
  hold(tab, "right", 2)
  expect tab.value("Burns for") == "30"
}
