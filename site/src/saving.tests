// What the browser keeps of a game, and what the page does when that fails.
import test_tabs { css, open_tab, wait }
import ./sound/quiet { QuietSpeaker }
import ./sound/speaker { Speaker }
import ./testing/playing { skip_days }
import ./testing/reading { sung, time_shown }

with test_tabs, Speaker = QuietSpeaker {}

test "a reload keeps the time, the chart, the lamps and the eggs" {
  set_time_limit(120s)
  tab = open_tab("/")
  tab.type("Burns for", "50")
  tab.click("Listen")
  wait(47s)
  tab.click("Pause")
  tab.click("Gather wild katydid eggs")
  before = tab.screen()
  tab.reload()
  expect tab.screen() == before and time_shown(tab) == "Day 13 15:48"
}

test "a change is saved at once, even while time stands still" {
  press = each("Pair the cicadas", "Gather wild katydid eggs", "Leave open", "Skip to midnight")
  tab = open_tab("/")
  tab.click("Mate Ember")
  tab.click("Mate Sorrel")
  shown = css(".time, .setting, .caption")
  untouched = tab.texts(shown)
  tab.click(press)
  changed = tab.texts(shown)
  tab.reload()
  expect tab.texts(shown) == changed and changed != untouched
}

test "a reload while listening loses nothing that was sung" {
  tab = open_tab("/")
  tab.click("Listen")
  wait(19s)
  expect time_shown(tab) == "Day 13 04:36" and sung(tab, 13, 5) == [(45, 225)]
  tab.reload()
  expect time_shown(tab) == "Day 13 04:36" and sung(tab, 13, 5) == [(45, 225)]
}

test "however the page is left, and at any pace, it opens again as it was" {
  set_time_limit(120s)
  tab = open_tab("/")
  tab.click(each("1 day a minute", "6 days a minute", "30 days a minute"))
  tab.click("Listen")
  wait(each(200ms, 1500ms))
  if each(false, true) { tab.hide() }
  shown = css(".time, .total, .portrait dd")
  left = tab.texts(shown)
  tab.close()
  expect open_tab("/").texts(shown) == left
}

// A tab that crashes has no chance to save.
test "while listening, what's heard is saved as it's heard" {
  tab = open_tab("/")
  tab.click("Listen")
  wait(17s)
  expect time_shown(open_tab("/")) == "Day 13 03:48"
}

test "a pause leaves nothing in the storage but the game" {
  tab = open_tab("/")
  tab.click("30 days a minute")
  tab.click("Listen")
  wait(400ms)
  expect tab.stored_keys(:local).size == 3
  tab.click("Pause")
  expect tab.stored_keys(:local) == ["night-watch"]
}

test "a keeper whose storage fills up while listening is told so once, and loses nothing" {
  tab = open_tab("/")
  tab.click("Listen")
  wait(6s)
  tab.set_storage_full(true)
  wait(3s)
  expect tab.count(css(".toast"), showing: "couldn't be saved") == 1
  expect time_shown(open_tab("/")) == "Day 12 23:24" and time_shown(tab) == "Day 13 00:36"
  tab.set_storage_full(false)
  tab.click("Pause")
  tab.reload()
  expect time_shown(tab) == "Day 13 00:36"
}

const unreadable_notice = "Your saved game couldn't be read, so this is a new one."

test "a saved game that breaks a rule is left aside with a notice, and its text is kept" {
  set_time_limit(120s)
  (good, bad) = each(
    (`"burns_for":0`, `"burns_for":300`),
    (`"period":1475`, `"period":1440`),
    (`"song":205`, `"song":301`),
    (`"kind":"cicada"`, `"kind":"cricket"`),
    (`"stretches":[]`, `"stretches":[{"from":5,"to":9}]`),
  )

  tab = open_tab("/")
  skip_days(tab, 1)
  text = tab.stored(:local, "night-watch") else ""
  expect text.contains(good)
  tab.store(:local, "night-watch", text.replace(good, bad), is_heard: false)
  tab.reload()
  expect time_shown(tab) == "Day 12 21:00" and tab.is_visible(unreadable_notice)
  skip_days(tab, 2)
  expect tab.stored(:local, "night-watch.unread") == text.replace(good, bad)
}

test "a keeper whose game can't be read is told so, and no other keeper is" {
  tab = open_tab("/")
  expect not tab.is_visible(unreadable_notice)
  skip_days(tab, 3)
  tab.reload()
  expect not tab.is_visible(unreadable_notice)
  text = tab.stored(:local, "night-watch") else ""
  tab.store(:local, "night-watch", text.first_bytes(1000), is_heard: false)
  tab.reload()
  wait(1m)
  expect time_shown(tab) == "Day 12 21:00" and tab.is_visible(unreadable_notice)
}
