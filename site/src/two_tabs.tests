// The keeper goes back and forth between two tabs, and the one that was used last is in charge.
import test_tabs { BrowserTab, css, open_tab, wait }
import ./sound/quiet { QuietSpeaker }
import ./sound/speaker { Speaker }
import ./testing/playing { rename, skip_days, start_over }
import ./testing/reading { game_shown, is_listening, songs, time_shown }

with test_tabs, Speaker = QuietSpeaker {}

// Some of these leave the game just as it was, which counts as using a tab all the same.
type Use = listen_or_pause | skip | open_shade | draw_shade | start_over

fn use_tab(tab: BrowserTab, use: Use) {
  match use {
    :listen_or_pause => tab.click(css(".play"))
    :skip => tab.click("Skip to midnight")
    :open_shade => tab.click("Leave open")
    :draw_shade => tab.click("Keep drawn")
    :start_over => start_over(tab)
  }
}

test "only the tab that was used last goes on listening, and the other shows its game" {
  set_time_limit(120s)
  (used, other) = (open_tab("/"), open_tab("/"))
  listener = each(some(used), some(other), none)
  if listener is some(tab) {
    tab.click("Listen")

    // This is either before its first save, or after it.
    wait(each(1s, 5200ms))
  }

  use = Use.all[each(0..Use.all.size)]
  goes_on = match use {
    :listen_or_pause => listener != used
    :start_over => false
    :skip | :open_shade | :draw_shade => listener == used
  }

  use_tab(used, use)
  game = game_shown(used)
  expect game_shown(other) == game and not is_listening(other)

  wait(5200ms)
  expect is_listening(used) == goes_on and not is_listening(other)
  expect goes_on or game_shown(used) == game and game_shown(other) == game
}

test "a second tab takes over from where a listening one had got to" {
  set_time_limit(120s)
  first = open_tab("/")
  skip_days(first, 1)
  second = open_tab("/")
  first.click("Cage 3, Sorrel")
  first.click("6 days a minute")
  first.click("Listen")
  wait(4520ms)
  expect time_shown(first) == "Day 13 10:50"

  listens = each(false, true)
  if listens { second.click("Listen") } else { rename(second, "Ember", "Old Copper") }
  expect not is_listening(first) and is_listening(second) == listens
  second.click("Cage 3, Sorrel")
  for tab in [first, second] {
    expect time_shown(tab) == "Day 13 10:50" and tab.texts(css(".portrait dd"))[3] == "08:17–10:50"
  }

  skip_days(second, 1)
  alone = open_tab("/", browser: "elsewhere")
  skip_days(alone, 2)
  expect second.texts(css(".log [data-day='13'] .total")) == ["15 h 22"]
  expect songs(second, 13) == songs(alone, 13)
}
