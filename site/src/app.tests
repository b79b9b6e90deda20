import test_tabs { css, open_tab, wait }
import ./reading { bars, skip_days, sung, time_shown }

with test_tabs

test "a day takes a minute, and time stands still during a pause" {
  tab = open_tab("/")
  wait(5s)
  expect time_shown(tab) == "Day 14 00:00"
  tab.click("Listen")
  wait(30s)
  tab.click("Pause")
  expect time_shown(tab) == "Day 14 12:00"
  wait(5s)
  expect time_shown(tab) == "Day 14 12:00"
}

test "the pace can be changed while time is passing" {
  tab = open_tab("/")
  tab.click("Listen")
  tab.click("6 days a minute")
  wait(5s)
  expect time_shown(tab) == "Day 14 12:00"
  tab.click("30 days a minute")
  wait(3s)
  expect time_shown(tab) == "Day 16 00:00"
}

// Ember's first dusk was 540 minutes before day 1. Its song starts 1003¾ minutes after each dusk,
// which is at minute 464 on day 1, and 35 minutes later on each day after that.
test "the chart shows a singer in the dark starting 35 minutes later each day" {
  tab = open_tab("/")
  for day in 1..=13 {
    start = 464 + 35 * (day - 1)
    expect sung(tab, day, 0) == [(start, start + 205)]
  }
}

test "today's row is marked only as far as the present minute" {
  tab = open_tab("/")
  tab.click("Listen")
  wait(40s)
  expect time_shown(tab) == "Day 14 16:00"
  expect sung(tab, 14, 0) == [(919, 960)]
  tab.click("Skip to midnight")
  expect sung(tab, 14, 0) == [(919, 1124)]
  expect bars(tab, ".log [data-day='15']") == []
}

test "a day's total counts each minute of song once, and the rest is marked as silence" {
  tab = open_tab("/")
  for day in [1, 7, 13] {
    songs = [0, 1, 2, 3, 4, 5].flat_map(place => sung(tab, day, place))
    silences = bars(tab, ".log [data-day='{day}'] .silence")
    var total = 0
    for minute in 0..1440 {
      has_song = songs.any(((from, to)) => from <= minute < to)
      expect has_song != silences.any(((from, to)) => from <= minute < to)
      if has_song { total += 1 }
    }

    expect tab.texts(css(".log [data-day='{day}'] .total"))
      == ["{total / 60} h {(total % 60).zero_pad(2)}"]
  }
}

test "earlier days can be brought back" {
  tab = open_tab("/")
  skip_days(tab, 3)
  expect tab.count(css(".log [data-day]")) == 14 and sung(tab, 1, 0) == []
  tab.click("Earlier days")
  expect tab.count(css(".log [data-day]")) == 17 and sung(tab, 1, 0) == [(464, 669)]
}
