import test_tabs { css, open_tab, wait }
import ./sound/quiet { QuietSpeaker }
import ./testing/playing { skip_days, start_over }
import ./testing/reading { bars, chosen, songs, sung, time_shown }

with test_tabs, Speaker = QuietSpeaker {}

test "a day takes a minute, and time stands still during a pause" {
  tab = open_tab("/")
  wait(5s)
  expect time_shown(tab) == "Day 12 21:00"
  tab.click("Listen")
  wait(30s)
  tab.click("Pause")
  expect time_shown(tab) == "Day 13 09:00"
  wait(5s)
  expect time_shown(tab) == "Day 13 09:00"
}

test "the pace can be changed while time is passing" {
  tab = open_tab("/")
  tab.click("Listen")
  tab.click("6 days a minute")
  wait(5s)
  expect time_shown(tab) == "Day 13 09:00"
  tab.click("30 days a minute")
  wait(3s)
  expect time_shown(tab) == "Day 14 21:00"
}

// Ember's first dusk was 540 minutes before day 1. Its song starts 1003¾ minutes after each dusk,
// which is at minute 464 on day 1, and 35 minutes later on each day after that.
test "the chart shows a singer in the dark starting 35 minutes later each day" {
  tab = open_tab("/")
  for day in 1..=12 {
    start = 464 + 35 * (day - 1)
    expect sung(tab, day, 0) == [(start, start + 205)]
  }
}

test "today's row is marked only as far as the present minute" {
  tab = open_tab("/")
  tab.click("Listen")
  wait(45s)
  expect time_shown(tab) == "Day 13 15:00"
  expect sung(tab, 13, 0) == [(884, 900)]

  // Fifteen hours have passed, with silences of 272 and 83 minutes.
  expect tab.texts(css(".today .total")) == ["9 h 05"]
  tab.click("Skip to midnight")
  expect sung(tab, 13, 0) == [(884, 1089)]
  expect bars(tab, ".log [data-day='14']") == []
}

test "a day's total counts each minute of song once, and the rest is marked as silence" {
  tab = open_tab("/")
  for day in [1, 7, 11] {
    stretches = songs(tab, day).flat_map(song => song)
    silences = bars(tab, ".log [data-day='{day}'] .silence")
    var total = 0
    for minute in 0..1440 {
      has_song = stretches.any(((from, to)) => from <= minute < to)
      expect has_song != silences.any(((from, to)) => from <= minute < to)
      if has_song { total += 1 }
    }

    expect tab.texts(css(".log [data-day='{day}'] .total"))
      == ["{total / 60} h {(total % 60).zero_pad(2)}"]
  }
}

test "earlier days can be brought back" {
  tab = open_tab("/")
  skip_days(tab, 3)
  expect tab.count(css(".log [data-day]")) == 12 and sung(tab, 1, 0) == []
  tab.click("Earlier days")
  expect tab.count(css(".log [data-day]")) == 15 and sung(tab, 1, 0) == [(464, 669)]
}

test "the cages show who is singing, whose shade is drawn and whose lamp is lit" {
  tab = open_tab("/")
  expect tab.texts(css(".cage:has(.doing.singing) .name")) == ["Vesper"]
  expect tab.texts(css(".cage:has(.shaded) .name")) == ["Ember", "Pip", "Juniper"]
  expect tab.texts(css(".cage:has(.lamplit) .name")) == ["Juniper"]
  tab.click("Listen")
  wait(30s)
  expect tab.texts(css(".cage:has(.doing.singing) .name")) == ["Sorrel"]
  expect tab.count(css(".lamplit")) == 0
}

test "the chart shows the light of the chosen cage" {
  tab = open_tab("/")
  light = ".log [data-day='5'] .lit"
  expect bars(tab, light) == []
  tab.click("Cage 2, Vesper")
  expect bars(tab, light) == [(360, 1080)]
  tab.click("Cage 6, Juniper")
  expect bars(tab, light) == [(1200, 1290)]
}

test "tomorrow's silences are spelled out, and are the ones that the chart then shows" {
  tab = open_tab("/")
  said = tab.texts(css(".gaps"))
  skip_days(tab, 2)
  gaps = bars(tab, ".log [data-day='13'] .silence").map(((from, to)) => {
    "{(from / 60).zero_pad(2)}:{(from % 60).zero_pad(2)}–{(to / 60).zero_pad(2)}:{(to % 60).zero_pad(2)}"
  })

  expect gaps.size == 3 and said == ["Silent tomorrow: {gaps.join(", ")}"]
}

test "pressing a bar chooses its cage" {
  tab = open_tab("/")
  tab.click(css(".log [data-day='10'] .cage-2 rect"))
  expect chosen(tab) == "Sorrel"
}

test "the page fits a phone and a tablet" {
  tab = open_tab("/")
  tab.resize(each(340, 390, 820), 800)
  expect not tab.overflows_horizontally(css("html"))
  expect not tab.overflows_horizontally("Listen")
  expect not tab.bounding_box(css(".time")).overlaps(tab.bounding_box("Listen"))
}

test "starting over asks first, and then lasts" {
  tab = open_tab("/")
  skip_days(tab, 2)
  tab.click("Start over…")
  tab.click("Cancel")
  expect time_shown(tab) == "Day 14 00:00"
  start_over(tab)
  tab.reload()
  expect time_shown(tab) == "Day 12 21:00"
}

test "starting over stops the time" {
  tab = open_tab("/")
  tab.click("Listen")
  start_over(tab)
  wait(5s)
  expect time_shown(tab) == "Day 12 21:00"
}

test "the page survives whatever is pressed" {
  set_time_limit(120s)
  open_tab("/").run_random_steps(80)
}
