import test_tabs { BrowserTab, css, open_tab }
import ../rules/game { Game }
import ../rules/samples { relay }
import ../testing/playing { open_game, skip_days }
import ../testing/reading { notices }

with test_tabs

test "following the first advice reaches the first aim, which is announced once" {
  tab = open_tab("/")
  expect tab.texts(css(".next-aim b")) == ["Settle the drifters."]
  tab.type("Lit at", "480")
  tab.type("Burns for", "120")
  skip_days(tab, 6)
  expect tab.texts(css(".aims .reached")) == []

  // Pip is the other one that drifts. By now its late night runs from 03:00 to 09:00.
  tab.click("Cage 4, Pip")
  tab.type("Lit at", "420")
  tab.type("Burns for", "120")
  skip_days(tab, 8)
  expect tab.texts(css(".aims .reached span")) == ["Settle the drifters"]
  expect notices(tab).count(text => text.contains("Aim reached: Settle")) == 1
  expect tab.texts(css(".next-aim b")) == ["Fill eighteen hours with song."]
}

test "the best day is the keeper's highest total" {
  tab = open_tab("/")
  skip_days(tab, 9)
  totals = tab.texts(css(".log .chart-row:not(.today) .total"))[2..]
  best = totals.max() else ""
  expect totals.last() != best
  expect tab.texts(css(".record")) == ["Your best day: {best}"]
}

fn open_relay(song: Int) -> BrowserTab {
  tab = open_game(Game { watch: relay(song: song) })
  skip_days(tab, 2)
  tab
}

test "an unbroken day is celebrated, and a silence ends the run but takes no aim away" {
  tab = open_relay(260)
  expect tab.texts(css(".log .whole")) == ["24 h", "24 h"]
    and tab.is_visible("No silence tomorrow.")
  expect tab.texts(css(".record")) == ["Unbroken for 1 day, 1 in the dark"]
  expect tab.count(css(".firefly")) == 12
  expect tab.texts(css(".aims .reached")) == [
    "Settle the drifters day 2",
    "Fill eighteen hours with song day 2",
    "Fill twenty-two hours day 2",
    "Cover a whole day day 2",
  ]

  tab.click("Leave open")
  skip_days(tab, 1)
  expect tab.texts(css(".record")) == ["Your best day: 24 h"] and tab.count(css(".firefly")) == 0
  expect tab.texts(css(".aims .reached span")).has("Cover a whole day")
}

test "a gap of a minute or two is outlined, and keeps the day from counting" {
  tab = open_relay(239)
  expect tab.count(css(".log [data-day='2'] .silence.slight rect")) == 6
  expect tab.count(css(".whole")) == 0
  expect not tab.texts(css(".aims .reached span")).has("Cover a whole day")
}

// Burning uses nothing up, so no advice should send the keeper off to save oil.
expect Aim.all.all(aim => not advice(aim).contains("oil"))
