import test_tabs { css, open_tab }
import ../reading { skip_days }

with test_tabs

test "following the first advice reaches the first aim, which is announced once" {
  tab = open_tab("/")
  expect tab.texts(css(".next-aim b")) == ["Settle the drifters."]
  tab.type("Lit at", "480")
  tab.type("Burns for", "120")
  skip_days(tab, 6)
  expect tab.texts(css(".aims .reached")) == []

  // Pip is the other one that drifts. By now its late night runs from 03:00 to 09:00.
  tab.click("Cage 4, Pip")
  tab.type("Lit at", "420")
  tab.type("Burns for", "120")
  skip_days(tab, 8)
  expect tab.texts(css(".aims .reached span")) == ["Settle the drifters"]
  expect tab.texts(css(".toast")).count(text => text.contains("Aim reached: Settle")) == 1
  expect tab.texts(css(".next-aim b")) == ["Fill eighteen hours with song."]
}

test "the best day is the keeper's highest total" {
  tab = open_tab("/")
  skip_days(tab, 9)
  totals = tab.texts(css(".log .chart-row:not(.today) .total"))[2..]
  best = totals.max() else ""
  expect totals.last() != best
  expect tab.texts(css(".record")) == ["Best day: {best}"]
}
