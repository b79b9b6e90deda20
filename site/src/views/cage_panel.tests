import test_tabs { css, open_tab, wait }
import ../sound/quiet { QuietSpeaker }
import ../sound/speaker { Speaker }
import ../testing/playing { skip_days }
import ../testing/reading { bars, chosen, lamp, settings, sung, time_shown }

with test_tabs, Speaker = QuietSpeaker {}

test "the panel describes the chosen singer and its light" {
  tab = open_tab("/")
  expect tab.texts(css(".portrait dd")) == [
    "24 h 35 (35 min longer than ours)",
    "3 h 25 around its noon",
    "35 min later a day",
    "14:09–17:34",
  ]
  expect settings(tab) == ["No daylight", "Unlit"]
  expect tab.is_visible("Its daytime: light now doesn't move it.")

  tab.click("Cage 6, Juniper")
  expect tab.is_visible("Wild katydid, in cage 6")
  expect tab.texts(css(".portrait dd"))[0] == "23 h 39 (21 min shorter than ours)"
  expect settings(tab) == ["No daylight", "20:00–21:30, 1 h 30"]
  expect tab.is_visible("Early in its night: light now delays it.")
}

test "the README's steps settle a first singer, and the page reads as they say" {
  tab = open_tab("/")
  drift = css(".portrait dd:nth-of-type(3)")
  expect chosen(tab) == "Ember" and tab.texts(drift) == ["35 min later a day"]
  tab.type("Burns for", "120")
  expect lamp(tab) == "21:00–23:00, 2 h"
  tab.type("Lit at", "480")
  expect lamp(tab) == "08:00–10:00, 2 h" and tab.texts(drift) == ["1 min later a day"]
  skip_days(tab, 3)
  expect time_shown(tab) == "Day 15 00:00" and tab.texts(drift) == ["Settled into its shift"]
}

// Left alone, Ember would sing from 919 on day 14. Its night runs from about 22:00 to 10:15.
test "a lamp early in a singer's night delays it, late advances it, and by day does neither" {
  (lit_at, start) = each((0, 949), (420, 889), (720, 919))
  tab = open_tab("/")
  tab.type("Lit at", "{lit_at}")
  tab.type("Burns for", "60")
  skip_days(tab, 2)
  tab.type("Burns for", "0")
  skip_days(tab, 1)
  expect sung(tab, 14, 0) == [(start, start + 205)]
}

test "the shade lets daylight in between its two thumbs, for the chosen cage alone" {
  tab = open_tab("/")
  tab.click("Cage 2, Vesper")
  tab.type("Shade goes up at", "480")
  tab.type("Shade comes down at", "630")
  expect settings(tab)[0] == "Daylight 08:00–10:30"
  skip_days(tab, 2)
  expect bars(tab, ".log [data-day='13'] .lit") == [(480, 630)]

  tab.click("Cage 3, Sorrel")
  expect bars(tab, ".log [data-day='13'] .lit") == [(360, 1080)]
  expect tab.value("Shade goes up at") == "360"
  tab.click("Keep drawn")
  expect settings(tab)[0] == "No daylight" and tab.value("Shade goes up at") == "720"
  tab.click("Leave open")
  expect settings(tab)[0] == "Daylight 06:00–18:00"
}

test "a lamp can't be turned up past the hours that are left" {
  tab = open_tab("/")
  expect tab.is_visible("Between them the lamps can be set to burn for 6 h, and 4 h 30 is left.")
  tab.type("Burns for", "360")
  expect lamp(tab) == "21:00–01:30, 4 h 30" and tab.value("Burns for") == "270"
  tab.type("Burns for", "350")
  expect tab.value("Burns for") == "270"
  expect tab.is_visible(
    "Between them the lamps are set to burn for the whole 6 h. Turn one down to turn another up."
  )
}

test "the forecast follows a change at once, and then comes true" {
  tab = open_tab("/")
  expect bars(tab, ".forecast [data-day='14'] .cage-0") == [(919, 1124)]
  tab.type("Lit at", "420")
  tab.type("Burns for", "60")
  expect bars(tab, ".forecast [data-day='13'] .cage-0") == [(854, 1059)]
  expect tab.is_visible("5 min later a day")

  tab.type("Burns for", "120")
  foretold = bars(tab, ".forecast [data-day='21'] .cage-0")
  total = tab.texts(css(".forecast [data-day='21'] .total"))
  skip_days(tab, 10)
  expect sung(tab, 21, 0) == foretold and tab.texts(css(".log [data-day='21'] .total")) == total
  expect tab.is_visible("Settled into its shift")
  expect tab.attribute(css(".forecast .chart-row:first-of-type"), "data-day") == "23"
}

test "the forecast follows a shade too, and a short clock in the dark is said to come earlier" {
  tab = open_tab("/")
  tab.click("Cage 3, Sorrel")
  expect bars(tab, ".forecast [data-day='14'] .cage-2") == [(497, 682)]
  tab.click("Keep drawn")
  (start, end) = bars(tab, ".forecast [data-day='13'] .cage-2")[0]
  expect bars(tab, ".forecast [data-day='14'] .cage-2") == [(start - 44, end - 44)]
  expect tab.is_visible("44 min earlier a day")
}

// A lamp across Juniper's own midnight delays it and advances it equally, until the balance tips.
test "a singer that's about to slip away isn't said to have settled" {
  tab = open_tab("/")
  tab.click("Cage 6, Juniper")
  tab.type("Lit at", "50")
  tab.type("Burns for", "120")
  expect bars(tab, ".forecast [data-day='20'] .cage-5") == [(170, 300)]
  expect bars(tab, ".forecast [data-day='21'] .cage-5") == [(170, 338)]
  expect tab.texts(css(".portrait dd"))[2] == "None tomorrow, but it won't hold"
}

// At 09:00 on day 13, Ember is 660 minutes into a day of 1475, so the hand has gone 161° round.
test "the dial's hand shows the singer's own time, and the gauge shows each lamp's share" {
  tab = open_tab("/")
  tab.click("Listen")
  wait(30s)
  expect tab.attribute(css(".dial .hand"), "d") == "M 0 0 L 36.9 -12.6"
  expect tab.attribute(css(".dial .song"), "d")?.starts_with("M 12.3 26.3 ") == true
  expect tab.attribute(css(".dial .song"), "d")?.ends_with(" -12.3 26.3") == true
  tab.type("Burns for", "180")
  expect tab.attribute(css(".gauge .cage-0"), "style")?.contains("50%") == true
  expect tab.attribute(css(".gauge .cage-5"), "style")?.contains("25%") == true
}
