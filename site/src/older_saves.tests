// Games that earlier versions of the page saved, which have to go on opening as they did.
import json
import test_tabs { css }
import ./rules/game { Game }
import ./testing/playing { move_in, open_save, rename, shelve, start_over }
import ./testing/reading {
  cages, has_dialog, heard, is_listening, jars, nymphs, songs, sung, ticked, time_shown,
}
import ./testing/two_tabs { open_copy }

with test_tabs

// The page saved this on day 14 at 20:00, just after Wick had replaced Ember, when it didn't yet
// keep the time of a move.
const before_move_times: Str = embed "older_saves/before_move_times.json"

test "a game that was saved without times of moving in opens whole, and counts from midnight" {
  tab = open_save(before_move_times)
  expect time_shown(tab) == "Day 14 20:00" and heard(tab) == "Wick: 15:19–18:44"

  // A game is only written when it changes, so make a change and take it back.
  tab.click("Leave open")
  tab.click("Keep drawn")
  saved_again = tab.stored(:local, "night-watch") else ""
  today = json.decode<Game>(saved_again).watch.today
  credits = `,"heard":` + json.encode(today.entries.map(entry => entry.sung))
  empty_shelf = `,"shelf":{"jars":[null,null,null,null,null,null]}`
  no_names = `,"names":{"given":{}}`
  additions = [`"stet_version":2,`, credits, `,"id":0`, empty_shelf, no_names, `,"saves":2`]
  var without_additions = saved_again
  for addition in additions {
    expect saved_again.contains(addition)
    without_additions = without_additions.replace(addition, "")
  }

  expect without_additions == before_move_times.trim()

  move_in(tab, "Fennel", "Wick")
  expect heard(tab) == "Fennel: Nothing yet" and sung(tab, 14, 0) == [(919, 1124)]
}

// The page saved this before it had a shelf, on day 14 at 12:00. Bramble had replaced Sorrel at
// 09:00. The answers below are what that page showed.
const before_shelf: Str = embed "older_saves/before_shelf.json"

test "a game that was saved before there was a shelf opens as it was, and stays so once saved" {
  set_time_limit(120s)
  tab = open_save(before_shelf)
  if each(false, true) {
    tab.click("Leave open")
    tab.click("Keep drawn")
    tab.reload()
  }

  expect time_shown(tab) == "Day 14 12:00" and sung(tab, 14, 2) == [(497, 540), (605, 720)]
  expect jars(tab) == "- - - - - -"
  expect nymphs(tab) == "Fennel Wick Clover Dusk Hazel Sedge Minnow"
  expect tab.texts(css(".log .total"))[9..] == ["14 h 51", "15 h 22", "6 h 22"]
  expect tab.texts(css(".forecast .total"))[..2] == ["16 h 10", "16 h 21"]
  expect tab.is_visible("Your best day: 15 h 22") and tab.count(css(".aims .reached")) == 0
  for place, credit in [
    "Ember: Nothing yet", "Vesper: 00:00–00:02", "Bramble: 10:05–12:00",
    "Pip: 00:00–02:30", "Tansy: Nothing yet", "Juniper: 00:44–03:44",
  ] {
    tab.click(css("button.cage-{place}"))
    expect heard(tab) == credit
  }

  shelve(tab, ["Wick"])
  expect jars(tab) == "Wick - - - - -"
  start_over(tab)
  expect jars(tab) == "- - - - - -"
}

test "an older save's insects can be renamed, and its clutches follow" {
  tab = open_save(before_shelf)
  expect cages(tab) == "Ember Vesper Bramble Pip Tansy Juniper"
  rename(tab, "Ember", "Noon")
  tab.reload()
  expect cages(tab) == "Noon Vesper Bramble Pip Tansy Juniper"
  expect tab.has_text(css(".cicada-tray .caption"), "Nymphs of Noon and Sorrel.")
}

test "an older save keeps two names that look the same, and either can be renamed" {
  set_time_limit(120s)
  twins = before_shelf.trim().strip_suffix("}") else ""
  tab = open_save(twins + `,"names":{"given":{"Ember":"Pip\u200b"}}}`)
  expect cages(tab) == "Pip\u{200b} Vesper Bramble Pip Tansy Juniper"
  (place, renamed) = each(
    (0, "Tom Vesper Bramble Pip Tansy Juniper"),
    (3, "Pip\u{200b} Vesper Bramble Tom Tansy Juniper"),
  )

  tab.click(css(".cage.cage-{place}"))
  tab.click(css(".portrait .naming button"))
  tab.press("enter")
  expect not has_dialog(tab)
  tab.click(css(".portrait .naming button"))
  tab.type("Name", "Tom")
  tab.press("enter")
  expect cages(tab) == renamed
}

// All that was in the storage on day 14 at 06:02, with the page still listening. It had last saved
// at the start of day 13, when the cicadas were eggs. The answers below are what that page showed.
const while_listening: Str = embed "older_saves/while_listening.json"

test "a game that was left while listening opens where it had got to" {
  tab = open_copy(json.decode<Map<Text, Text>>(while_listening), "later")
  expect time_shown(tab) == "Day 14 06:02" and not is_listening(tab)
  expect tab.texts(css(".log .total")) == [
    "14 h 59", "14 h 34", "14 h 31", "14 h 28", "14 h 10", "13 h 28", "12 h 52", "13 h 43",
    "14 h 19", "14 h 51", "15 h 22", "3 h 44",
  ]
  expect songs(tab, 14) == [[], [(0, 2)], [], [(0, 150)], [], [(44, 224)]]
  expect nymphs(tab) == "Bramble Fennel Wick Clover"
  expect tab.texts(css(".nymphs .traits")) == [
    "day 23 h 14 song 2 h 53",
    "day 23 h 22 song 3 h 33",
    "day 24 h 21 song 3 h 35",
    "day 24 h 32 song 3 h 15",
  ]
}

test "mates that an earlier page ticked are still ticked" {
  tab = open_save(before_shelf)
  tab.store(
    :session,
    "night-watch-mates/330359800/cicada",
    `{"names":["Ember","Tansy"]}`,
    is_heard: false,
  )
  tab.reload()
  expect ticked(tab) == ["Ember", "Tansy"]
}
