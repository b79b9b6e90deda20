import test_tabs { css, open_tab, wait }
import ./sound/quiet { QuietSpeaker }
import ./testing/reading { songs, sung, time_shown }

with test_tabs, Speaker = QuietSpeaker {}

fn voices_now() -> List<Voice> { Speaker.play.calls.last()?.args.voices else [] }

test "nothing is heard before Listen, during a pause, or while muted" {
  vesper = Voice { place: 1, kind: :katydid, note: 5 }
  tab = open_tab("/")
  expect voices_now() == []
  tab.click("Listen")
  expect voices_now() == [vesper] and Speaker.wake.calls.size == 1
  tab.click("Mute")
  expect voices_now() == []
  tab.click("Mute")
  expect voices_now() == [vesper]
  tab.click("Pause")
  expect voices_now() == []
}

test "through a whole day, the cages that are heard are the ones that the chart marks" {
  tab = open_tab("/")
  tab.click("Skip to midnight")
  tab.click("Listen")
  var recording = List<List<Int>>()
  for _ in 0..60 {
    recording.push(voices_now().map(voice => Int(voice.place)))
    wait(1s)
  }

  marked = songs(tab, 13)
  for second, places in recording {
    expect places == [0, 1, 2, 3, 4, 5].filter(place => {
      marked[place].any(((from, to)) => from <= second * 24 < to)
    })
  }

  expect recording.any(places => places.size == 2) and recording.any(places => places.is_empty())
}

test "a katydid falls silent as soon as its lamp is lit, and its cage says why" {
  tab = open_tab("/")
  tab.click("Listen")
  tab.click("Cage 2, Vesper")
  tab.type("Burns for", "30")
  expect voices_now() == [] and tab.texts(css(".cage-1 .doing")) == ["hushed by the light"]
  wait(2s)
  expect voices_now().map(voice => voice.place) == [1]
  expect sung(tab, 12, 1)[1..] == [(1252, 1260), (1290, 1308)]
}

// On day 13 Tansy sings from 12:45 to 16:00, and Ember from 14:44 to 18:09.
test "the singers are played at the faster paces too" {
  (button, until_afternoon) = each(("6 days a minute", 6400ms), ("30 days a minute", 1280ms))
  tab = open_tab("/")
  tab.click("Skip to midnight")
  tab.click(button)
  tab.click("Listen")
  wait(until_afternoon)
  expect time_shown(tab) == "Day 13 15:21"
  expect voices_now().map(voice => voice.place) == [0, 4]
}

test "song that's muted is still sung and charted" {
  tab = open_tab("/")
  tab.click("Mute")
  tab.click("Listen")
  wait(60s)
  expect time_shown(tab) == "Day 13 21:00" and sung(tab, 13, 0) == [(884, 1089)]
  expect Speaker.play.calls.all(call => call.args.voices.is_empty())
}

test "time and song go on in a background tab" {
  tab = open_tab("/")
  tab.click("Listen")
  tab.hide()
  wait(45s)
  expect voices_now().map(voice => voice.place) == [0, 4]
  tab.show()
  expect time_shown(tab) == "Day 13 15:00"
}
