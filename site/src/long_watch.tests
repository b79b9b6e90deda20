// The proofs stop at Game.pass_minutes, so these follow the page itself through a game that's old.
import json
import test_tabs { wait }
import ./rules/game { Game }
import ./rules/opening { opening_watch }
import ./rules/watch { Watch }
import ./sound/quiet { QuietSpeaker }
import ./sound/speaker { Speaker }
import ./testing/playing { open_game, skip_days }
import ./testing/reading { sung }

with test_tabs, Speaker = QuietSpeaker {}

// The opening, as if its evening were that of a later day.
fn opening_on(day: Int) -> Watch {
  text = json.encode(opening_watch()).replace(`"number":12,`, "\"number\":{day},")
  json.decode<Watch>(text)
}

test "listening and skipping do to a game just what Game.pass_minutes does" {
  day = each(13, 57, 100, 101, 365, 1000, 100_000)
  var game = Game { watch: opening_on(day - 1) }
  game.nursery.gather(:cicada, day - 1, 1, game.names)
  tab = open_game(game)
  tab.click("30 days a minute")
  tab.click("Listen")
  wait(400ms)
  skip_days(tab, 1)
  tab.click("Pause")

  game.pass_minutes(180 + 1440)
  expect tab.stored(:local, "night-watch") == json.encode(Game { ..game, saves: 3 })
}

// Ember's song starts at minute 884 on the day after the opening, and 35 minutes later each day.
test "a singer in the dark keeps its period on the chart through the hundredth day" {
  tab = open_game(Game { watch: opening_on(96) })
  skip_days(tab, 9)
  for day in 97..=104 {
    start = 884 + 35 * (day - 97)
    expect sung(tab, day, 0) == [(start, start + 205)]
  }
}
