import ./game { Game }
import ./lighting { Lamp, open_shade }
import ./opening { opening_watch }
import ./samples { dark_cage, insect, relay }
import ./watch { Watch }

fn aims_reached(game: Game) -> List<(Aim, Int)> {
  game.notebook.reached.map(reached => (reached.aim, reached.day))
}

test "a keeper who does nothing reaches no aim" {
  var game = Game { watch: opening_watch() }
  game.pass_minutes(40 * 1440)
  expect aims_reached(game) == []
}

test "seven unbroken days in the dark reach the last aim, and not six" {
  var game = Game { watch: relay(song: 260) }
  game.pass_minutes(7 * 1440)
  expect game.notebook.run == 6 and game.notebook.day_of(:week) is none
  game.pass_minutes(1440)
  expect game.notebook.day_of(:whole_day) == 2
  expect game.notebook.day_of(:week) == 8 and game.notebook.day_of(:dark_week) == 8
}

test "ten minutes of lamplight end a dark run, but not an unbroken one" {
  var game = Game { watch: relay(song: 260) }
  game.pass_minutes(4 * 1440)
  game.watch.set_lamp(0, Lamp { lit_at: 1000, burns_for: 10 })
  game.pass_minutes(1440)
  expect game.notebook.run == 4 and game.notebook.dark_run == 0
}

test "a day with a few silent minutes isn't whole" {
  var game = Game { watch: relay(song: 239) }
  game.pass_minutes(3 * 1440)
  expect 1430 < game.notebook.best < 1440 and game.notebook.run == 0
  expect aims_reached(game) == [(:steady, 2), (:eighteen_hours, 2), (:twenty_two_hours, 2)]
}

// Whether the second day is steady, if one singer drifts and the rest lose a minute a day.
fn is_judged_steady(drift: Int, minutes_past_dusk: Int, place: Int = 0) -> Bool {
  var cages = relay().cages
  cages[place] = dark_cage(insect(:katydid, 1440 + drift), minutes_past_dusk)
  var game = Game { watch: Watch(cages) }
  game.pass_minutes(2 * 1440)
  game.notebook.day_of(:steady) is not none
}

test "a drift of three minutes a day is steady, and one of four isn't, in any cage" {
  (drift, is_settled) = each((-4, false), (-3, true), (3, true), (4, false))
  expect is_judged_steady(drift, 0, place: each(0..6)) == is_settled
}

// These songs start about 260 minutes after dusk, and end about 460 after it.
test "a song that starts or ends near midnight is judged like any other" {
  drift = each(-6, -4, -3, 3, 4, 6)
  for edge in [260, 460] {
    for minutes_past_dusk in edge - 12..=edge + 12 {
      expect is_judged_steady(drift, minutes_past_dusk) == (drift.abs() <= 3)
    }
  }
}

test "a cage that's silent on both days isn't steady" {
  var game = Game { watch: relay() }
  game.watch.set_shade(0, open_shade)
  game.watch.set_lamp(0, Lamp { lit_at: 0, burns_for: 360 })
  game.pass_minutes(2 * 1440)
  expect game.watch.past.all(day => day.entries[0].sung.total() == 0)
  expect game.notebook.day_of(:steady) is none
}
