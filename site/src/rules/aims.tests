import ./game { Game }
import ./lighting { Lamp }
import ./opening { opening_watch }
import ./samples { relay }

fn aims_reached(game: Game) -> List<(Aim, Int)> {
  game.notebook.reached.map(reached => (reached.aim, reached.day))
}

test "a keeper who does nothing reaches no aim" {
  var game = Game { watch: opening_watch() }
  game.pass_minutes(40 * 1440)
  expect aims_reached(game) == []
}

test "seven unbroken days in the dark reach the last aim, and not six" {
  var game = Game { watch: relay(song: 260) }
  game.pass_minutes(7 * 1440)
  expect game.notebook.run == 6 and game.notebook.day_of(:week) is none
  game.pass_minutes(1440)
  expect game.notebook.day_of(:whole_day) == 2
  expect game.notebook.day_of(:week) == 8 and game.notebook.day_of(:dark_week) == 8
}

test "ten minutes of lamplight end a dark run, but not an unbroken one" {
  var game = Game { watch: relay(song: 260) }
  game.pass_minutes(4 * 1440)
  game.watch.set_lamp(0, Lamp { lit_at: 1000, burns_for: 10 })
  game.pass_minutes(1440)
  expect game.notebook.run == 4 and game.notebook.dark_run == 0
}

test "a day with a few silent minutes isn't whole" {
  var game = Game { watch: relay(song: 239) }
  game.pass_minutes(3 * 1440)
  expect 1430 < game.notebook.best < 1440 and game.notebook.run == 0
  expect aims_reached(game) == [(:steady, 2), (:eighteen_hours, 2), (:twenty_two_hours, 2)]
}
