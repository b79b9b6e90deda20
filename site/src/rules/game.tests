// A simple-minded keeper plays from the opening to the last aim, to show that it can be done.
import ./aims { Aim }
import ./hours { day_length }
import ./insect { Kind }
import ./lighting { Lamp, drawn_shade }
import ./opening { opening_watch }

fn worth(insect: Insect) -> Int {
  insect.genes.song - 3 * (insect.genes.period - day_length).abs()
}

// The cages that hold one kind, from the best singer to the worst.
fn ranked(game: Game, kind: Kind) -> List<Place> {
  places: List<Place> = [0, 1, 2, 3, 4, 5]
  places
    .filter(place => game.watch.cages[place].singer.insect.kind == kind)
    .sorted_by(place => -worth(game.watch.cages[place].singer.insect))
}

fn breed(edit game: Game, kind: Kind, seed: Int) {
  for nymph in copy game.nursery.tray(kind).young {
    worst = ranked(game, kind)[2]
    if worth(nymph) > worth(game.watch.cages[worst].singer.insect) {
      evicted = copy game.watch.cages[worst].singer.insect
      expect game.move_in(nymph, worst) and game.free_from_jar(game.question_about([evicted]), 0)
    }
  }

  best = ranked(game, kind).map(place => game.watch.cages[place].singer.insect)
  game.nursery.pair(best[0], best[1], game.today(), seed, game.names)
}

// At midnight, sets a lamp to push one singer toward starting at a given time.
fn steer(edit game: Game, place: Place, start: Int) {
  singer = game.watch.cages[place].singer
  period = singer.clock.period
  starts_at = ((singer.insect.song_start() - singer.clock.phase) / 60).floor_mod(period)
  late_by = (starts_at - start + 720).floor_mod(day_length) - 720
  past_dusk = if late_by > 0 { 550 } else { 100 }
  lit_at = (past_dusk - singer.clock.phase / 60).floor_mod(day_length) / 10 * 10
  game.watch.set_lamp(place, Lamp { lit_at, burns_for: min(60, late_by.abs() / 5 * 10) })
}

test "breeding and lamps can reach every aim" {
  set_time_limit(120s)
  seed = each(1000, 2000, 3000)
  var game = Game { watch: opening_watch() }
  game.pass_minutes(180)
  for place in 0..6 { game.watch.set_shade(place, drawn_shade) }
  for round in 0..10 {
    breed(edit game, :cicada, seed + 2 * round)
    breed(edit game, :katydid, seed + 2 * round + 1)
    game.pass_minutes(2 * day_length)
  }

  for _ in 0..25 {
    for place, start in [360, 1080, 600, 1320, 840, 120] { steer(edit game, place, start) }
    game.pass_minutes(day_length)
  }

  for place in 0..6 { game.watch.set_lamp(place, Lamp { lit_at: 0, burns_for: 0 }) }
  game.pass_minutes(7 * day_length)
  expect Aim.all.filter(aim => game.notebook.day_of(aim) is none) == []
}
