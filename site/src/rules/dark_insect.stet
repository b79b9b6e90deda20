// Carries darkness.stet's proof to one insect in a game, through any moves between jars and cages.
import ./dark_cage { Move, goes_on_in_the_dark, now }
import ./darkness { darkness_adds_up, in_the_dark, repeats_forever }
import ./game { Game }
import ./insect { Singer }
import ./passing { is_later, midnights_in }
import ./shelf { Jar }
import ./watch { Place }

pub type Home = cage(Place) | jar(Jar)

// Nothing calls this. It stands for any stretch of play, and returns where an insect ends up.
// That's none only if the insect is set free, or time passes while it's in a cage that's set to get
// light.
pub fn follow_dark_insect(edit game: Game, start: Home, moves: [Move]) -> Home? {
  spec first = singer_in(old game, start)
  spec since = now(old game.watch)

  // Its clock is that of the singer by itself, and so is just as it was an inherited period ago.
  claim if result is some(end) and first is some(singer) {
    singer_in(game, end) == in_the_dark(singer, now(game.watch) - since)
  }

  claim if result is some(end) and first is some(singer) {
    earlier = now(game.watch) - since - singer.insect.genes.period
    earlier < 0 or singer_in(game, end) == in_the_dark(singer, earlier)
  }

  var home = start
  for move in moves {
    invariant if first is some(singer) {
      singer_in(game, home) == in_the_dark(singer, now(game.watch) - since)
    }

    match move {
      :pass_minutes(count) => {
        if home is :cage(place) and not game.watch.cages[place].lighting.is_always_dark() {
          return none
        }

        spec before = game
        game.pass_minutes(count)
        proof keeps_dark_time(before, game, max(count, 0), home, first, now(before.watch) - since)
      }
      :set_shade(place, shade) => game.watch.set_shade(place, shade)
      :set_lamp(place, lamp) => game.watch.set_lamp(place, lamp)
      :lay_clutch(agreed, source, seed) => _ = game.lay_clutch(agreed, source, seed)
      :shelve(nymph) => _ = game.shelve(nymph)
      :move_in(place, nymph) => {
        empty = game.shelf.first_empty()
        if game.move_in(nymph, place) and home == :cage(place) and empty is some(jar) {
          home = :jar(jar)
        }
      }
      :swap(place, jar) => if game.swap(jar, place) {
        if home == :cage(place) {
          home = :jar(jar)
        } else if home == :jar(jar) {
          home = :cage(place)
        }
      }
      :free_from_cage(place, agreed, nymph) => {
        if game.free_from_cage(agreed, place, nymph) and home == :cage(place) { return none }
      }
      :free_from_jar(jar, agreed) => {
        if game.free_from_jar(agreed, jar) and home == :jar(jar) { return none }
      }
      :rename(game_id, insect, typed) => game.rename(game_id, insect, typed) catch _ {}
    }
  }

  proof comes_round(first, now(game.watch) - since)
  home
}

spec fn singer_in(game: Game, home: Home) -> Singer? {
  match home {
    :cage(place) => some(game.watch.cages[place].singer)
    :jar(jar) => game.shelf.jars[jar]?.singer
  }
}

proof fn keeps_dark_time(
  before: Game,
  after: Game,
  minutes: Int,
  home: Home,
  first: Singer?,
  age: Int,
) {
  require is_later(after.watch, before.watch, minutes) and age >= 0
  require after.shelf.is_later(before.shelf, minutes, midnights_in(before.watch, minutes))
  require if home is :cage(place) { before.watch.cages[place].lighting.is_always_dark() }
  require if first is some(singer) { singer_in(before, home) == in_the_dark(singer, age) }
  claim now(after.watch) == now(before.watch) + minutes
  claim if first is some(singer) { singer_in(after, home) == in_the_dark(singer, age + minutes) }

  if first is some(singer) {
    match home {
      :cage(place) =>
        goes_on_in_the_dark(before.watch.cages[place], before.watch.minute, minutes, singer, age)
      :jar(_) => darkness_adds_up(singer, age, minutes)
    }
  }
}

proof fn comes_round(first: Singer?, age: Int) {
  claim if first is some(singer) and age >= singer.insect.genes.period {
    in_the_dark(singer, age) == in_the_dark(singer, age - singer.insect.genes.period)
  }

  if first is some(singer) and age >= singer.insect.genes.period {
    repeats_forever(singer, age - singer.insect.genes.period)
  }
}
