// Carries darkness.stet's proof from one singer to a dark cage in a game, and to its logbook.
import ./darkness { in_the_dark, repeats_forever }
import ./game { Game }
import ./hours { Minute, day_length }
import ./insect { Insect, Singer }
import ./lighting { Lamp, Shade }
import ./nursery { Source }
import ./passing { is_later, is_page_of, left_alone, page }
import ./question { Question }
import ./shelf { Jar }
import ./watch { Cage, Place, Watch }

// All that the page can do to a game, short of starting over.
pub type Move =
  | pass_minutes(Int)
  | set_shade(Place, Shade)
  | set_lamp(Place, Lamp)
  | lay_clutch(Question, Source, Int)
  | shelve(Insect)
  | move_in(Place, Insect)
  | swap(Place, Jar)
  | free_from_cage(Place, Question, Insect)
  | free_from_jar(Jar, Question)
  | rename(Int, Insect, Text)

// Nothing calls this. It stands for any stretch of play in which one cage is left in the dark,
// however the time is cut up and whatever is done to the others.
pub fn play_beside_dark_cage(edit game: Game, dark: Place, moves: [Move]) {
  proved require is_dark(game.watch.cages[dark])
  proved require every move in moves { not touches(move, dark) }

  spec singer = old game.watch.cages[dark].singer
  spec period = singer.insect.genes.period
  spec since = now(old game.watch)

  // Its clock, and each minute that the logbook still has, are those of the singer by itself.
  claim has_kept_dark_time(game.watch, dark, singer, since)

  // So each minute is marked just as the one that came an inherited period before it.
  claim every ago in 1..=min(now(game.watch) - since, minutes_kept(game.watch)) - period {
    was_sung(game.watch, dark, ago) == was_sung(game.watch, dark, ago + period)
  }

  for move in moves {
    invariant has_kept_dark_time(game.watch, dark, singer, since)

    spec before = game.watch
    match move {
      :pass_minutes(count) => {
        game.pass_minutes(count)
        proof stays_on_dark_time(before, game.watch, max(count, 0), dark, singer, since)
      }
      :set_shade(place, shade) => game.watch.set_shade(place, shade)
      :set_lamp(place, lamp) => game.watch.set_lamp(place, lamp)
      :lay_clutch(agreed, source, seed) => _ = game.lay_clutch(agreed, source, seed)
      :shelve(nymph) => _ = game.shelve(nymph)
      :move_in(place, nymph) => _ = game.move_in(nymph, place)
      :swap(place, jar) => _ = game.swap(jar, place)
      :free_from_cage(place, agreed, nymph) => _ = game.free_from_cage(agreed, place, nymph)
      :free_from_jar(jar, agreed) => _ = game.free_from_jar(agreed, jar)
      :rename(game_id, insect, typed) => game.rename(game_id, insect, typed) catch _ {}
    }
  }

  proof marks_repeat(game.watch, dark, singer, since)
}

spec fn is_dark(cage: Cage) -> Bool {
  cage.lighting.shade.up_at == cage.lighting.shade.down_at and cage.lighting.lamp.burns_for == 0
}

spec fn touches(move: Move, cage: Place) -> Bool {
  match move {
    :pass_minutes(_) | :lay_clutch(_, _, _) | :shelve(_) | :free_from_jar(_, _) => false
    :rename(_, _, _) => false
    :set_shade(place, _) | :set_lamp(place, _) | :move_in(place, _) => place == cage
    :swap(place, _) | :free_from_cage(place, _, _) => place == cage
  }
}

// The minutes since day 0 began.
pub spec fn now(watch: Watch) -> Int { watch.today.number * day_length + watch.minute }

spec fn minutes_kept(watch: Watch) -> Int { watch.past.size * day_length + watch.minute }

spec fn was_sung(watch: Watch, place: Place, minutes_ago: Int) -> Bool {
  minute = watch.minute - minutes_ago
  page(watch, -minute.floor_div(day_length)).entries[place].sung.has(minute.floor_mod(day_length))
}

// `singer` is as it was at the time `since`.
spec fn has_kept_dark_time(watch: Watch, place: Place, singer: Singer, since: Int) -> Bool {
  since <= now(watch)
    and is_dark(watch.cages[place])
    and watch.cages[place].singer == in_the_dark(singer, now(watch) - since)
    and every days_ago in 0..=watch.past.size {
      every minute in 0..day_length {
        time = (watch.today.number - days_ago) * day_length + minute
        entry = page(watch, days_ago).entries[place]
        if since <= time < now(watch) {
          entry.sung.has(minute) == in_the_dark(singer, time - since).sings(false)
            and not entry.lit.has(minute)
        }
      }
    }
}

proof fn stays_on_dark_time(
  before: Watch,
  after: Watch,
  minutes: Int,
  place: Place,
  singer: Singer,
  since: Int,
) {
  require has_kept_dark_time(before, place, singer, since) and is_later(after, before, minutes)
  claim has_kept_dark_time(after, place, singer, since)

  // The cage is never lit, so its singer goes on as it would by itself.
  prove every passed in 0..=minutes {
    left_alone(before.cages[place], before.minute, passed).singer
      == in_the_dark(singer, now(before) - since + passed)
  } by {
    goes_on_in_the_dark(before.cages[place], before.minute, passed, singer, now(before) - since)
  }

  // A minute was marked either before these minutes began, or by the cage as it then was.
  prove now(after) == now(before) + minutes
  prove every minute in 0..day_length { not before.cages[place].lighting.is_lit(minute) }
  prove every days_ago in 0..=after.past.size {
    is_page_of(
      page(after, days_ago),
      after.today.number - before.today.number - days_ago,
      before,
      minutes,
    )
  }
}

pub proof fn goes_on_in_the_dark(cage: Cage, from: Minute, minutes: Int, singer: Singer, age: Int) {
  require is_dark(cage) and age >= 0 and minutes >= 0 and cage.singer == in_the_dark(singer, age)
  claim left_alone(cage, from, minutes).singer == in_the_dark(singer, age + minutes)

  if minutes > 0 { goes_on_in_the_dark(cage, from, minutes - 1, singer, age) }
}

proof fn marks_repeat(watch: Watch, place: Place, singer: Singer, since: Int) {
  require has_kept_dark_time(watch, place, singer, since)

  spec period = singer.insect.genes.period
  claim every ago in 1..=min(now(watch) - since, minutes_kept(watch)) - period {
    was_sung(watch, place, ago) == was_sung(watch, place, ago + period)
  } by {
    repeats_forever(singer, now(watch) - since - ago - period)
  }
}
