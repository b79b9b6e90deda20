// What the moves between trays, cages and jars are proved to do, and never to do.
import ./game { Game }
import ./insect { Insect, Kind }
import ./logbook { cage_count }
import ./question { Question }
import ./shelf { Jar }
import ./watch { Adult, Place }

// In how many cages, jars and places in a tray an insect is.
pub spec fn places_of(game: Game, insect: Insect) -> Int {
  game.watch.cages.count(cage => cage.singer.insect == insect)
    + game.shelf.jars.count(adult => adult?.singer.insect == insect)
    + game.nursery.cicadas.young.count(nymph => nymph == insect)
    + game.nursery.katydids.young.count(nymph => nymph == insect)
}

// Whether some cage or jar holds this very singer, with its clock and what it has sung today.
spec fn holds(game: Game, adult: Adult) -> Bool {
  any place in 0..cage_count { game.watch.adult(place) == adult }
    or any shelved in game.shelf.jars { shelved == adult }
}

// Apart from the one that's freed, nobody is lost or doubled, and no clock or credit changes.
pub spec fn keeps_everyone(after: Game, before: Game, freed: Insect?) -> Bool {
  every insect: Insect {
    places_of(after, insect) == places_of(before, insect) - (if freed == insect { 1 } else { 0 })
  }
    and every adult: Adult {
      if holds(before, adult) and freed != adult.singer.insect { holds(after, adult) }
    }
}

pub spec fn is_waiting(game: Game, nymph: Insect) -> Bool {
  tray = game.nursery.tray(nymph.kind)
  game.today() >= tray.hatches_on
    and any young in tray.young { young.birth_name == nymph.birth_name }
}

// The nymph has left its tray with just what it inherited, nobody else has, and its clock starts.
pub spec fn has_grown(after: Game, before: Game, nymph: Insect, adult: Adult) -> Bool {
  moved = adult.singer.insect
  moved.birth_name == nymph.birth_name
    and adult == before.watch.grown(moved)
    and is_permutation(
      before.nursery.tray(nymph.kind).young,
      after.nursery.tray(nymph.kind).young + [moved],
    )
    and every other: Kind {
      other == nymph.kind or after.nursery.tray(other) == before.nursery.tray(other)
    }
}

// The question names just these insects, in order, by the names that they have in this game.
pub spec fn is_about(question: Question, game: Game, insects: [Insect]) -> Bool {
  question.freed.map(named => named.insect) == insects
    and question.names() == game.names.of_each(insects)
}

// The question was asked of this game, and nobody has since joined the shelf or left it.
pub spec fn has_same_shelf(question: Question, game: Game) -> Bool {
  question.game_id == game.id and lists_the_shelf(question.shelved, game)
}

spec fn lists_the_shelf(insects: [Insect], game: Game) -> Bool {
  every insect: Insect {
    insects.has(insect) == any adult in game.shelf.jars { adult?.singer.insect == insect }
  }
}

// Nothing calls this. It's the keeper swapping two insects, and at once swapping them back.
pub fn swap_and_swap_back(edit game: Game, jar: Jar, place: Place) {
  claim identical(game, old game)

  _ = game.swap(jar, place)
  _ = game.swap(jar, place)
}
