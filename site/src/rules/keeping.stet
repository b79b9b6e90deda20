// What the moves between trays, cages and jars are proved to do, and never to do.
import ./game { Game, Question }
import ./insect { Insect, Kind }
import ./logbook { cage_count }
import ./names { as_seen }
import ./shelf { Jar }
import ./watch { Adult, Place }

// In how many cages, jars and places in a tray an insect is.
pub spec fn places_of(game: Game, insect: Insect) -> Int {
  game.watch.cages.count(cage => cage.singer.insect == insect)
    + game.shelf.jars.count(adult => adult?.singer.insect == insect)
    + game.nursery.cicadas.young.count(nymph => nymph == insect)
    + game.nursery.katydids.young.count(nymph => nymph == insect)
}

// Whether some cage or jar holds this very singer, with its clock and what it has sung today.
spec fn holds(game: Game, adult: Adult) -> Bool {
  any place in 0..cage_count { game.watch.adult(place) == adult }
    or any shelved in game.shelf.jars { shelved == adult }
}

// Apart from the one that's freed, nobody is lost or doubled, and no clock or credit changes.
pub spec fn keeps_everyone(after: Game, before: Game, freed: Insect?) -> Bool {
  every insect: Insect {
    places_of(after, insect) == places_of(before, insect) - (if freed == insect { 1 } else { 0 })
  }
    and every adult: Adult {
      if holds(before, adult) and freed != adult.singer.insect { holds(after, adult) }
    }
}

pub spec fn is_waiting(game: Game, nymph: Insect) -> Bool {
  tray = game.nursery.tray(nymph.kind)
  game.today() >= tray.hatches_on
    and any young in tray.young { young.birth_name == nymph.birth_name }
}

// Whether it's in a cage or a jar, or is a nymph that has hatched.
pub spec fn has_hatched(game: Game, insect: Insect) -> Bool {
  any cage in game.watch.cages { cage.singer.insect == insect }
    or any adult in game.shelf.jars { adult?.singer.insect == insect }
    or any tray in [game.nursery.cicadas, game.nursery.katydids] {
      game.today() >= tray.hatches_on and tray.young.has(insect)
    }
}

// Whether any insect or egg in the game, apart from `own`, has a name that looks like that.
pub spec fn is_in_use(game: Game, name: Str, own: Insect) -> Bool {
  any cage in game.watch.cages { is_namesake(game, cage.singer.insect, name, own) }
    or any adult in game.shelf.jars {
      adult is some(shelved) and is_namesake(game, shelved.singer.insect, name, own)
    }
    or any young in game.nursery.cicadas.young { is_namesake(game, young, name, own) }
    or any young in game.nursery.katydids.young { is_namesake(game, young, name, own) }
}

spec fn is_namesake(game: Game, other: Insect, name: Str, own: Insect) -> Bool {
  other.birth_name != own.birth_name and as_seen(game.names.of(other)) == as_seen(name)
}

// The nymph has left its tray with just what it inherited, nobody else has, and its clock starts.
pub spec fn has_grown(after: Game, before: Game, nymph: Insect, adult: Adult) -> Bool {
  moved = adult.singer.insect
  moved.birth_name == nymph.birth_name
    and adult == before.watch.grown(moved)
    and is_permutation(
      before.nursery.tray(nymph.kind).young,
      after.nursery.tray(nymph.kind).young + [moved],
    )
    and every other: Kind {
      other == nymph.kind or after.nursery.tray(other) == before.nursery.tray(other)
    }
}

// The question was asked of this game, its insect still has that name, and nobody has joined the
// shelf or left it.
pub spec fn is_current(question: Question, game: Game) -> Bool {
  question.game_id == game.id
    and question.name == game.names.of(question.insect)
    and lists_the_shelf(question.shelved, game)
}

spec fn lists_the_shelf(insects: [Insect], game: Game) -> Bool {
  every insect: Insect {
    insects.has(insect) == any adult in game.shelf.jars { adult?.singer.insect == insect }
  }
}

// Nothing calls this. It's the keeper swapping two insects, and at once swapping them back.
pub fn swap_and_swap_back(edit game: Game, jar: Jar, place: Place) {
  claim identical(game, old game)

  _ = game.swap(jar, place)
  _ = game.swap(jar, place)
}
