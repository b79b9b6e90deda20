// Who can be renamed, and which names are taken, as Game.rename is proved to judge them.
import ./game { Game }
import ./insect { Insect }
import ./names { as_seen }

// Whether it's in a cage or a jar, or is a nymph that has hatched.
pub spec fn has_hatched(game: Game, insect: Insect) -> Bool {
  any cage in game.watch.cages { cage.singer.insect == insect }
    or any adult in game.shelf.jars { adult?.singer.insect == insect }
    or any tray in [game.nursery.cicadas, game.nursery.katydids] {
      game.today() >= tray.hatches_on and tray.young.has(insect)
    }
}

// Whether any insect or egg in the game, apart from `own`, has a name that looks like that.
pub spec fn is_in_use(game: Game, name: Str, own: Insect) -> Bool {
  any cage in game.watch.cages { is_namesake(game, cage.singer.insect, name, own) }
    or any adult in game.shelf.jars {
      adult is some(shelved) and is_namesake(game, shelved.singer.insect, name, own)
    }
    or any young in game.nursery.cicadas.young { is_namesake(game, young, name, own) }
    or any young in game.nursery.katydids.young { is_namesake(game, young, name, own) }
}

spec fn is_namesake(game: Game, other: Insect, name: Str, own: Insect) -> Bool {
  other.birth_name != own.birth_name and as_seen(game.names.of(other)) == as_seen(name)
}
