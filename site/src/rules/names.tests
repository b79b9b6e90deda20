// Which names can be taken, and what becomes of them.
import json
import ./game { Game, Refusal }
import ./insect { Kind }
import ./opening { opening_watch }

const first_evening = opening_watch()

fn caged(game: Game, place: Int) -> Insect { game.watch.cages[place].singer.insect }

fn rename(edit game: Game, insect: Insect, typed: Str) { game.rename(game.id, insect, typed) }

fn young(game: Game, kind: Kind) -> List<Text> { game.names.of_each(game.nursery.tray(kind).young) }

test "a name loses the spaces at its ends, and is otherwise kept as it was typed" {
  (typed, kept) = each(
    ("x", "x"),
    ("  Señor <b> & Co  ", "Señor <b> & Co"),
    ("\u{a0}\tOld  Copper\u{3000}", "Old  Copper"),
    (" Understudy No. 2 ", "Understudy No. 2"),
    ("pip", "pip"),
  )

  var game = Game { watch: first_evening }
  pip = copy caged(game, 3)
  rename(edit game, pip, typed)
  expect json.decode<Game>(json.encode(game)).names.of(pip) == kept
  expect game == Game { watch: first_evening, names: game.names }
}

test "a name has 1 to 16 characters, however many bytes each takes" {
  character = each("W", "ñ", "n\u{303}", "蝉", "🦗", "👩\u{200d}🌾")
  var game = Game { watch: first_evening }
  pip = copy caged(game, 3)
  expect rename(edit game, pip, each("", "   ", "\u{a0}")) fails Refusal.blank
  expect rename(edit game, pip, character.repeat(17)) fails Refusal.too_long
  expect game.names.of(pip) == "Pip"
  rename(edit game, pip, character.repeat(16))
  expect game.names.of(pip) == character.repeat(16)
}

test "a name is refused while another insect or an egg has it, and not once it's given up" {
  var game = Game { watch: first_evening }
  game.nursery.gather(:cicada, 1, 1, game.names)
  game.nursery.gather(:katydid, 12, 2, game.names)
  (ember, pip, wick) =
    (copy caged(game, 0), copy caged(game, 3), copy game.nursery.cicadas.young[2])
  expect game.shelve(wick)
  for name in ["Ember", " Wick ", "Clover"] {
    expect rename(edit game, pip, name) fails Refusal.in_use
  }

  expect rename(edit game, pip, "Dusk") fails Refusal.promised_to_egg
  rename(edit game, pip, " Pip")
  expect game.names == Names()

  rename(edit game, ember, "Noon")
  expect rename(edit game, pip, "Noon") fails Refusal.in_use
  rename(edit game, pip, "Ember")
  expect rename(edit game, ember, "Ember") fails Refusal.in_use
  expect game.free_from_jar(game.question_about(wick), 0)
  rename(edit game, ember, "Wick")
  expect (game.names.of(ember), game.names.of(pip)) == ("Wick", "Ember")
}

test "an egg can't be renamed, nor one that has gone free, nor another game's insect" {
  var game = Game { watch: first_evening, id: 7 }
  game.nursery.gather(:cicada, 12, 1, game.names)
  bramble = copy game.nursery.cicadas.young[0]
  game.pass_minutes(180 + 1439)
  expect rename(edit game, bramble, "Tom") fails Refusal.not_here
  game.pass_minutes(1)
  expect game.rename(8, bramble, "Tom") fails Refusal.not_here
  rename(edit game, bramble, "Tom")
  expect young(game, :cicada) == ["Tom", "Fennel", "Wick", "Clover"]
  game.nursery.gather(:cicada, 1, 1, game.names)
  expect rename(edit game, bramble, "Tim") fails Refusal.not_here
}

test "new eggs pass over the names that the keeper has given" {
  var game = Game { watch: first_evening }
  for place, name in ["Bramble", "Fennel", "Clover", "Thistle"] {
    rename(edit game, copy caged(game, place), name)
  }

  expect game.lay_clutch(:mates(copy caged(game, 0), copy caged(game, 2)), [], [], 1)
  expect game.lay_clutch(:garden(:katydid), [], [], 2)
  expect young(game, :cicada) == ["Wick", "Dusk", "Hazel", "Sedge"]
  expect young(game, :katydid) == ["Minnow", "Cinder", "Willow", "Burr"]
}
