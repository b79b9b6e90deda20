// Which names can be taken, and what becomes of them.
import json
import ./game { Game, Refusal }
import ./insect { Kind }
import ./opening { opening_watch }

const first_evening = opening_watch()

fn caged(game: Game, place: Int) -> Insect { game.watch.cages[place].singer.insect }

fn rename(edit game: Game, insect: Insect, typed: Str) { game.rename(game.id, insect, typed) }

fn young(game: Game, kind: Kind) -> List<Text> { game.names.of_each(game.nursery.tray(kind).young) }

test "a name loses the spaces at its ends, and is otherwise kept as it was typed" {
  (typed, kept) = each(
    ("x", "x"),
    ("  Señor <b> & Co  ", "Señor <b> & Co"),
    ("\u{a0}\tOld  Copper\u{3000}", "Old  Copper"),
    (" Understudy No. 2 ", "Understudy No. 2"),
    ("pip", "pip"),
  )

  var game = Game { watch: first_evening }
  pip = copy caged(game, 3)
  rename(edit game, pip, typed)
  expect json.decode<Game>(json.encode(game)).names.of(pip) == kept
  expect game == Game { watch: first_evening, names: game.names }
}

test "a name has 1 to 16 characters, however many bytes each takes" {
  character = each("W", "ñ", "n\u{303}", "蝉", "🦗", "👩\u{200d}🌾")
  var game = Game { watch: first_evening }
  pip = copy caged(game, 3)
  expect rename(edit game, pip, each("", "   ", "\u{a0}")) fails Refusal.blank
  expect rename(edit game, pip, character.repeat(17)) fails Refusal.too_long
  expect game.names.of(pip) == "Pip"
  rename(edit game, pip, character.repeat(16))
  expect game.names.of(pip) == character.repeat(16)
}

test "a name is refused while another insect or an egg has it, and not once it's given up" {
  var game = Game { watch: first_evening }
  game.nursery.gather(:cicada, 1, 1, game.names)
  game.nursery.gather(:katydid, 12, 2, game.names)
  (ember, pip, wick) =
    (copy caged(game, 0), copy caged(game, 3), copy game.nursery.cicadas.young[2])
  expect game.shelve(wick)
  for name in ["Ember", " Wick ", "Clover"] {
    expect rename(edit game, pip, name) fails Refusal.in_use
  }

  expect rename(edit game, pip, "Dusk") fails Refusal.promised_to_egg
  rename(edit game, pip, " Pip")
  expect game.names == Names()

  rename(edit game, ember, "Noon")
  expect rename(edit game, pip, "Noon") fails Refusal.in_use
  rename(edit game, pip, "Ember")
  expect rename(edit game, ember, "Ember") fails Refusal.in_use
  expect game.free_from_jar(game.question_about([wick]), 0)
  rename(edit game, ember, "Wick")
  expect (game.names.of(ember), game.names.of(pip)) == ("Wick", "Ember")
}

test "an egg can't be renamed, nor one that has gone free, nor another game's insect" {
  var game = Game { watch: first_evening, id: 7 }
  game.nursery.gather(:cicada, 12, 1, game.names)
  bramble = copy game.nursery.cicadas.young[0]
  game.pass_minutes(180 + 1439)
  expect rename(edit game, bramble, "Tom") fails Refusal.not_here
  game.pass_minutes(1)
  expect game.rename(8, bramble, "Tom") fails Refusal.not_here
  rename(edit game, bramble, "Tom")
  expect young(game, :cicada) == ["Tom", "Fennel", "Wick", "Clover"]
  game.nursery.gather(:cicada, 1, 1, game.names)
  expect rename(edit game, bramble, "Tim") fails Refusal.not_here
}

test "new eggs pass over the names that the keeper has given" {
  var game = Game { watch: first_evening }
  for place, name in ["Bramble", "Fennel", "Clover", "Thistle"] {
    rename(edit game, copy caged(game, place), name)
  }

  nobody = game.question_about([])
  expect game.lay_clutch(nobody, :mates(copy caged(game, 0), copy caged(game, 2)), 1)
  expect game.lay_clutch(nobody, :garden(:katydid), 2)
  expect young(game, :cicada) == ["Wick", "Dusk", "Hazel", "Sedge"]
  expect young(game, :katydid) == ["Minnow", "Cinder", "Willow", "Burr"]
}

// The claims share `as_seen` and `steers_writing` with the code, so these use neither. The ranges
// are Unicode's Default_Ignorable_Code_Point.
const invisible_ranges = [
  (0xad, 0xad), (0x34f, 0x34f), (0x61c, 0x61c), (0x115f, 0x1160), (0x17b4, 0x17b5),
  (0x180b, 0x180f), (0x200b, 0x200f), (0x202a, 0x202e), (0x2060, 0x206f), (0x3164, 0x3164),
  (0xfe00, 0xfe0f), (0xfeff, 0xfeff), (0xffa0, 0xffa0), (0xfff0, 0xfff8), (0x1bca0, 0x1bca3),
  (0x1d173, 0x1d17a), (0xe0000, 0xe0fff),
]

const steering = [0x202a, 0x202b, 0x202c, 0x202d, 0x202e, 0x2066, 0x2067, 0x2068, 0x2069]

test "no invisible character makes a name or tells two apart, and none that steers is taken" {
  var game = Game { watch: first_evening }
  (ember, vesper) = (copy caged(game, 0), copy caged(game, 1))
  for (first, last) in invisible_ranges {
    for code in first..=last {
      hidden = Char.of(code) else panic("these are all characters")
      expect rename(edit game, ember, "{hidden} {hidden}") fails Refusal.blank
      if steering.has(code) {
        expect rename(edit game, ember, "T{hidden}om") fails _
        continue
      }

      expect rename(edit game, ember, "{hidden} P{hidden}ip {hidden}") fails Refusal.in_use
      rename(edit game, ember, "T{hidden}om")
      expect game.names.of(ember) == "T{hidden}om"
      expect rename(edit game, vesper, "Tom") fails Refusal.in_use
    }
  }
}

// Each letter has two spellings that look the same, and looks like no other letter.
table Letter  | whole: Str | in_parts: Str {
  e           | "e"        | "e\u{200d}"
  capital_e   | "E"        | "\u{ad}E"
  cyrillic_e  | "\u{435}"  | "\u{435}\u{fe0f}"
  diaeresis   | "\u{eb}"   | "e\u{34f}\u{308}"
  two_accents | "\u{1ec7}" | "e\u{302}\u{323}"
  hangul      | "\u{d55c}" | "\u{1112}\u{1161}\u{11ab}"
}

type Spelling = List<(Letter, Bool)> where 1 <= it.size <= 2

fn spelled(spelling: Spelling) -> Text {
  spelling
    .map(((letter, is_whole)) => if is_whole { letter.whole } else { letter.in_parts })
    .join("")
}

test "two names clash just when they have the same letters, however those were typed" (
  one: Spelling,
  other: Spelling,
) {
  var game = Game { watch: first_evening }
  (ember, vesper) = (copy caged(game, 0), copy caged(game, 1))
  rename(edit game, ember, spelled(one))
  respelled = spelled(one.map(((letter, is_whole)) => (letter, not is_whole)))
  expect rename(edit game, vesper, respelled) fails Refusal.in_use

  // An insect's own name is never in its way.
  rename(edit game, ember, respelled)
  expect game.names.of(ember) == respelled
  if one.map(part => part.0) == other.map(part => part.0) { return }
  rename(edit game, vesper, spelled(other))
  expect game.names.of(vesper) == spelled(other)
}
