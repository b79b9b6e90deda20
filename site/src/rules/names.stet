// Birth names for the young, which are handed out in turn, and the names that the keeper gives.
import json { Json }
import unicode
import ./insect { Insect }

const names = [
  "Bramble", "Fennel", "Wick", "Clover", "Dusk", "Hazel", "Sedge", "Minnow", "Thistle", "Cinder",
  "Willow", "Burr", "Nutmeg", "Teasel", "Moth", "Yarrow", "Pebble", "Quill", "Saffron", "Reed",
  "Tallow", "Lark", "Medlar", "Flint", "Chicory", "Dew", "Madder", "Rush", "Sloe", "Tinsel",
  "Vetch", "Woad", "Acorn", "Borage", "Comfrey", "Damson", "Elder", "Furze", "Gorse", "Heather",
  "Ivy", "Jasper", "Kettle", "Linnet", "Mallow", "Nettle", "Opal", "Poppy", "Quince", "Rowan",
  "Sage", "Thyme", "Umber", "Violet", "Wren", "Aspen", "Barley", "Cedar", "Dill", "Fern",
  "Ginger", "Hops", "Iris", "Lichen", "Myrtle", "Olive", "Parsley", "Russet", "Spindle", "Twig",
  "Walnut", "Alder", "Birch", "Catkin", "Dapple", "Flax", "Glimmer", "Holly", "Larch", "Maple",
]

// When the list runs out it starts again with a number, so no two insects share a birth name.
pub fn name_number(number: Size) -> Text {
  round = number / names.size + 1
  name = names[number % names.size]
  if round == 1 { name } else { "{name} {round}" }
}

expect name_number(0) == "Bramble" and name_number(81) == "Fennel 2"
expect Set.of(List.filled_by(200, number => name_number(number))).size == 200

pub const longest_name = 16

// Names are judged by this: no invisible characters, no spaces at the ends, and each accented
// letter in one form however it was typed.
pub fn as_seen(name: Str) -> Text {
  var visible = ""
  for character in name.chars {
    if not unicode.is_default_ignorable(character) { visible.push_char(character) }
  }

  unicode.nfc(unicode.trim(visible))
}

// Whether it has an override, an embedding or an isolate, which can reach the words around it.
pub fn steers_writing(name: Str) -> Bool {
  for character in name.chars {
    if character is '\u{202a}'..='\u{202e}' | '\u{2066}'..='\u{2069}' { return true }
  }

  false
}

// The keeper's names, by birth name. They're kept apart from the insects, so that no move can lose
// one, and a clutch's parent keeps its name after it has gone free.
pub type Names { given: Map<Text, Text> = Map() }

pub Names is Json

pub fn Names.new() -> Names { Names {} }

pub fn Names.of_born(self, birth_name: Str) -> Text { @given.get(birth_name) else birth_name }

pub fn Names.of(self, insect: Insect) -> Text { @of_born(insect.birth_name) }

pub fn Names.of_each(self, insects: [Insect]) -> List<Text> { insects.map(insect => @of(insect)) }

// Whether the keeper has given a name that looks like that.
pub fn Names.has_given(self, name: Str) -> Bool {
  claim result or every born: Text {
    @of_born(born) == born or as_seen(@of_born(born)) != as_seen(name)
  }

  @given.any((_, given) => as_seen(given) == as_seen(name))
}

pub fn Names.give(edit self, insect: Insect, name: Str) { @given[insect.birth_name] = name }
