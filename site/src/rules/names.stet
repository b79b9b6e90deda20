// Names for the young, which are handed out in turn.

const names = [
  "Bramble", "Fennel", "Wick", "Clover", "Dusk", "Hazel", "Sedge", "Minnow", "Thistle", "Cinder",
  "Willow", "Burr", "Nutmeg", "Teasel", "Moth", "Yarrow", "Pebble", "Quill", "Saffron", "Reed",
  "Tallow", "Lark", "Medlar", "Flint", "Chicory", "Dew", "Madder", "Rush", "Sloe", "Tinsel",
  "Vetch", "Woad", "Acorn", "Borage", "Comfrey", "Damson", "Elder", "Furze", "Gorse", "Heather",
  "Ivy", "Jasper", "Kettle", "Linnet", "Mallow", "Nettle", "Opal", "Poppy", "Quince", "Rowan",
  "Sage", "Thyme", "Umber", "Violet", "Wren", "Aspen", "Barley", "Cedar", "Dill", "Fern",
  "Ginger", "Hops", "Iris", "Lichen", "Myrtle", "Olive", "Parsley", "Russet", "Spindle", "Twig",
  "Walnut", "Alder", "Birch", "Catkin", "Dapple", "Flax", "Glimmer", "Holly", "Larch", "Maple",
]

// When the list runs out it starts again with a number, so no two insects share a name.
pub fn name_number(number: Size) -> Text {
  round = number / names.size + 1
  name = names[number % names.size]
  if round == 1 { name } else { "{name} {round}" }
}

expect name_number(0) == "Bramble" and name_number(81) == "Fennel 2"
expect Set.of(List.filled_by(200, number => name_number(number))).size == 200
