// A tray for each kind, where a clutch of eggs hatches and its nymphs wait for a cage.
import random
import ./heredity { Luck, inherit, prospects, wild_genes }
import ./insect { Insect, Kind }
import ./names { Names, name_number }

pub const clutch_size = 4

// Eggs hatch at the second midnight after they're laid.
pub const days_to_hatch = 2

// `parents` has birth names, and none for eggs from the garden. A tray with no young in it is
// empty.
pub data Clutch { parents: List<Text> = [], young: List<Insect> = [], hatches_on: Int = 0 }

pub fn Clutch.has_hatched(self, today: Int) -> Bool { today >= @hatches_on }

pub fn Clutch.nymphs(self, today: Int) -> List<Insect> {
  if @has_hatched(today) { @young } else { [] }
}

// Where a new clutch comes from.
pub type Source = mates(Insect, Insect) | garden(Kind)

pub fn Source.kind(self) -> Kind {
  match self {
    :mates(one, _) => one.kind
    :garden(kind) => kind
  }
}

pub data Nursery { cicadas: Clutch = Clutch {}, katydids: Clutch = Clutch {}, named: Size = 0 }

pub fn Nursery.tray(self, kind: Kind) -> edit Clutch {
  if kind == :cicada { @cicadas } else { @katydids }
}

// The new clutch takes the place of whatever was in its tray.
pub fn Nursery.pair(edit self, one: Insect, other: Insect, today: Int, seed: Int, names: Names) {
  require one.kind == other.kind
  claim @tray(one.kind).young.size == clutch_size
  claim every child in @tray(one.kind).young { is_child_of(child, one, other) }
  claim @has_new_clutch(old self, one.kind, today)
  claim every egg in @tray(one.kind).young { not names.has_given(egg.birth_name) }

  generation = max(one.generation, other.generation) + 1
  var rng = random.new(seed), young = List<Insect>()
  for _ in 0..clutch_size {
    genes = inherit(one.genes, other.genes, Luck.draw(edit rng))
    young.push(Insect { birth_name: @next_name(names), kind: one.kind, genes, generation })
  }

  edit tray = @tray(one.kind)
  tray = Clutch {
    parents: [one.birth_name, other.birth_name],
    young,
    hatches_on: today + days_to_hatch,
  }
}

spec fn is_child_of(child: Insect, one: Insect, other: Insect) -> Bool {
  child.kind == one.kind
    and child.generation == max(one.generation, other.generation) + 1
    and prospects(one.genes, other.genes).allow(child.genes)
}

// Four eggs of that kind hatch at the second midnight, and the other tray is as it was.
pub spec fn Nursery.has_new_clutch(self, before: Nursery, kind: Kind, today: Int) -> Bool {
  @tray(kind).young.size == 4
    and @tray(kind).hatches_on == today + 2
    and every egg in @tray(kind).young { egg.kind == kind }
    and every other: Kind { other == kind or @tray(other) == before.tray(other) }
}

pub fn Nursery.gather(edit self, kind: Kind, today: Int, seed: Int, names: Names) {
  claim @has_new_clutch(old self, kind, today)
  claim every egg in @tray(kind).young { egg.generation == 0 }
  claim every egg in @tray(kind).young { not names.has_given(egg.birth_name) }

  var rng = random.new(seed), young = List<Insect>()
  for _ in 0..clutch_size {
    young.push(Insect { birth_name: @next_name(names), kind, genes: wild_genes(edit rng) })
  }

  edit tray = @tray(kind)
  tray = Clutch { young, hatches_on: today + days_to_hatch }
}

// A name that looks like one that the keeper has given is passed over.
fn Nursery.next_name(edit self, names: Names) -> Text {
  while names.has_given(name_number(@named)) { @named += 1 }
  @named += 1
  name_number(@named - 1)
}

// Returns none if there's no such nymph, or it's still an egg.
pub fn Nursery.take_out(edit self, kind: Kind, birth_name: Str, today: Int) -> Insect? {
  spec waiting = old @tray(kind).young
  claim (result is not none)
    == (today >= old @tray(kind).hatches_on
      and any nymph in waiting { nymph.birth_name == birth_name })
  claim if result is none { self == old self }

  // The nymph leaves the tray, and nobody else does.
  claim if result is some(nymph) {
    nymph.birth_name == birth_name and is_permutation(waiting, @tray(kind).young + [nymph])
  }

  claim every other: Kind { other == kind or @tray(other) == (old self).tray(other) }

  edit tray = @tray(kind)
  if not tray.has_hatched(today) { return none }
  tray.young.remove(try tray.young.find_where(nymph => nymph.birth_name == birth_name))
}
