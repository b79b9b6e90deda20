// Everything that a keeper has.
import json { Json }
import unicode
import ./aims { Notebook }
import ./hours { day_length }
import ./insect { Insect, Kind }
import ./judging { is_judged }
import ./keeping { has_grown, has_same_shelf, is_about, is_waiting, keeps_everyone, places_of }
import ./names { Names, as_seen, longest_name, steers_writing }
import ./naming { has_hatched, is_in_use }
import ./nursery { Nursery, Source }
import ./passing { is_later, midnights_in, time_adds_up }
import ./question { Named, Question }
import ./shelf { Jar, Shelf }
import ./watch { Place, Watch }

// Every game opens with the same singers, so `id` tells one from the next. `saves` counts its
// saves, so that even one that changes nothing else can be told from the last.
pub data Game {
  watch: Watch,
  nursery: Nursery = Nursery {},
  notebook: Notebook = Notebook {},
  id: Int = 0,
  shelf: Shelf = Shelf(),
  names: Names = Names(),
  saves: u32 = 0,
} where shelf.is_unheard_from(watch.minute)

pub Game is Json { is_saved = true }

pub fn Game.today(self) -> Int { @watch.today.number }

pub fn Game.pass_minutes(edit self, count: Int) {
  claim is_later(@watch, old @watch, max(count, 0))
  claim @shelf.is_later(old @shelf, max(count, 0), midnights_in(old @watch, max(count, 0)))
  claim identical(@nursery, old @nursery) and identical(@names, old @names)

  // Each midnight's day is judged once. The page never passes two midnights in one call.
  claim is_judged(@notebook, old @notebook, @watch, midnights_in(old @watch, max(count, 0)))

  for passed in 0..count {
    // The claims hold of the minutes so far, and time_adds_up adds the next one.
    invariant is_later(@watch, old @watch, passed)
    invariant @shelf.is_later(old @shelf, passed, midnights_in(old @watch, passed))
    invariant is_judged(@notebook, old @notebook, @watch, midnights_in(old @watch, passed))

    spec before = @watch
    @shelf.pass_minute(@watch.minute == day_length - 1)
    @watch.pass_minute()
    proof time_adds_up(old @watch, passed, before, 1, @watch)
    if @watch.minute == 0 { @notebook.review(@watch) }
  }
}

pub fn Game.question_about(self, insects: [Insect]) -> Question {
  claim is_about(result, self, insects) and has_same_shelf(result, self)

  Question { freed: @named(insects), game_id: @id, shelved: @shelf.insects() }
}

fn Game.named(self, insects: [Insect]) -> List<Named> {
  insects.map(insect => Named { insect, name: @names.of(insect) })
}

// Every yes depends on this: the question named just those who would now go, as they're now called.
fn Game.asked_about(self, question: Question, leaving: [Insect]) -> Bool {
  claim result == is_about(question, self, leaving)

  question.freed == @named(leaving)
}

// A yes about a cage or a jar also depends on this, and one about a tray doesn't.
fn Game.shelf_is_as_asked(self, question: Question) -> Bool {
  claim result == has_same_shelf(question, self)

  shelved = @shelf.insects()
  question.game_id == @id
    and shelved.all(insect => question.shelved.has(insect))
    and question.shelved.all(insect => shelved.has(insect))
}

// Returns false if the question isn't about just what the tray holds, or a mate is in no cage or
// jar.
pub fn Game.lay_clutch(edit self, agreed: Question, source: Source, seed: Int) -> Bool {
  spec has_mates = if source is :mates(one, other) {
    every mate in [one, other] {
      any cage in old @watch.cages { cage.singer.insect == mate }
        or any adult in old @shelf.jars { adult?.singer.insect == mate }
    }
  }

  spec freed = old @nursery.tray(source.kind()).young
  claim result == (is_about(agreed, old self, freed) and has_mates)
  claim if result {
    @nursery.has_new_clutch(old @nursery, source.kind(), @today())
  }

  claim if not result { identical(self, old self) }
  claim identical(self, Game { ..old self, nursery: @nursery })

  // No egg is born with a name that looks like one that the keeper has given.
  claim if result {
    every egg in @nursery.tray(source.kind()).young {
      every other: Insect {
        @names.of(other) == other.birth_name or as_seen(@names.of(other)) != as_seen(egg.birth_name)
      }
    }
  }

  // Nobody else is lost, from either tray.
  claim every kind: Kind {
    every nymph in (old @nursery).tray(kind).young {
      any named in agreed.freed { named.insect == nymph } or @nursery.tray(kind).young.has(nymph)
    }
  }

  if not @asked_about(agreed, @nursery.tray(source.kind()).young) { return false }
  match source {
    :mates(one, other) => {
      if not (@can_mate(one) and @can_mate(other)) { return false }
      @nursery.pair(one, other, @today(), seed, @names)
    }
    :garden(kind) => @nursery.gather(kind, @today(), seed, @names)
  }

  true
}

fn Game.can_mate(self, insect: Insect) -> Bool {
  @watch.cages.any(cage => cage.singer.insect == insect) or @shelf.insects().has(insect)
}

// Returns false if the nymph isn't waiting in the nursery, or the shelf is full.
pub fn Game.shelve(edit self, nymph: Insect) -> Bool {
  claim result == (is_waiting(old self, nymph) and not old @shelf.is_full())
  claim if not result { identical(self, old self) }
  claim if result and old @shelf.first_empty() is some(first) {
    @shelf.jars[first] is some(adult)
      and has_grown(self, old self, nymph, adult)
      and @shelf.has_put(old @shelf, first, adult)
  }

  claim identical(self, Game { ..old self, nursery: @nursery, shelf: @shelf })
  claim keeps_everyone(self, old self, none)

  jar = @shelf.first_empty() else return false
  newcomer = @nursery.take_out(nymph.kind, nymph.birth_name, @today()) else return false
  @shelf.put(jar, @watch.grown(newcomer))
  true
}

// The cage's singer goes to the first empty jar. Returns false if there's none, or if the nymph
// isn't waiting in the nursery.
pub fn Game.move_in(edit self, nymph: Insect, place: Place) -> Bool {
  claim result == (is_waiting(old self, nymph) and not old @shelf.is_full())
  claim if not result { identical(self, old self) }
  claim if result and old @shelf.first_empty() is some(first) {
    has_grown(self, old self, nymph, @watch.adult(place))
      and @shelf.has_put(old @shelf, first, old @watch.adult(place))
  }

  claim @watch.differs_only_in_singer(old @watch, place)
  claim @notebook == old @notebook and @id == old @id and identical(@names, old @names)
  claim keeps_everyone(self, old self, none)

  jar = @shelf.first_empty() else return false
  newcomer = @nursery.take_out(nymph.kind, nymph.birth_name, @today()) else return false
  @shelf.put(jar, @watch.adult(place))
  @watch.move_in(place, @watch.grown(newcomer))
  true
}

// Returns false if the jar is empty.
pub fn Game.swap(edit self, jar: Jar, place: Place) -> Bool {
  claim result == (old @shelf.jars[jar] is not none)
  claim if not result { identical(self, old self) }
  claim if result {
    old @shelf.jars[jar] == @watch.adult(place)
      and @shelf.has_put(old @shelf, jar, old @watch.adult(place))
  }

  claim @watch.differs_only_in_singer(old @watch, place)
  claim identical(self, Game { ..old self, watch: @watch, shelf: @shelf })
  claim keeps_everyone(self, old self, none)

  shelved = copy @shelf.jars[jar] else return false
  @shelf.put(jar, @watch.adult(place))
  @watch.move_in(place, shelved)
  true
}

// The nymph takes the cage. Returns false if it isn't waiting, or the question is out of date.
pub fn Game.free_from_cage(edit self, agreed: Question, place: Place, nymph: Insect) -> Bool {
  spec freed = old @watch.cages[place].singer.insect
  spec is_current = is_about(agreed, old self, [freed]) and has_same_shelf(agreed, old self)
  claim result == (is_current and is_waiting(old self, nymph))
  claim if not result { identical(self, old self) }
  claim if result { has_grown(self, old self, nymph, @watch.adult(place)) }
  claim @watch.differs_only_in_singer(old @watch, place)
  claim identical(self, Game { ..old self, watch: @watch, nursery: @nursery })
  claim if result { keeps_everyone(self, old self, freed) }

  leaving = @watch.cages[place].singer.insect
  if not (@asked_about(agreed, [leaving]) and @shelf_is_as_asked(agreed)) { return false }
  newcomer = @nursery.take_out(nymph.kind, nymph.birth_name, @today()) else return false
  @watch.move_in(place, @watch.grown(newcomer))
  true
}

// Returns false if the question is out of date.
pub fn Game.free_from_jar(edit self, agreed: Question, jar: Jar) -> Bool {
  spec freed = (old @shelf).jars[jar]?.singer.insect
  spec is_there = freed is some(insect) and is_about(agreed, old self, [insect])
  claim result == (is_there and has_same_shelf(agreed, old self))
  claim if result { @shelf.has_put(old @shelf, jar, none) } else { identical(self, old self) }
  claim identical(self, Game { ..old self, shelf: @shelf })
  claim if result { keeps_everyone(self, old self, freed) }

  leaving = @shelf.jars[jar]?.singer.insect else return false
  if not (@asked_about(agreed, [leaving]) and @shelf_is_as_asked(agreed)) { return false }
  @shelf.put(jar, none)
  true
}

// Why a name can't be taken.
pub type Refusal = not_here | blank | too_long | steers_writing | in_use | promised_to_egg

// `game_id` is that of the game in which the keeper chose the insect. A letter with its accents
// counts as one character, and so does an emoji.
pub fn Game.rename(edit self, game_id: Int, insect: Insect, typed: Str) {
  spec wanted = unicode.trim(typed)
  spec is_new = wanted != old @names.of(insect)
  spec fits = not as_seen(wanted).is_empty()
    and unicode.grapheme_count(wanted) <= 16
    and not steers_writing(wanted)
  claim succeeds
    == (game_id == @id
      and has_hatched(old self, insect)
      and (not is_new or fits and not is_in_use(old self, wanted, insect)))
  claim if succeeds { @names.of(insect) == wanted } else { identical(self, old self) }

  // Nothing else changes: no clock, trait, light, logbook, credit or aim, and nobody else's name.
  claim identical(self, Game { ..old self, names: @names })
  claim every other: Insect {
    other.birth_name == insect.birth_name or @names.of(other) == old @names.of(other)
  }

  // No menu or question could mistake it for anyone else in the game.
  claim if succeeds and is_new {
    every other: Insect {
      if places_of(self, other) > 0 and other.birth_name != insect.birth_name {
        as_seen(@names.of(other)) != as_seen(@names.of(insect))
      }
    }
  }

  hatched = @hatched()
  if game_id != @id or not hatched.has(insect) { fail Refusal.not_here }
  name = unicode.trim(typed)
  if name == @names.of(insect) { return }
  seen = as_seen(name)
  if seen.is_empty() { fail Refusal.blank }
  if unicode.grapheme_count(name) > longest_name { fail Refusal.too_long }
  if steers_writing(name) { fail Refusal.steers_writing }
  if @has_namesake(hatched, insect, seen) { fail Refusal.in_use }
  young = @nursery.cicadas.young + @nursery.katydids.young
  if @has_namesake(young, insect, seen) { fail Refusal.promised_to_egg }
  @names.give(insect, name)
}

fn Game.has_namesake(self, among: [Insect], own: Insect, seen: Str) -> Bool {
  among.any(other => other.birth_name != own.birth_name and as_seen(@names.of(other)) == seen)
}

// Everyone in the cages, the jars and the trays, apart from eggs.
fn Game.hatched(self) -> List<Insect> {
  @watch.cages.map(cage => cage.singer.insect)
    + @shelf.insects()
    + @nursery.cicadas.nymphs(@today())
    + @nursery.katydids.nymphs(@today())
}
