// A plain model of the moves between trays, cages and jars, and of renaming. It keeps each insect's
// clock, minutes and name under its birth name.
import json
import ./game { Refusal }
import ./hours { Minute, day_length }
import ./insect { Singer }
import ./lighting { Lamp }
import ./opening { opening_watch }

// With only three cages to choose from, an insect often visits several in a day.
type BusyPlace = Int where 0 <= it <= 2

// Most of these are handed out too, so they often clash with a singer's, a nymph's or a later
// egg's.
const wishes: List<Text> = ["Tom", "Ember", "Bramble", "Wick", "Dusk", "Thistle"]

type Wish = Int where 0 <= it <= 5
type Hours = Int where 1 <= it <= 6

type Step =
  | hours(Hours)
  | until(Minute)
  | shelve(Kind)
  | move_in(BusyPlace, Kind)
  | swap(Jar, BusyPlace)
  | set_free(Jar)
  | lamp(BusyPlace, Lamp)
  | rename_singer(BusyPlace, Wish)
  | rename_shelved(Jar, Wish)
  | rename_nymph(Kind, Wish)
  | reload

data Life { singer: Singer, sung: List<Int> = [] }

// An empty jar has no name in it.
data Model {
  cages: List<Text>,
  jars: List<Text>,
  lives: Map<Text, Life>,
  names: Map<Text, Text> = Map(),
}

fn listen(edit game: Game, edit model: Model, minutes: Int) {
  for passed in 0..minutes {
    minute = (game.watch.minute + passed) % day_length
    for name, edit life in model.lives {
      place = model.cages.find(name)
      is_lit = place is some(caged) and game.watch.cages[caged].lighting.is_lit(minute)
      if place is not none and life.singer.sings(is_lit) { life.sung.push(minute) }
      if minute == day_length - 1 { life.sung.clear() }
      life.singer = life.singer.ticked(is_lit)
    }
  }

  game.pass_minutes(minutes)
}

// The first nymph in a tray, which is refilled with eggs that have already hatched.
fn next_nymph(edit game: Game, kind: Kind, seed: Int) -> Insect {
  if game.nursery.tray(kind).young.is_empty() { game.nursery.gather(kind, 0, seed, game.names) }
  game.nursery.tray(kind).young[0]
}

fn Model.start_clock(edit self, nymph: Insect, minute: Minute) {
  expect not @lives.has(nymph.birth_name)
  @lives[nymph.birth_name] = Life { singer: Singer(nymph, minute - 18 * 60) }
}

fn Model.name(self, born: Str) -> Text { @names.get(born) else born }

// The birth names of all who are in a cage, a jar or a tray.
fn everyone(game: Game, model: Model) -> List<Text> {
  young = game.nursery.cicadas.young + game.nursery.katydids.young
  model.lives.keys() + young.map(nymph => nymph.birth_name)
}

fn rename(edit game: Game, edit model: Model, insect: Insect, name: Str) {
  if everyone(game, model).any(born => born != insect.birth_name and model.name(born) == name) {
    expect game.rename(game.id, insect, name) fails Refusal.in_use
    return
  }

  game.rename(game.id, insect, name)
  model.names[insect.birth_name] = name
}

fn take_step(edit game: Game, edit model: Model, step: Step, seed: Int) {
  empty = model.jars.find("")
  now = copy game.watch.minute
  match step {
    :hours(hours) => listen(edit game, edit model, hours * 60)
    :until(minute) => listen(edit game, edit model, (minute - now).floor_mod(day_length))
    :shelve(kind) => {
      nymph = next_nymph(edit game, kind, seed)
      expect game.shelve(nymph) == (empty is not none)
      jar = empty else return
      model.jars[jar] = nymph.birth_name
      model.start_clock(nymph, now)
    }
    :move_in(place, kind) => {
      nymph = next_nymph(edit game, kind, seed)
      leaving = copy model.lives.get(model.cages[place])?.singer.insect else panic("an empty cage")
      expect game.move_in(nymph, place) == (empty is not none)
      if empty is some(jar) {
        model.jars[jar] = leaving.birth_name
      } else {
        expect game.free_from_cage(game.question_about([leaving]), place, nymph)
        _ = model.lives.swap_remove(leaving.birth_name)
      }

      model.cages[place] = nymph.birth_name
      model.start_clock(nymph, now)
    }
    :swap(jar, place) => {
      expect game.swap(jar, place) == (model.jars[jar] != "")
      if model.jars[jar] == "" { return }
      model.cages[place] = replace(edit model.jars[jar], copy model.cages[place])
    }
    :set_free(jar) => {
      life = model.lives.swap_remove(replace(edit model.jars[jar], "")) else return
      expect game.free_from_jar(game.question_about([life.singer.insect]), jar)
    }
    :lamp(place, lamp) => game.watch.set_lamp(place, lamp)
    :rename_singer(place, wish) => {
      rename(edit game, edit model, copy game.watch.cages[place].singer.insect, wishes[wish])
    }
    :rename_shelved(jar, wish) => {
      insect = copy game.shelf.jars[jar]?.singer.insect else return
      rename(edit game, edit model, insect, wishes[wish])
    }
    :rename_nymph(kind, wish) => {
      nymph = next_nymph(edit game, kind, seed)
      rename(edit game, edit model, nymph, wishes[wish])
    }
    :reload => game = json.decode<Game>(json.encode(game))
  }
}

fn life_of(adult: Adult) -> Life {
  sung = adult.heard.stretches.flat_map(run => List.filled_by(run.length(), i => run.from + i))
  Life { singer: adult.singer, sung }
}

const first_evening = opening_watch()

test "whatever is moved, each insect is in one place, with its own clock, minutes and name" (
  first_shelved: Jar,
  steps: List<Step>,
) {
  set_time_limit(120s)
  var game = Game { watch: first_evening }
  var model = Model { cages: [], jars: List.filled(6, ""), lives: Map() }
  for place in 0..6 {
    life = life_of(game.watch.adult(place))
    model.cages.push(life.singer.insect.birth_name)
    model.lives[life.singer.insect.birth_name] = life
  }

  for seed, step in List.filled(first_shelved, Step.shelve(:cicada)) + steps {
    take_step(edit game, edit model, step, seed)
    for place in 0..6 {
      expect model.lives.get(model.cages[place]) == life_of(game.watch.adult(place))
    }

    for jar, adult in game.shelf.jars {
      expect model.lives.get(model.jars[jar]) == adult.map(shelved => life_of(shelved))
    }

    for kind in Kind.all {
      expect not game.nursery.tray(kind).young.any(nymph => model.lives.has(nymph.birth_name))
    }

    names = everyone(game, model).map(born => game.names.of_born(born))
    expect names == everyone(game, model).map(born => model.name(born))
    expect Set.of(names).size == names.size
  }
}

test "a save is refused if a shelved insect is credited with a minute that hasn't come" {
  var game = Game { watch: first_evening }
  expect game.shelve(next_nymph(edit game, :cicada, 1))
  text = json.encode(game)
  blank = `"heard":{"stretches":[]}`
  for (to, is_read) in [(1260, true), (1261, false)] {
    edited = text.replace(blank, `"heard":{"stretches":[{"from":5,"to":` + "{to}" + "}]}")
    expect edited != text and (json.try_decode<Game>(edited) is not none) == is_read
  }
}
