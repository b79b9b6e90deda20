// Follows each singer by name, whatever the keeper does, and compares that with its credit.
import json
import ./hours { Minute, day_length }
import ./insect { Insect, Kind }
import ./lighting { Lamp, Shade }
import ./samples { relay }
import ./track { Track }
import ./watch { Place, Watch }

// With only two cages to choose from, the same one often changes singers several times in a day.
type BusyPlace = Int where 0 <= it <= 1
type Hours = Int where 1 <= it <= 6

type Step =
  | one_minute
  | hours(Hours)
  | until(Minute)
  | move_in(BusyPlace, Kind)
  | shade(BusyPlace, Shade)
  | lamp(BusyPlace, Lamp)
  | reload

// A minute of today in which someone sang.
data Hearing { name: Text, place: Place, minute: Minute }

fn listen(edit watch: Watch, edit hearings: List<Hearing>, minutes: Int) {
  for _ in 0..minutes {
    for place, cage in watch.cages {
      if cage.sings(watch.minute) {
        hearings.push(Hearing { name: cage.singer.insect.birth_name, place, minute: watch.minute })
      }
    }

    watch.pass_minute()
    if watch.minute == 0 { hearings.clear() }
  }
}

fn named(name: Str, kind: Kind) -> Insect {
  Insect { ..samples.insect(kind, 1480, song: 300), birth_name: name }
}

fn minutes_of(track: Track) -> List<Int> {
  track.stretches.flat_map(stretch => List.filled_by(stretch.length(), i => stretch.from + i))
}

test "each singer is credited with just what it sang, and each cage with all that was sung in it" (
  steps: List<Step>,
) {
  var watch = relay(), hearings = List<Hearing>()
  for place in 0..6 {
    watch.move_in(place, watch.grown(named("First in {place}", Kind.all[place % 2])))
  }

  for number, step in steps {
    match step {
      :one_minute => listen(edit watch, edit hearings, 1)
      :hours(hours) => listen(edit watch, edit hearings, hours * 60)
      :until(minute) => {
        wait = (minute - watch.minute).floor_mod(day_length)
        listen(edit watch, edit hearings, wait)
      }
      :move_in(place, kind) => watch.move_in(place, watch.grown(named("Nymph {number}", kind)))
      :shade(place, shade) => watch.set_shade(place, shade)
      :lamp(place, lamp) => watch.set_lamp(place, lamp)
      :reload => watch = json.decode<Watch>(json.encode(watch))
    }

    for place, cage in watch.cages {
      by_singer = hearings.filter(hearing => hearing.name == cage.singer.insect.birth_name)
      in_cage = hearings.filter(hearing => hearing.place == place)
      expect minutes_of(watch.heard[place]) == by_singer.map(hearing => Int(hearing.minute))
      expect minutes_of(watch.today.entries[place].sung)
        == in_cage.map(hearing => Int(hearing.minute))
    }
  }
}
