// Everything that a keeper has.
import json { Json }
import ./aims { Notebook }
import ./insect { Insect, Kind }
import ./judging { is_judged }
import ./nursery { Nursery }
import ./passing { is_later, midnights_in, time_adds_up }
import ./watch { Place, Watch }

pub data Game { watch: Watch, nursery: Nursery = Nursery {}, notebook: Notebook = Notebook {} }
pub Game is Json

pub fn Game.today(self) -> Int { @watch.today.number }

pub fn Game.pass_minutes(edit self, count: Int) {
  claim is_later(@watch, old @watch, max(count, 0))
  claim identical(@nursery, old @nursery)

  // Each midnight's day is judged once. The page never passes two midnights in one call.
  claim is_judged(@notebook, old @notebook, @watch, midnights_in(old @watch, max(count, 0)))

  for passed in 0..count {
    // Both claims hold of the minutes so far, and time_adds_up adds the next one.
    invariant is_later(@watch, old @watch, passed)
    invariant is_judged(@notebook, old @notebook, @watch, midnights_in(old @watch, passed))

    spec before = @watch
    @watch.pass_minute()
    proof time_adds_up(old @watch, passed, before, 1, @watch)
    if @watch.minute == 0 { @notebook.review(@watch) }
  }
}

// Returns false if the nymph isn't waiting in the nursery.
pub fn Game.move_in(edit self, nymph: Insect, place: Place) -> Bool {
  spec tray = old @nursery.tray(nymph.kind)
  claim result
    == (old @today() >= tray.hatches_on and any young in tray.young { young.name == nymph.name })
  claim if not result { self == old self }

  // The singer has just what it inherited as an egg, and can't be in the tray and a cage at once.
  claim if result {
    moved = @watch.cages[place].singer.insect
    moved.name == nymph.name
      and is_permutation(tray.young, @nursery.tray(nymph.kind).young + [moved])
  }

  claim @watch.differs_only_in_cage(old @watch, place) and @notebook == old @notebook
  claim @watch.cages[place].lighting == old @watch.cages[place].lighting
  claim every other: Kind {
    other == nymph.kind or @nursery.tray(other) == (old @nursery).tray(other)
  }

  newcomer = @nursery.take_out(nymph.kind, nymph.name, @today()) else return false
  @watch.move_in(place, newcomer)
  true
}
