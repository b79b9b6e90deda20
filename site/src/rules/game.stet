// Everything that a keeper has.
import json { Json }
import ./aims { Notebook }
import ./insect { Insect }
import ./nursery { Nursery }
import ./watch { Place, Watch }

pub data Game { watch: Watch, nursery: Nursery = Nursery {}, notebook: Notebook = Notebook {} }
pub Game is Json

pub fn Game.today(self) -> Int { @watch.today.number }

pub fn Game.pass_minutes(edit self, count: Int) {
  for _ in 0..count {
    @watch.pass_minute()
    if @watch.minute == 0 { @notebook.review(@watch) }
  }
}

// Returns false if the nymph isn't waiting in the nursery.
pub fn Game.move_in(edit self, nymph: Insect, place: Place) -> Bool {
  newcomer = @nursery.take_out(nymph.kind, nymph.name, @today()) else return false
  @watch.move_in(place, newcomer)
  true
}
