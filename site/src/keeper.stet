// The game's state, and everything that the keeper can do to it.
import ./rules/opening { opening_watch }
import ./rules/watch { Place }

pub var watch = opening_watch()

// The cage whose controls are showing.
pub var chosen: Place = 0

pub fn choose(place: Place) { @chosen = place }

pub fn pass_minutes(count: Int) {
  for _ in 0..count { @watch.pass_minute() }
}
