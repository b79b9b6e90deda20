// The game's state, and everything that the keeper can do to it.
import ./rules/lighting { Lamp, Shade }
import ./rules/opening { opening_watch }
import ./rules/watch { Place }

// Shades and lamps are set to a multiple of this many minutes.
pub const notch = 10

pub var watch = opening_watch()

// The cage whose controls are showing.
pub var chosen: Place = 0
pub live cage = @watch.cages[@chosen]

pub fn choose(place: Place) { @chosen = place }

pub fn pass_minutes(count: Int) {
  for _ in 0..count { @watch.pass_minute() }
}

pub fn set_shade(shade: Shade) { @watch.set_shade(@chosen, shade) }

pub fn set_lamp(lamp: Lamp) { @watch.set_lamp(@chosen, lamp) }
