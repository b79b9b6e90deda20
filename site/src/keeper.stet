// The game's state, and everything that the keeper can do to it.
import ./rules/forecast { Forecast }
import ./rules/lighting { Lamp, Shade }
import ./rules/opening { opening_watch }
import ./rules/watch { Place }

// Shades and lamps are set to a multiple of this many minutes.
pub const notch = 10

pub var watch = opening_watch()

// This isn't a live value, which would be worked out again for every minute that passes. It only
// changes at midnight, and when the keeper does something.
pub var forecast = Forecast(@watch)

// The cage whose controls are showing.
pub var chosen: Place = 0
pub live cage = @watch.cages[@chosen]

pub fn choose(place: Place) { @chosen = place }

pub fn pass_minutes(count: Int) {
  day = @watch.today.number
  for _ in 0..count { @watch.pass_minute() }
  if @watch.today.number != day { after_change() }
}

pub fn set_shade(shade: Shade) {
  @watch.set_shade(@chosen, shade)
  after_change()
}

pub fn set_lamp(lamp: Lamp) {
  @watch.set_lamp(@chosen, lamp)
  after_change()
}

fn after_change() { @forecast = Forecast(@watch) }
