// The game's state, and everything that the keeper can do to it.
import widgets/toasts
import ./rules/forecast { Forecast }
import ./rules/insect { Insect, Kind }
import ./rules/lighting { Lamp, Shade }
import ./rules/nursery { Nursery }
import ./rules/opening { opening_watch }
import ./rules/watch { Place }

// Shades and lamps are set to a multiple of this many minutes.
pub const notch = 10

pub var watch = opening_watch()
pub var nursery = Nursery {}

// This isn't a live value, which would be worked out again for every minute that passes. It only
// changes at midnight, and when the keeper does something.
pub var forecast = Forecast(@watch)

// The cage whose controls are showing.
pub var chosen: Place = 0
pub live cage = @watch.cages[@chosen]
pub live today = @watch.today.number
pub live insects = @watch.cages.map(each_cage => each_cage.singer.insect)

pub fn choose(place: Place) { @chosen = place }

pub fn pass_minutes(count: Int) {
  day = @watch.today.number
  for _ in 0..count { @watch.pass_minute() }
  if @watch.today.number != day { greet_new_day() }
}

fn greet_new_day() {
  for kind in Kind.all {
    if @nursery.tray(kind).hatches_on == @today {
      toasts.show("The {kind.name} eggs have hatched in the nursery.")
    }
  }

  after_change()
}

pub fn set_shade(shade: Shade) {
  @watch.set_shade(@chosen, shade)
  after_change()
}

pub fn set_lamp(lamp: Lamp) {
  @watch.set_lamp(@chosen, lamp)
  after_change()
}

pub fn pair(one: Insect, other: Insect) { @nursery.pair(one, other, @today, new_seed()) }

pub fn gather(kind: Kind) { @nursery.gather(kind, @today, new_seed()) }

fn new_seed() -> Int { Random.below(1_000_000_000) }

pub fn move_in(nymph: Insect, place: Place) {
  newcomer = @nursery.take_out(nymph.kind, nymph.name, @today) else return
  toasts.show("{newcomer.name} moves into cage {place + 1}, and {@insects[place].name} goes free.")
  @watch.move_in(place, newcomer)
  @chosen = place
  after_change()
}

fn after_change() { @forecast = Forecast(@watch) }
