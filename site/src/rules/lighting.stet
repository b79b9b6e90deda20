// The light that reaches a cage, from the window and from the cage's own lamp.
import ./hours { Minute, day_length, hour }
import ./track { Track }

pub const sunrise = 6 * hour
pub const sunset = 18 * hour

// The most minutes that the lamps can be set to burn between them. Burning doesn't use any up, so
// a lamp that's rehung may burn again on the same day.
pub const lamp_limit = 6 * hour

// Shades and lamps are set to a multiple of this many minutes.
pub const notch = 10

pub type Light = dark | daylight | lamplight

// The shade is up from one time until the other. If they're the same, it stays drawn all day.
pub data Shade { up_at: Int, down_at: Int } where sunrise <= up_at <= down_at <= sunset

pub const open_shade = Shade { up_at: sunrise, down_at: sunset }
pub const drawn_shade = Shade { up_at: 12 * hour, down_at: 12 * hour }

pub fn Shade.is_up(self, minute: Minute) -> Bool { @up_at <= minute < @down_at }

pub fn Shade.hours_up(self) -> Track { Track.of(minute => @is_up(minute)) }

pub fn Shade.is_open(self) -> Bool { self == open_shade }

pub fn Shade.minutes_up(self) -> Int { @down_at - @up_at }

// A lamp hangs inside the shade, so it lights its own cage and no other.
pub data Lamp { lit_at: Minute, burns_for: Int } where 0 <= burns_for <= lamp_limit

// A lamp that's lit late in the evening goes on burning past midnight.
pub fn Lamp.is_burning(self, minute: Minute) -> Bool {
  claim result == ((minute - @lit_at).floor_mod(day_length) < @burns_for)

  out_at = @lit_at + @burns_for
  @lit_at <= minute < out_at or minute + day_length < out_at
}

pub fn Lamp.hours_burning(self) -> Track { Track.of(minute => @is_burning(minute)) }

// The part of a cage's light that one control sets.
pub type Setting = shade(Shade) | lamp(Lamp)

pub data Lighting { shade: Shade, lamp: Lamp }

pub fn Lighting.light_at(self, minute: Minute) -> Light {
  claim if @is_always_dark() { result == :dark }
  claim if result == :daylight { sunrise <= minute < sunset }
  claim (result == :dark)
    == not (@lamp.is_burning(minute) or @shade.up_at <= minute < @shade.down_at)

  if @lamp.is_burning(minute) { return :lamplight }
  if @shade.is_up(minute) { :daylight } else { :dark }
}

pub fn Lighting.is_lit(self, minute: Minute) -> Bool {
  // The logbook's claims call this, so it has to say for itself that a lamp burns as it's set.
  claim result == (@lamp.is_burning(minute) or @shade.up_at <= minute < @shade.down_at)

  @light_at(minute) != :dark
}

pub fn Lighting.is_always_dark(self) -> Bool { @shade.minutes_up() == 0 and @lamp.burns_for == 0 }
