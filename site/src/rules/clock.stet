// An insect's body clock. It counts whole seconds, so that it never gathers a rounding error.
import ./hours { day_length }

pub const shortest_period = day_length - 90
pub const longest_period = day_length + 90

// The length of an inner day in minutes, which is always a little longer or shorter than ours.
pub type Period = Int where shortest_period <= it <= longest_period and it != day_length

// The README's numbers are written out here, so that a change to a constant can't pass unnoticed.
pub proof fn is_near_our_day(period: Period) { claim 1 <= (period - 24 * 60).abs() <= 90 }

// A minute of light moves a clock by at most this many seconds.
const strongest_nudge = 30

// Toward dusk, midnight and dawn, light loses a second of its effect for each three minutes.
const seconds_per_fade = 180

pub type Part = early_night | late_night | day

// `phase` is the number of seconds since the insect's own dusk.
pub data Clock { period: Period, phase: Int } where 0 <= phase < period * 60

pub fn Clock.cycle(self) -> Int { @period * 60 }

// The night is the first half of the cycle, and the insect's own midnight divides it in two.
pub fn Clock.part(self) -> Part {
  claim (result == :early_night) == (4 * @phase < @cycle())
  claim (result == :day) == (2 * @phase >= @cycle())

  if @phase < @period * 15 { return :early_night }
  if @phase < @period * 30 { :late_night } else { :day }
}

// The seconds that the clock would gain from a minute of light now. A loss is negative.
pub fn Clock.nudge(self) -> Int {
  claim result.abs() <= strongest_nudge

  quarter = @period * 15
  match @part() {
    :early_night => -strength(@phase, quarter - @phase)
    :late_night => strength(@phase - quarter, 2 * quarter - @phase)
    :day => 0
  }
}

fn strength(seconds_since_start: Int, seconds_to_end: Int) -> Int {
  min(strongest_nudge, 1 + min(seconds_since_start, seconds_to_end) / seconds_per_fade)
}

// The clock as it will be one minute from now.
pub fn Clock.ticked(self, is_lit: Bool) -> Clock {
  spec moved = @seconds_until(result)
  claim result.period == @period
  claim if not is_lit or @part() == :day { moved == 60 }
  claim if is_lit and @part() == :early_night { moved < 60 }
  claim if is_lit and @part() == :late_night { moved > 60 }

  // No light can stop a clock, turn it back or make it leap over a song.
  claim 30 <= moved <= 90

  phase = @phase + 60 + (if is_lit { @nudge() } else { 0 })
  Clock { period: @period, phase: if phase < @cycle() { phase } else { phase - @cycle() } }
}

spec fn Clock.seconds_until(self, later: Clock) -> Int {
  if later.phase >= @phase { later.phase - @phase } else { later.phase + @cycle() - @phase }
}
