// What the coming days would hold if the keeper changed nothing. It runs a copy of the real watch.
import ./clock { Clock, Part }
import ./hours { Minute, day_length }
import ./logbook { Day, cage_count }
import ./track { Track }
import ./watch { Watch, latest }

pub const days_ahead = 9

// `days` begins with tomorrow. `drifts` has how many minutes later each cage's clock will end
// tomorrow than it began it, which is 0 for one that has settled.
pub data Forecast { days: List<Day>, drifts: List<Int> }

pub fn Forecast.new(watch: Watch) -> Forecast {
  var future = watch
  finish_day(edit future)
  before = future.cages
  finish_day(edit future)
  drifts = List.filled_by(cage_count, place => {
    minutes_lost(before[place].singer.clock, future.cages[place].singer.clock)
  })

  for _ in 1..days_ahead { finish_day(edit future) }
  Forecast { days: latest(future.past, days_ahead), drifts }
}

fn finish_day(edit watch: Watch) {
  for _ in watch.minute..day_length { watch.pass_minute() }
}

// Goes the shorter way round the dial, and rounds to the nearest minute.
fn minutes_lost(before: Clock, after: Clock) -> Int {
  half = before.cycle() / 2
  seconds = (before.phase - after.phase + half).floor_mod(before.cycle()) - half
  (seconds + 30).floor_div(60)
}

// The times in the next 24 hours that a clock would spend in one part of its day, in the dark.
pub fn coming_hours(clock: Clock, now: Minute, part: Part) -> Track {
  Track.of(minute => {
    wait = (minute - now).floor_mod(day_length)
    Clock { ..clock, phase: (clock.phase + wait * 60) % clock.cycle() }.part() == part
  })
}
