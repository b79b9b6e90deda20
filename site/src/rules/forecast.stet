// What the coming days would hold if the keeper changed nothing. It runs a copy of the real watch.
import ./aims { keeps_its_shift }
import ./clock { Clock, Part }
import ./hours { Minute, day_length }
import ./judging { has_settled, minutes_of_song }
import ./logbook { Day, cage_count }
import ./passing { is_later, is_page_of, left_alone, time_adds_up }
import ./track { Track }
import ./watch { Adult, Cage, Place, Watch, latest }

pub const days_ahead = 9

// `days` begins with tomorrow. `drifts` has how many minutes later each cage's clock will end
// tomorrow than it began it.
pub data Forecast { days: List<Day>, drifts: List<Int> }

pub fn Forecast.new(watch: Watch) -> Forecast {
  // These are the pages that Game.pass_minutes is proved to write.
  claim result.days.size == days_ahead
  claim every index, day in result.days {
    is_page_of(day, index + 1, watch, until_end_of(watch, days_ahead))
  }

  claim minutes_of_song(result.days[0]) == song_tomorrow(watch)

  var future = watch
  finish_day(edit future)
  spec tonight = future
  before = future.cages
  finish_day(edit future)
  proof time_adds_up(watch, until_end_of(watch, 0), tonight, day_length, future)
  drifts = List.filled_by(cage_count, place => {
    minutes_lost(before[place].singer.clock, future.cages[place].singer.clock)
  })

  for days_on in 1..days_ahead {
    invariant is_later(future, watch, until_end_of(watch, days_on))

    finish_day(edit future)
  }

  Forecast { days: latest(future.past, days_ahead), drifts }
}

// Whether a cage's singer has no drift, and will keep to its shift for as far as the forecast goes.
pub fn Forecast.is_settled(self, place: Place) -> Bool {
  claim result
    == (@drifts[place] == 0 and every index in 1..@days.size {
      has_settled(@days[index - 1].entries[place].sung, @days[index].entries[place].sung)
    })

  if @drifts[place] != 0 { return false }
  for index in 1..@days.size {
    (earlier, later) = (@days[index - 1].entries[place], @days[index].entries[place])
    if not keeps_its_shift(earlier.sung, later.sung) { return false }
  }

  true
}

// The minutes of tomorrow that would be sung if this adult took a cage now.
pub fn song_tomorrow_with(watch: Watch, place: Place, adult: Adult) -> Int {
  // Each move into a cage is proved to leave such a watch, and Forecast.new to give this total for
  // it.
  claim every moved: Watch {
    if moved.differs_only_in_singer(watch, place) and moved.adult(place) == adult {
      result == song_tomorrow(moved)
    }
  }

  var future = watch
  future.move_in(place, adult)
  spec start = future
  finish_day(edit future)
  spec tonight = future
  finish_day(edit future)
  proof time_adds_up(start, until_end_of(start, 0), tonight, day_length, future)
  prove every moved: Watch {
    if moved.differs_only_in_singer(watch, place) and moved.adult(place) == adult { moved == start }
  }

  tomorrow = future.past[future.past.size - 1]
  prove is_page_of(tomorrow, 1, start, until_end_of(start, 1))
  prove minutes_of_song(tomorrow) == song_tomorrow(start)
  tomorrow.chorus().total()
}

spec fn song_tomorrow(watch: Watch) -> Int {
  range_list(0, day_length).count(minute => is_sung_tomorrow(watch, minute))
}

spec fn is_sung_tomorrow(watch: Watch, minute: Int) -> Bool {
  0 <= minute < day_length and any cage in watch.cages {
    left_alone(cage, watch.minute, day_length + minute - watch.minute).sings(minute)
  }
}

spec fn until_end_of(watch: Watch, days_on: Int) -> Int {
  (days_on + 1) * day_length - watch.minute
}

fn finish_day(edit watch: Watch) {
  claim is_later(watch, old watch, until_end_of(old watch, 0))

  for minute in watch.minute..day_length {
    spec before = watch
    watch.pass_minute()
    proof time_adds_up(old watch, minute - old watch.minute, before, 1, watch)
  }
}

// Goes the shorter way round the dial, and rounds to the nearest minute.
fn minutes_lost(before: Clock, after: Clock) -> Int {
  half = before.cycle() / 2
  seconds = (before.phase - after.phase + half).floor_mod(before.cycle()) - half
  (seconds + 30).floor_div(60)
}

// The times in the next 24 hours that a cage's singer will spend in one part of its day.
pub fn coming_hours(cage: Cage, now: Minute, part: Part) -> Track {
  // This is the cage that Game.pass_minutes is proved to leave, with all that its light has done.
  claim every minute in 0..day_length {
    wait = (minute - now).floor_mod(day_length)
    result.has(minute) == (left_alone(cage, now, wait).singer.clock.part() == part)
  }

  var later = copy cage, parts = List<Part>()
  for passed in 0..day_length {
    invariant later == left_alone(cage, now, passed) and parts.size == passed
    invariant every wait, seen in parts { seen == left_alone(cage, now, wait).singer.clock.part() }

    parts.push(later.singer.clock.part())
    later = later.ticked((now + passed) % day_length)
  }

  Track.of(minute => parts[(minute - now).floor_mod(day_length)] == part)
}
