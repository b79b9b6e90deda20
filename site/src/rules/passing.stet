// What any number of minutes does to the cages and the logbook, if the keeper changes nothing.
import ./hours { Minute, day_length }
import ./logbook { Day, Entry, cage_count }
import ./watch { Cage, Watch, days_kept }

// A cage after some minutes by itself, of which the first is `from`.
pub spec fn left_alone(cage: Cage, from: Minute, minutes: Int) -> Cage {
  claim result.lighting == cage.lighting and result.singer.insect == cage.singer.insect

  if minutes <= 0 { return cage }
  left_alone(cage, from, minutes - 1).ticked((from + minutes - 1) % day_length)
}

pub spec fn midnights_in(start: Watch, minutes: Int) -> Int {
  (start.minute + minutes) / day_length
}

// Today's page is of 0 days ago.
pub spec fn page(watch: Watch, days_ago: Int) -> Day {
  if 1 <= days_ago <= watch.past.size {
    watch.past[watch.past.size - days_ago]
  } else {
    watch.today
  }
}

// Whether `later` is what `start` becomes in so many minutes. This leaves nothing in it open.
pub spec fn is_later(later: Watch, start: Watch, minutes: Int) -> Bool {
  midnights = midnights_in(start, minutes)
  pages = start.past.size + midnights
  minutes >= 0
    and later.minute == (start.minute + minutes) % day_length
    and later.past.size == (if midnights == 0 { pages } else { min(pages, days_kept) })
    and every place in 0..cage_count {
      later.cages[place] == left_alone(start.cages[place], start.minute, minutes)
    }
    and every days_ago in 0..=later.past.size {
      is_page_of(page(later, days_ago), midnights - days_ago, start, minutes)
    }
    and every place in 0..cage_count {
      every minute in 0..day_length {
        is_earlier = midnights == 0 and minute < start.minute
        marks = if is_earlier { start.heard[place] } else { later.today.entries[place].sung }
        later.heard[place].has(minute) == marks.has(minute)
      }
    }
}

// Whether this is the page for the day that's `days_on` from the start. What was written before the
// start stays, each minute since is marked by what its cage then did, and the rest is blank.
pub spec fn is_page_of(day: Day, days_on: Int, start: Watch, minutes: Int) -> Bool {
  if days_on < 0 { return day == page(start, -days_on) }
  day.number == start.today.number + days_on and every place in 0..cage_count {
    every minute in 0..day_length {
      passed = days_on * day_length + minute - start.minute
      (entry, before) = (day.entries[place], start.today.entries[place])
      cage = left_alone(start.cages[place], start.minute, passed)
      if passed < 0 {
        entry.sung.has(minute) == before.sung.has(minute)
          and entry.lit.has(minute) == before.lit.has(minute)
      } else {
        entry.sung.has(minute) == (passed < minutes and cage.sings(minute))
          and entry.lit.has(minute) == (passed < minutes and cage.lighting.is_lit(minute))
      }
    }
  }
}

// It makes no difference how the time is cut up.
pub proof fn time_adds_up(start: Watch, first: Int, between: Watch, then: Int, later: Watch) {
  require is_later(between, start, first) and is_later(later, between, then)
  claim is_later(later, start, first + then)

  prove every place in 0..cage_count {
    every passed in 0..=then {
      left_alone(between.cages[place], between.minute, passed)
        == left_alone(start.cages[place], start.minute, first + passed)
    }
  }
}
