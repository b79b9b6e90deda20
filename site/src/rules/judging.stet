// The aims as README.md words them. This says only which minutes the logbook marks, and has its own
// numbers, so that a slip in aims.stet can't change both.
import ./aims { Aim, Notebook }
import ./game { Game }
import ./hours { day_length }
import ./logbook { Day, cage_count }
import ./passing { is_later, midnights_in, page }
import ./track { Track }
import ./watch { Watch }

pub spec fn is_sung(day: Day, minute: Int) -> Bool {
  any entry in day.entries { entry.sung.has(minute) }
}

pub spec fn minutes_of_song(day: Day) -> Int {
  range_list(0, day_length).count(minute => is_sung(day, minute))
}

pub spec fn is_whole(day: Day) -> Bool {
  every minute in 0..day_length { is_sung(day, minute) }
}

pub spec fn is_dark(day: Day) -> Bool {
  every entry in day.entries {
    every minute in 0..day_length { not entry.lit.has(minute) }
  }
}

// A cage has sung, and there are no four minutes running in which it differs from the day before.
pub spec fn has_settled(earlier: Track, later: Track) -> Bool {
  any minute in 0..day_length { later.has(minute) } and every from in 0..=day_length - 4 {
    any minute in from..from + 4 { earlier.has(minute) == later.has(minute) }
  }
}

// The notebook's records already count `day`.
pub spec fn is_earned(aim: Aim, records: Notebook, before: Day, day: Day, watch: Watch) -> Bool {
  match aim {
    :steady => every place in 0..cage_count {
      has_settled(before.entries[place].sung, day.entries[place].sung)
    }
    :eighteen_hours => records.best >= 18 * 60
    :home_bred => any cage in watch.cages { cage.singer.insect.generation >= 1 }
    :twenty_two_hours => records.best >= 22 * 60
    :whole_day => records.run >= 1
    :week => records.run >= 7
    :dark_week => records.dark_run >= 7
  }
}

// Whether `after` is what a notebook becomes once the logbook's last full day has been judged.
pub spec fn is_reviewed(after: Notebook, notebook: Notebook, watch: Watch) -> Bool {
  if watch.past.size < 2 { return after == notebook }
  (before, day) = (watch.past[watch.past.size - 2], watch.past[watch.past.size - 1])
  after.best == max(notebook.best, minutes_of_song(day))
    and after.run == (if is_whole(day) { notebook.run + 1 } else { 0 })
    and after.dark_run == (if after.run > 0 and is_dark(day) { notebook.dark_run + 1 } else { 0 })
    and every aim: Aim {
      after.day_of(aim)
        == if notebook.day_of(aim) is none and is_earned(aim, after, before, day, watch) {
          some(day.number)
        } else {
          notebook.day_of(aim)
        }
    }
}

// What some midnights do to a notebook. However many there are, nothing that was won is lost.
pub spec fn is_judged(after: Notebook, notebook: Notebook, watch: Watch, midnights: Int) -> Bool {
  if midnights == 0 { return after == notebook }
  after.best >= notebook.best
    and every aim: Aim {
      notebook.day_of(aim) is none or after.day_of(aim) == notebook.day_of(aim)
    }
    and (midnights > 1 or is_reviewed(after, notebook, watch))
}

// Whether the logbook bears out the notebook's runs, as far back as a week. A new game's are 0.
spec fn are_runs_real(game: Game) -> Bool {
  (run, dark_run) = (min(7, game.notebook.run), min(7, game.notebook.dark_run))
  0 <= dark_run <= run <= game.watch.past.size
    and every days_ago in 1..=run { is_whole(page(game.watch, days_ago)) }
    and every days_ago in 1..=dark_run { is_dark(page(game.watch, days_ago)) }
}

// The runs are only counters, so this is about the harm: nobody is told that they kept the watch
// for a week unless the chart shows seven whole days, and seven dark ones for the last aim.
pub proof fn a_week_is_seven_whole_days(before: Game, after: Game, minutes: Int) {
  require are_runs_real(before) and before.watch.past.size >= 1
  require is_later(after.watch, before.watch, minutes) and minutes <= day_length
  require is_judged(
    after.notebook,
    before.notebook,
    after.watch,
    midnights_in(before.watch, minutes),
  )
  claim are_runs_real(after)
  claim every aim in [Aim.week, Aim.dark_week] {
    if after.notebook.day_of(aim) != before.notebook.day_of(aim) {
      after.watch.past.size >= 7 and every day in after.watch.past[after.watch.past.size - 7..] {
        is_whole(day) and (aim == :week or is_dark(day))
      }
    }
  }
}
