// What the keeper is working toward. Each aim is judged at midnight, from the logbook.
import ./hours { hour }
import ./judging { has_settled, is_earned, is_reviewed }
import ./logbook { Day, cage_count }
import ./track { Track }
import ./watch { Watch }

pub table Aim      | title: Str {
  steady           | "Settle the drifters"
  eighteen_hours   | "Fill eighteen hours with song"
  home_bred        | "Raise a singer of your own"
  twenty_two_hours | "Fill twenty-two hours"
  whole_day        | "Cover a whole day"
  week             | "Keep the watch for a week"
  dark_week        | "Keep it for a week in the dark"
}

pub const week_length = 7

// A song counts as steady if it moves no more than this many minutes from one day to the next.
const steady_within = 3

pub data Reached { aim: Aim, day: Int }

// `run` counts the unbroken days up to yesterday, and `dark_run` those that had no light either.
pub data Notebook { reached: List<Reached> = [], best: Int = 0, run: Int = 0, dark_run: Int = 0 }

pub fn Notebook.day_of(self, aim: Aim) -> Int? {
  claim (result is none) == every reached in @reached { reached.aim != aim }
  claim if result is some(day) { @reached.has(Reached { aim, day }) }

  @reached.first_where(reached => reached.aim == aim)?.day
}

pub fn Notebook.next_aim(self) -> Aim? { Aim.all.first_where(aim => @day_of(aim) is none) }

// Takes note of the day that has just ended.
pub fn Notebook.review(edit self, watch: Watch) {
  claim is_reviewed(self, old self, watch)

  [.., before, day] = watch.past else return
  @best = max(@best, day.chorus().total())
  @run = if day.is_unbroken() { @run + 1 } else { 0 }
  @dark_run = if @run > 0 and day.is_unlit() { @dark_run + 1 } else { 0 }
  for judged, aim in Aim.all {
    invariant every each_aim: Aim {
      @day_of(each_aim)
        == if Int(each_aim) < judged
            and (old self).day_of(each_aim) is none
            and is_earned(each_aim, self, before, day, watch) {
              some(day.number)
            } else {
              (old self).day_of(each_aim)
            }
    }

    is_met = match aim {
      :steady => is_steady(before, day)
      :eighteen_hours => @best >= 18 * hour
      :home_bred => watch.cages.any(cage => cage.singer.insect.generation > 0)
      :twenty_two_hours => @best >= 22 * hour
      :whole_day => @run >= 1
      :week => @run >= week_length
      :dark_week => @dark_run >= week_length
    }

    if is_met and @day_of(aim) is none { @reached.push(Reached { aim, day: day.number }) }
  }
}

fn is_steady(before: Day, after: Day) -> Bool {
  claim result == every place in 0..cage_count {
    has_settled(before.entries[place].sung, after.entries[place].sung)
  }

  for place in 0..cage_count {
    if not keeps_its_shift(before.entries[place].sung, after.entries[place].sung) { return false }
  }

  true
}

// A song that moves differs for that many minutes at each of its ends. Each end is judged by
// itself, since midnight can hide one of them, or show it twice.
pub fn keeps_its_shift(earlier: Track, later: Track) -> Bool {
  claim result == has_settled(earlier, later)

  changed = Track.of(minute => earlier.has(minute) != later.has(minute))
  later.total() > 0 and not changed.has_run_of(steady_within + 1)
}
