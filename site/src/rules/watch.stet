// The six cages as time passes, and the logbook of what they sang.
import json { Json }
import ./hours { Minute, day_length }
import ./insect { Insect, Singer }
import ./lighting { Lamp, Lighting, Setting, Shade, lamp_limit, sunset }
import ./logbook { Day, Entry, cage_count }
import ./passing { is_later }
import ./track { Track }
import ./watch_v1 { WatchV1 }

pub const days_kept = 56

pub type Place = Int where 0 <= it < cage_count

pub data Cage { singer: Singer, lighting: Lighting }

// All that goes with a singer when it moves: its clock, and the minutes it has sung since midnight.
pub data Adult { singer: Singer, heard: Track }

// A cage knows nothing of the others, so each of these depends only on its own clock and light.
pub fn Cage.sings(self, minute: Minute) -> Bool {
  claim result == @singer.sings(@lighting.light_at(minute) != :dark)

  @singer.sings(@lighting.is_lit(minute))
}

pub fn Cage.ticked(self, minute: Minute) -> Cage {
  claim result.lighting == @lighting and result.singer.insect == @singer.insect
  claim result.singer.clock == @singer.clock.ticked(@lighting.light_at(minute) != :dark)

  // This is the step that darkness.stet repeats.
  claim if @lighting.is_always_dark() { result.singer == @singer.ticked(false) }

  Cage { singer: @singer.ticked(@lighting.is_lit(minute)), lighting: @lighting }
}

// How long the lamps are set to burn between them.
pub fn lamp_minutes(cages: [Cage]) -> Int { cages.sum(cage => cage.lighting.lamp.burns_for) }

// `minute` is the one that's about to pass. `heard` has the minutes since midnight that were sung,
// in whichever cages, by the singer who's now in each.
pub type Watch {
  pub readonly cages: [Cage; cage_count],
  pub readonly heard: [Track; cage_count],
  pub readonly minute: Minute,
  pub readonly today: Day,
  pub readonly past: List<Day>,
}
  // Nothing is written down before it has happened.
  claim every entry in @today.entries { entry.sung.end() <= @minute and entry.lit.end() <= @minute }
  claim every track in @heard { track.end() <= @minute }
  claim lamp_minutes(@cages) <= lamp_limit

  // No other move, even one that's added later, touches a singer, its credit, the time or the
  // logbook.
  claim every method except [pass_minute, move_in] {
    identical(self, Watch { ..old self, cages: @cages })
      and every place in 0..cage_count { @cages[place].singer == old @cages[place].singer }
  }

pub Watch is Json {
  version = 2

  fn upgrade(take old: WatchV1) -> Watch {
    Watch {
      cages: old.plain_cages(),
      heard: old.heard(),
      minute: old.minute,
      today: old.today,
      past: old.past,
    }
  }
}

// The claim above shares its sum and its limit with the code, so this has neither.
pub proof fn burns_six_hours_at_most(watch: Watch) {
  claim watch.cages.sum(cage => cage.lighting.lamp.burns_for) <= 6 * 60
}

pub fn Watch.new(cages: [Cage; cage_count]) -> Watch {
  require lamp_minutes(cages) <= lamp_limit
  claim every track in result.heard { track.stretches.is_empty() }

  Watch { cages, heard: [Track(); cage_count], minute: 0, today: Day(1), past: [] }
}

// The only function that writes in the logbook.
pub fn Watch.pass_minute(edit self) {
  spec now = old @minute
  spec is_midnight = now == day_length - 1
  claim @minute == (now + 1) % day_length
  claim is_later(self, old self, 1)
  claim every place in 0..cage_count { @cages[place] == old @cages[place].ticked(now) }

  // This minute is marked for just the cages that sang in it, and no other minute changes.
  claim every place in 0..cage_count {
    is_marked(
      old @today.entries[place],
      @page_last_written().entries[place],
      old @cages[place],
      now,
    )
  }

  // At midnight a blank page is begun. Earlier pages never change, though the oldest are dropped.
  claim if is_midnight { @today == Day(old @today.number + 1) } else { @past == old @past }
  claim if is_midnight {
    @past == latest(old @past, days_kept - 1) + [@page_last_written()]
  }

  // A singer is credited with this minute just if it sang, and keeps the others until midnight.
  claim every place in 0..cage_count {
    every minute in 0..day_length {
      @heard[place].has(minute)
        == (if is_midnight {
          false
        } else if minute == now {
          old @cages[place].sings(now)
        } else {
          (old self).heard[place].has(minute)
        })
    }
  }

  for place in 0..cage_count {
    note(edit @today.entries[place], edit @heard[place], @cages[place], @minute)
    @cages[place] = @cages[place].ticked(@minute)
  }

  if @minute < day_length - 1 {
    @minute += 1
    return
  }

  if @past.size >= days_kept { @past.remove_range(0, @past.size - days_kept + 1) }
  @past.push(@today)
  @today = Day(@today.number + 1)
  @heard = [Track(); cage_count]
  @minute = 0
}

spec fn Watch.page_last_written(self) -> Day {
  if @minute == 0 { @past.last() else @today } else { @today }
}

fn note(edit entry: Entry, edit heard: Track, cage: Cage, now: Minute) {
  require entry.sung.end() <= now and entry.lit.end() <= now and heard.end() <= now
  claim is_marked(old entry, entry, cage, now)
  claim every minute in 0..day_length {
    heard.has(minute) == (if minute == now { cage.sings(now) } else { (old heard).has(minute) })
  }

  claim entry.sung.end() <= now + 1 and entry.lit.end() <= now + 1 and heard.end() <= now + 1

  if cage.sings(now) {
    entry.sung.mark(now)
    heard.mark(now)
  }

  if cage.lighting.is_lit(now) { entry.lit.mark(now) }
}

spec fn is_marked(before: Entry, after: Entry, cage: Cage, now: Minute) -> Bool {
  every minute in 0..day_length {
    after.sung.has(minute)
        == (if minute == now { cage.sings(now) } else { before.sung.has(minute) })
      and after.lit.has(minute)
        == (if minute == now { cage.lighting.is_lit(now) } else { before.lit.has(minute) })
  }
}

pub fn latest(days: [Day], count: Size) -> [Day] {
  claim result.size == min(count, days.size) and result == days[days.size - result.size..]

  days[max(0, days.size - count)..]
}

pub fn Watch.spare_lamp_minutes(self) -> Int { lamp_limit - lamp_minutes(@cages) }

pub fn Watch.set_shade(edit self, place: Place, shade: Shade) {
  claim @cages[place].lighting == Lighting { shade, lamp: old @cages[place].lighting.lamp }
  claim @cages[place].singer == old @cages[place].singer
  claim @differs_only_in_cage(old self, place)
  claim @heard == old @heard

  @cages[place].lighting.shade = shade
}

// A lamp that asks for more minutes than the others leave gets what there is.
pub fn Watch.set_lamp(edit self, place: Place, lamp: Lamp) {
  spec granted =
    min(lamp.burns_for, old @cages[place].lighting.lamp.burns_for + old @spare_lamp_minutes())
  claim @cages[place].lighting.lamp.lit_at == lamp.lit_at
  claim @cages[place].lighting.lamp.burns_for == granted
  claim @cages[place].lighting.shade == old @cages[place].lighting.shade
  claim @cages[place].singer == old @cages[place].singer
  claim @differs_only_in_cage(old self, place)
  claim @heard == old @heard

  most = @cages[place].lighting.lamp.burns_for + @spare_lamp_minutes()
  @cages[place].lighting.lamp = Lamp { lit_at: lamp.lit_at, burns_for: min(lamp.burns_for, most) }
}

pub fn Watch.set_light(edit self, place: Place, setting: Setting) {
  match setting {
    :shade(shade) => @set_shade(place, shade)
    :lamp(lamp) => @set_lamp(place, lamp)
  }
}

// What a nymph becomes if it leaves its tray now. It grew up by the window, so its dusk is at
// sunset.
pub fn Watch.grown(self, nymph: Insect) -> Adult {
  claim result.singer.insect == nymph and result.heard.stretches.is_empty()
  claim result.singer.clock.phase == (@minute - 18 * 60).floor_mod(nymph.genes.period) * 60

  Adult { singer: Singer(nymph, @minute - sunset), heard: Track() }
}

pub fn Watch.adult(self, place: Place) -> Adult {
  claim result.singer == @cages[place].singer and result.heard == @heard[place]

  Adult { singer: @cages[place].singer, heard: @heard[place] }
}

// The cage's last singer is gone, unless the caller has kept it.
pub fn Watch.move_in(edit self, place: Place, adult: Adult) {
  require adult.heard.end() <= @minute
  claim @adult(place) == adult
  claim @differs_only_in_singer(old self, place)

  @cages[place].singer = adult.singer
  @heard[place] = adult.heard
}

// Nothing that the keeper does to one cage touches another, its singer's credit, or the logbook.
pub spec fn Watch.differs_only_in_cage(self, before: Watch, place: Place) -> Bool {
  identical(self, Watch { ..before, cages: @cages, heard: @heard })
    and every other in 0..cage_count {
      other == place
        or @cages[other] == before.cages[other] and @heard[other] == before.heard[other]
    }
}

pub spec fn Watch.differs_only_in_singer(self, before: Watch, place: Place) -> Bool {
  @differs_only_in_cage(before, place) and @cages[place].lighting == before.cages[place].lighting
}
