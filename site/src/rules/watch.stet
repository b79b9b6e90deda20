// The six cages as time passes, and the logbook of what they sang.
import json { Json }
import ./hours { Minute, day_length }
import ./insect { Insect, Singer }
import ./lighting { Lamp, Lighting, Shade, daily_oil, sunset }
import ./logbook { Day, Entry, cage_count }
import ./passing { is_later }
import ./track { Track }

pub const days_kept = 56

pub type Place = Int where 0 <= it < cage_count

// `here_since` is the minute at which the singer moved in, or 0 if it was here at midnight. A game
// that was saved without it gets 0 too.
pub data Cage { singer: Singer, lighting: Lighting, here_since: Minute = 0 }

// A cage knows nothing of the others, so each of these depends only on its own clock and light.
pub fn Cage.sings(self, minute: Minute) -> Bool {
  claim result == @singer.sings(@lighting.light_at(minute) != :dark)

  @singer.sings(@lighting.is_lit(minute))
}

pub fn Cage.ticked(self, minute: Minute) -> Cage {
  claim result.lighting == @lighting and result.singer.insect == @singer.insect
  claim result.singer.clock == @singer.clock.ticked(@lighting.light_at(minute) != :dark)

  // This is the step that darkness.stet repeats.
  claim if @lighting.is_always_dark() { result.singer == @singer.ticked(false) }

  here_since = if minute == day_length - 1 { 0 } else { @here_since }
  Cage { singer: @singer.ticked(@lighting.is_lit(minute)), lighting: @lighting, here_since }
}

pub fn oil_burned(cages: [Cage]) -> Int { cages.sum(cage => cage.lighting.lamp.burns_for) }

// `minute` is the one that's about to pass.
pub type Watch {
  pub readonly cages: [Cage; cage_count],
  pub readonly minute: Minute,
  pub readonly today: Day,
  pub readonly past: List<Day>,
}
  // Nothing is written down before it has happened.
  claim every entry in @today.entries { entry.sung.end() <= @minute and entry.lit.end() <= @minute }
  claim every cage in @cages { cage.here_since <= @minute }
  claim oil_burned(@cages) <= daily_oil

  // No other move, even one that's added later, touches a singer, the time or the logbook.
  claim every method except [pass_minute, move_in] {
    identical(self, Watch { ..old self, cages: @cages })
      and every place in 0..cage_count { @cages[place].singer == old @cages[place].singer }
  }

pub Watch is Json

// The claim above shares its sum and its limit with the code, so this has neither.
pub proof fn burns_six_hours_at_most(watch: Watch) {
  claim watch.cages.sum(cage => cage.lighting.lamp.burns_for) <= 6 * 60
}

pub fn Watch.new(cages: [Cage; cage_count]) -> Watch {
  require oil_burned(cages) <= daily_oil
  require cages.all(cage => cage.here_since == 0)
  claim every place in 0..cage_count { result.credits_nothing(place) }

  Watch { cages, minute: 0, today: Day(1), past: [] }
}

// The minutes since midnight that were sung by the singer who's in a cage now. Each function that
// makes or changes a Watch claims what becomes of them.
pub fn Watch.heard_today(self, place: Place) -> Track {
  Track.of(minute => minute >= @cages[place].here_since and @today.entries[place].sung.has(minute))
}

spec fn Watch.credits_nothing(self, place: Place) -> Bool {
  every minute in 0..day_length { not @heard_today(place).has(minute) }
}

spec fn Watch.credits_the_same(self, before: Watch, place: Place) -> Bool {
  every minute in 0..day_length {
    @heard_today(place).has(minute) == before.heard_today(place).has(minute)
  }
}

// The only function that writes in the logbook.
pub fn Watch.pass_minute(edit self) {
  spec now = old @minute
  spec is_midnight = now == day_length - 1
  claim @minute == (now + 1) % day_length
  claim is_later(self, old self, 1)
  claim every place in 0..cage_count { @cages[place] == old @cages[place].ticked(now) }

  // This minute is marked for just the cages that sang in it, and no other minute changes.
  claim every place in 0..cage_count {
    is_marked(
      old @today.entries[place],
      @page_last_written().entries[place],
      old @cages[place],
      now,
    )
  }

  // At midnight a blank page is begun. Earlier pages never change, though the oldest are dropped.
  claim if is_midnight { @today == Day(old @today.number + 1) } else { @past == old @past }
  claim if is_midnight {
    @past == latest(old @past, days_kept - 1) + [@page_last_written()]
  }

  // A singer is credited with this minute just if it sang, and keeps the others until midnight.
  claim every place in 0..cage_count {
    every minute in 0..day_length {
      @heard_today(place).has(minute)
        == (if is_midnight {
          false
        } else if minute == now {
          old @cages[place].sings(now)
        } else {
          (old self).heard_today(place).has(minute)
        })
    }
  }

  for place in 0..cage_count {
    note(edit @today.entries[place], @cages[place], @minute)
    @cages[place] = @cages[place].ticked(@minute)
  }

  if @minute < day_length - 1 {
    @minute += 1
    return
  }

  if @past.size >= days_kept { @past.remove_range(0, @past.size - days_kept + 1) }
  @past.push(@today)
  @today = Day(@today.number + 1)
  @minute = 0
}

spec fn Watch.page_last_written(self) -> Day {
  if @minute == 0 { @past.last() else @today } else { @today }
}

fn note(edit entry: Entry, cage: Cage, now: Minute) {
  require entry.sung.end() <= now and entry.lit.end() <= now
  claim is_marked(old entry, entry, cage, now)
  claim entry.sung.end() <= now + 1 and entry.lit.end() <= now + 1

  if cage.sings(now) { entry.sung.mark(now) }
  if cage.lighting.is_lit(now) { entry.lit.mark(now) }
}

spec fn is_marked(before: Entry, after: Entry, cage: Cage, now: Minute) -> Bool {
  every minute in 0..day_length {
    after.sung.has(minute)
        == (if minute == now { cage.sings(now) } else { before.sung.has(minute) })
      and after.lit.has(minute)
        == (if minute == now { cage.lighting.is_lit(now) } else { before.lit.has(minute) })
  }
}

pub fn latest(days: [Day], count: Size) -> [Day] {
  claim result.size == min(count, days.size) and result == days[days.size - result.size..]

  days[max(0, days.size - count)..]
}

pub fn Watch.oil_left(self) -> Int { daily_oil - oil_burned(@cages) }

pub fn Watch.set_shade(edit self, place: Place, shade: Shade) {
  claim @cages[place].lighting == Lighting { shade, lamp: old @cages[place].lighting.lamp }
  claim @cages[place].singer == old @cages[place].singer
  claim @differs_only_in_cage(old self, place)
  claim every any_place in 0..cage_count { @credits_the_same(old self, any_place) }

  @cages[place].lighting.shade = shade
}

// A lamp that asks for more oil than is left gets what there is.
pub fn Watch.set_lamp(edit self, place: Place, lamp: Lamp) {
  spec fuel = min(lamp.burns_for, old @cages[place].lighting.lamp.burns_for + old @oil_left())
  claim @cages[place].lighting.lamp.lit_at == lamp.lit_at
  claim @cages[place].lighting.lamp.burns_for == fuel
  claim @cages[place].lighting.shade == old @cages[place].lighting.shade
  claim @cages[place].singer == old @cages[place].singer
  claim @differs_only_in_cage(old self, place)
  claim every any_place in 0..cage_count { @credits_the_same(old self, any_place) }

  most = @cages[place].lighting.lamp.burns_for + @oil_left()
  @cages[place].lighting.lamp = Lamp { lit_at: lamp.lit_at, burns_for: min(lamp.burns_for, most) }
}

// The cage's last singer goes free. The newcomer grew up by the window, so its dusk is at sunset.
pub fn Watch.move_in(edit self, place: Place, insect: Insect) {
  claim @cages[place].singer.insect == insect
  claim @cages[place].singer.clock.phase == (@minute - 18 * 60).floor_mod(insect.genes.period) * 60
  claim @cages[place].lighting == old @cages[place].lighting
  claim @differs_only_in_cage(old self, place)

  // The newcomer has sung nothing, and nobody else gains or loses a minute.
  claim @credits_nothing(place)
  claim every other in 0..cage_count { other == place or @credits_the_same(old self, other) }

  @cages[place].singer = Singer(insect, @minute - sunset)
  @cages[place].here_since = @minute
}

// Nothing that the keeper does to one cage touches another, or the logbook.
pub spec fn Watch.differs_only_in_cage(self, before: Watch, place: Place) -> Bool {
  identical(self, Watch { ..before, cages: @cages })
    and every other in 0..cage_count { other == place or @cages[other] == before.cages[other] }
}
