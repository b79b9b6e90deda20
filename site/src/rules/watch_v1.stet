// A Watch as it was saved before there was a shelf, when a singer's song today was all in one cage.
import json { Json }
import ./hours { Minute, day_length }
import ./insect { Singer }
import ./lighting { Lighting, lamp_limit }
import ./logbook { Day, cage_count }
import ./track { Track }
import ./watch { Cage }

// `here_since` is the minute at which the singer moved in, or 0 if it was here at midnight. A game
// that was saved without it gets 0 too.
pub data CageV1 { singer: Singer, lighting: Lighting, here_since: Minute = 0 }

fn CageV1.plain(self) -> Cage { Cage { singer: @singer, lighting: @lighting } }

pub type WatchV1 {
  cages: [CageV1; cage_count],
  pub readonly minute: Minute,
  pub readonly today: Day,
  pub readonly past: List<Day>,
}
  claim every entry in @today.entries { entry.sung.end() <= @minute and entry.lit.end() <= @minute }
  claim every cage in @cages { cage.here_since <= @minute }
  claim @cages.sum(cage => cage.lighting.lamp.burns_for) <= lamp_limit

pub WatchV1 is Json

pub fn WatchV1.plain_cages(self) -> [Cage; cage_count] {
  var cages = [@cages[0].plain(); cage_count]
  for place, cage in @cages { cages[place] = cage.plain() }
  cages
}

// Each singer is credited with what its cage has sung since it moved in.
pub fn WatchV1.heard(self) -> [Track; cage_count] {
  claim every place in 0..cage_count {
    result[place].end() <= @minute and every minute in 0..day_length {
      result[place].has(minute)
        == (minute >= @cages[place].here_since and @today.entries[place].sung.has(minute))
    }
  }

  var heard = [Track(); cage_count]
  for place, cage in @cages {
    sung = @today.entries[place].sung
    heard[place] = Track.of(minute => minute >= cage.here_since and sung.has(minute))
    prove if heard[place].end() > 0 { heard[place].has(heard[place].end() - 1) }
  }

  heard
}
