// What happened in each cage on one day. The chart draws these records and nothing else.
import ./hours { day_length }
import ./track { Track }

pub const cage_count = 6

pub data Entry { sung: Track = Track(), lit: Track = Track() }

pub data Day { number: Int, entries: [Entry; cage_count] }

pub fn Day.new(number: Int) -> Day {
  claim every entry in result.entries { entry.sung.end() == 0 and entry.lit.end() == 0 }

  Day { number, entries: [Entry {}; cage_count] }
}

pub fn Day.has_song(self, minute: Int) -> Bool { @entries.any(entry => entry.sung.has(minute)) }

// The minutes in which anyone sang.
pub fn Day.chorus(self) -> Track {
  claim every minute in 0..day_length {
    result.has(minute) == (any entry in @entries { entry.sung.has(minute) })
  }

  Track.of(minute => @has_song(minute))
}

// The minutes before `until` in which nobody sang.
pub fn Day.silence(self, until: Int = day_length) -> Track {
  claim every minute in 0..day_length {
    result.has(minute)
      == (minute < until and every entry in @entries { not entry.sung.has(minute) })
  }

  Track.of(minute => minute < until and not @has_song(minute))
}

pub fn Day.is_unbroken(self) -> Bool {
  claim result == every minute in 0..day_length { @has_song(minute) }

  for minute in 0..day_length {
    if not @has_song(minute) { return false }
  }

  true
}

pub fn Day.is_unlit(self) -> Bool {
  claim result == every entry in @entries {
    every minute in 0..day_length { not entry.lit.has(minute) }
  }

  @entries.all(entry => entry.lit.total() == 0)
}
