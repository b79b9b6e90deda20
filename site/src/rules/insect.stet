// What an insect inherits, and how it decides to sing.
import json { Json }
import ./clock { Clock, Period }
import ./hours { hour }

// A cicada sings around its own noon, and a katydid around its own midnight.
pub table Kind | title: Str {
  cicada       | "Cicada"
  katydid      | "Katydid"
}

pub const shortest_song = 2 * hour
pub const longest_song = 5 * hour
pub const highest_note = 7

pub type SongLength = Int where shortest_song <= it <= longest_song
pub type Note = Int where 0 <= it <= highest_note

pub data Genes { period: Period, song: SongLength, note: Note }

// `birth_name` is the name that the page handed out. It never changes, and tells one insect of a
// game from another. A wild insect is of generation 0.
pub data Insect { birth_name: Text, kind: Kind, genes: Genes, generation: Int = 0 }

pub Insect is Json { birth_name as "name" }

// An insect whose clock is running.
pub data Singer { insect: Insect, clock: Clock } where clock.period == insect.genes.period

pub fn Singer.new(insect: Insect, minutes_past_dusk: Int) -> Singer {
  claim result.insect == insect

  period = insect.genes.period
  Singer { insect, clock: Clock { period, phase: minutes_past_dusk.floor_mod(period) * 60 } }
}

// The phase of its clock at which an insect starts to sing.
pub fn Insect.song_start(self) -> Int {
  middle = match @kind {
    :cicada => @genes.period * 45
    :katydid => @genes.period * 15
  }

  middle - @genes.song * 30
}

// Whether it sings in the coming minute. A katydid is shy, and won't while there's light on it.
pub fn Singer.sings(self, is_lit: Bool) -> Bool {
  claim if result { (@clock.part() == :day) == (@insect.kind == :cicada) }
  claim if is_lit and @insect.kind == :katydid { not result }

  // Otherwise it sings for half of its song on each side of its noon or its midnight.
  claim if not is_lit or @insect.kind == :cicada {
    result == (-@insect.genes.song * 30 <= @seconds_past_middle() < @insect.genes.song * 30)
  }

  if is_lit and @insect.kind == :katydid { return false }
  0 <= @clock.phase - @insect.song_start() < @insect.genes.song * 60
}

spec fn Singer.seconds_past_middle(self) -> Int {
  @clock.phase - @clock.cycle() * (if @insect.kind == :cicada { 3 } else { 1 }) / 4
}

// The singer as it will be one minute from now.
pub fn Singer.ticked(self, is_lit: Bool) -> Singer {
  Singer { insect: @insect, clock: @clock.ticked(is_lit) }
}

// The minutes until its song would next begin in the dark, which are 0 if it begins in this one.
pub fn Singer.minutes_until_song(self) -> Int {
  claim 0 <= result < @clock.period

  (@insect.song_start() - @clock.phase).ceil_div(60).floor_mod(@clock.period)
}
