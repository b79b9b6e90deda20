// Insects and cages that several tests share.
import ./clock { Period }
import ./hours { day_length }
import ./insect { Genes, Insect, Kind, Singer, SongLength }
import ./lighting { Lamp, Lighting, drawn_shade }
import ./track { Track }
import ./watch { Cage, Watch }

pub fn insect(kind: Kind, period: Period, song: SongLength = 200) -> Insect {
  Insect { birth_name: "Pip", kind, genes: Genes { period, song, note: 3 } }
}

pub fn dark_cage(occupant: Insect, minutes_past_dusk: Int = 0) -> Cage {
  Cage {
    singer: Singer(occupant, minutes_past_dusk),
    lighting: Lighting { shade: drawn_shade, lamp: Lamp { lit_at: 0, burns_for: 0 } },
  }
}

pub fn pass_days(edit watch: Watch, days: Int) {
  for _ in 0..days * day_length { watch.pass_minute() }
}

pub fn ends(track: Track) -> List<(Int, Int)> {
  track.stretches.map(stretch => (stretch.from, stretch.to))
}

// Six katydids in the dark, four hours apart, whose clocks all lose one minute a day.
pub fn relay(song: SongLength = 260) -> Watch {
  singer = insect(:katydid, 1441, song: song)
  Watch([
    dark_cage(singer, 0), dark_cage(singer, 240), dark_cage(singer, 480),
    dark_cage(singer, 720), dark_cage(singer, 960), dark_cage(singer, 1200),
  ])
}
