// The cages as the last keeper left them. The chart begins with days that were really run, which
// show two singers drifting in the dark, one caught by a lamp and three settling into daylight.
import ./hours { day_length, hour }
import ./insect { Genes, Insect, Kind, Singer }
import ./lighting { Lamp, Lighting, drawn_shade, open_shade }
import ./watch { Cage, Watch }

// The keeper takes over on the evening of the twelfth day.
const minutes_already_kept = 11 * day_length + 21 * hour

const unlit_lamp = Lamp { lit_at: 21 * hour, burns_for: 0 }
const daylit = Lighting { shade: open_shade, lamp: unlit_lamp }
const dark = Lighting { shade: drawn_shade, lamp: unlit_lamp }
const lamplit = Lighting { shade: drawn_shade, lamp: Lamp { lit_at: 20 * hour, burns_for: 90 } }

pub fn opening_watch() -> Watch {
  var watch = Watch([
    cage("Ember", :cicada, Genes { period: 1475, song: 205, note: 2 }, dark, dusk_hour: 15),
    cage("Vesper", :katydid, Genes { period: 1408, song: 190, note: 5 }, daylit, dusk_hour: 22),
    cage("Sorrel", :cicada, Genes { period: 1396, song: 185, note: 4 }, daylit, dusk_hour: 21),
    cage("Pip", :katydid, Genes { period: 1466, song: 210, note: 3 }, dark, dusk_hour: 13),
    cage("Tansy", :cicada, Genes { period: 1488, song: 195, note: 0 }, daylit, dusk_hour: 14),
    cage("Juniper", :katydid, Genes { period: 1419, song: 180, note: 7 }, lamplit, dusk_hour: 23),
  ])

  for _ in 0..minutes_already_kept { watch.pass_minute() }
  watch
}

fn cage(name: Str, kind: Kind, genes: Genes, lighting: Lighting, dusk_hour: Int) -> Cage {
  Cage {
    singer: Singer(Insect { birth_name: name, kind, genes }, day_length - dusk_hour * hour),
    lighting,
  }
}
