// What the young get from their parents.
import random { Rng }
import ./clock { Period, longest_period, shortest_period }
import ./hours { day_length }
import ./insect { Genes, highest_note, longest_song, shortest_song }

// How many minutes an egg may differ from the average of its parents.
pub const period_spread = 12
pub const song_spread = 40

// How one egg differs from its parents' average.
pub data Luck {
  period: Int where -period_spread <= it <= period_spread,
  song: Int where -song_spread <= it <= song_spread,
  note: Int where -3 <= it <= 3,
}

pub fn Luck.draw(edit rng: Rng) -> Luck {
  Luck {
    period: rng.between(-period_spread, period_spread),
    song: rng.between(-song_spread, song_spread),
    note: rng.between(-3, 3),
  }
}

pub fn inherit(one: Genes, other: Genes, luck: Luck) -> Genes {
  // The extra minute is for an inner day that would have been exactly ours.
  claim (result.period - (one.period + other.period) / 2).abs() <= period_spread + 1
  claim (result.song - (one.song + other.song) / 2).abs() <= song_spread

  Genes {
    period: nearest_period((one.period + other.period) / 2 + luck.period),
    song: ((one.song + other.song) / 2 + luck.song).clamp(shortest_song, longest_song),
    note: ((one.note + other.note) / 2 + luck.note).floor_mod(highest_note + 1),
  }
}

fn nearest_period(minutes: Int) -> Period {
  if minutes == day_length { minutes + 1 } else { minutes.clamp(shortest_period, longest_period) }
}

// The range that the keeper is told to expect from a pair.
pub data Prospects { least: Genes, most: Genes }

pub fn prospects(one: Genes, other: Genes) -> Prospects {
  claim every luck: Luck { result.allow(inherit(one, other, luck)) }

  Prospects {
    least: inherit(one, other, Luck { period: -period_spread, song: -song_spread, note: 0 }),
    most: inherit(one, other, Luck { period: period_spread, song: song_spread, note: 0 }),
  }
}

pub fn Prospects.allow(self, genes: Genes) -> Bool {
  @least.period <= genes.period <= @most.period and @least.song <= genes.song <= @most.song
}

// Six wild songs can't fill a day, so the keeper has to breed longer ones.
pub fn wild_genes(edit rng: Rng) -> Genes {
  off_by = rng.between(20, 70)
  Genes {
    period: if rng.chance(0.5) { day_length + off_by } else { day_length - off_by },
    song: rng.between(170, 220),
    note: rng.between(0, highest_note),
  }
}
