// The minutes in which a singer sings, counted from now.
fn minutes_sung(start: Singer, minutes: Int, is_lit: Bool) -> List<Int> {
  var singer = start, sung = List<Int>()
  for minute in 0..minutes {
    if singer.sings(is_lit) { sung.push(minute) }
    singer = singer.ticked(is_lit)
  }

  sung
}

fn at_dusk(kind: Kind) -> Singer {
  Singer(Insect { birth_name: "Pip", kind, genes: Genes { period: 1480, song: 200, note: 0 } }, 0)
}

test "a katydid sings around its midnight, and a cicada around its noon" {
  katydid = minutes_sung(at_dusk(:katydid), 1480, false)
  expect katydid.first() == 270 and katydid.last() == 469
  cicada = minutes_sung(at_dusk(:cicada), 1480, false)
  expect cicada.first() == 1010 and cicada.last() == 1209
}

test "light hushes a katydid, but not a cicada" {
  expect minutes_sung(at_dusk(:katydid), 3000, true).is_empty()
  expect minutes_sung(at_dusk(:cicada), 1700, true).size == 200
}

test "in the dark, each inner day has the inherited length of song" (insect: Insect, age: u16) {
  period = insect.genes.period
  sung = minutes_sung(Singer(insect, age), 2 * period, false)
  first_day = sung.filter(minute => minute < period)
  expect first_day.size == insect.genes.song
  expect sung == first_day + first_day.map(minute => minute + period)
}

test "a song next begins at the first minute that's sung after one that isn't" (
  kind: Kind,
  genes: Genes,
  seconds: u32,
) {
  clock = Clock { period: genes.period, phase: Int(seconds) % (genes.period * 60) }
  var singer = Singer { insect: Insect { birth_name: "Pip", kind, genes }, clock }

  // Each wait has to be one less than the last, until the very minute that the song begins.
  for _ in 0..genes.period {
    next = singer.ticked(false)
    begins = next.sings(false) and not singer.sings(false)
    expect (next.minutes_until_song() == 0) == begins
    expect next.minutes_until_song() == (singer.minutes_until_song() - 1).floor_mod(genes.period)
    singer = next
  }
}
