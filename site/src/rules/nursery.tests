import ./samples { insect }

test "a nymph can be taken out once, and not before it has hatched" {
  var nursery = Nursery {}
  nursery.pair(
    Insect { ..insect(:katydid, 1400), generation: 2 },
    insect(:katydid, 1470),
    10,
    1,
    Names(),
  )
  expect nursery.take_out(:katydid, "Wick", 11) is none
  expect nursery.take_out(:cicada, "Wick", 12) is none
  expect nursery.take_out(:katydid, "Wick", 12)?.generation == 3
  expect nursery.take_out(:katydid, "Wick", 12) is none
  expect nursery.katydids.young.map(nymph => nymph.birth_name) == ["Bramble", "Fennel", "Clover"]
}

test "a new clutch replaces only the one of its own kind" {
  var nursery = Nursery {}
  nursery.gather(:cicada, 1, 1, Names())
  nursery.gather(:katydid, 1, 2, Names())
  nursery.gather(:cicada, 5, 3, Names())
  expect nursery.cicadas.young[0].birth_name == "Thistle" and nursery.cicadas.hatches_on == 7
  expect nursery.katydids.young[0].birth_name == "Dusk" and nursery.katydids.hatches_on == 3
}

test "six wild songs are too short to fill a day" (seed: Int) {
  var nursery = Nursery {}
  nursery.gather(:cicada, 1, seed, Names())
  expect nursery.cicadas.young.all(nymph => 6 * nymph.genes.song < 1440 and nymph.generation == 0)
}

// A keeper can only improve on a pair if its young reach the ends of their range.
test "over many clutches, a pair's young have every inner day and song in their range" {
  var nursery = Nursery {}, periods = Set<Int>(), songs = Set<Int>()
  for seed in 0..500 {
    nursery.pair(
      insect(:cicada, 1470, song: 190),
      insect(:cicada, 1490, song: 210),
      1,
      seed,
      Names(),
    )
    for egg in nursery.cicadas.young {
      periods.add(egg.genes.period)
      songs.add(egg.genes.song)
    }
  }

  expect periods.size == 25 and periods.has(1468) and periods.has(1492)
  expect songs.size == 81 and songs.has(160) and songs.has(240)
}

test "the garden has long clocks and short ones, about as often" {
  var nursery = Nursery {}, long = 0
  for seed in 0..100 {
    nursery.gather(:katydid, 1, seed, Names())
    long += nursery.katydids.young.count(egg => egg.genes.period > 1440)
  }

  expect 160 < long < 240
}
