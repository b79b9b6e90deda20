const slow = Genes { period: 1475, song: 205, note: 2 }
const fast = Genes { period: 1396, song: 185, note: 4 }

test "a long clock and a short one have young near our own day, but never on it" {
  expect inherit(slow, fast, Luck { period: -3, song: 30, note: 1 })
    == Genes { period: 1432, song: 225, note: 4 }
  expect inherit(slow, fast, Luck { period: 5, song: 0, note: 0 }).period == 1441
}

test "songs can't be bred past five hours" {
  best = Genes { ..slow, song: 290 }
  expect prospects(best, best).least.song == 250 and prospects(best, best).most.song == 300
}

test "luck covers its whole range" {
  var rng = random.new(1), songs = Set<Int>()
  for _ in 0..2000 { songs.add(Luck.draw(edit rng).song) }
  expect songs.size == 2 * song_spread + 1
}
