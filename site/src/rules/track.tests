import ./samples { ends }

test "neighboring minutes join up, and a gap of one minute stays open" {
  track = Track.of(minute => minute is 0 | 5..=7 | 9 | 1439)
  expect ends(track) == [(0, 1), (5, 8), (9, 10), (1439, 1440)]
  expect track.total() == 6
}

test "a track may be empty or whole" {
  expect Track.of(_ => false).total() == 0
  expect ends(Track.of(_ => true)) == [(0, 1440)]
}
