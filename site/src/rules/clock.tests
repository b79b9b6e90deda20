fn after(start: Clock, minutes: Int, is_lit: Bool) -> Clock {
  var clock = start
  for _ in 0..minutes { clock = clock.ticked(is_lit) }
  clock
}

// How many minutes an hour of light gains for a clock that is this many hours past its dusk.
fn gain_from_an_hour_at(hours_past_dusk: F64) -> Int {
  clock = Clock { period: 1460, phase: (hours_past_dusk * 3600.0).to_int_clamped(0, 86_400) }
  (after(clock, 60, true).phase - after(clock, 60, false).phase) / 60
}

test "an hour of light costs half an hour early in the night, and gains as much late in it" {
  expect gain_from_an_hour_at(2.5) == -30
  expect gain_from_an_hour_at(8.0) == 30
}

test "light does little at the edge of the night, and nothing in the day" {
  expect -10 < gain_from_an_hour_at(0.0) < 0
  expect gain_from_an_hour_at(13.0) == 0 and gain_from_an_hour_at(22.0) == 0
}

test "in the dark, a clock comes round in exactly its period" (period: Period) {
  clock = Clock { period, phase: 12_345 }
  expect after(clock, period, false) == clock
  expect after(clock, period - 1, false).phase == 12_285
}
