import ./lighting { Lamp, Shade }
import ./opening { opening_watch }
import ./samples { dark_cage, ends, insect, pass_days }

test "in the dark, a clock drifts by what its period differs from our day" {
  period = each(1350, 1439, 1441, 1530)
  cage = dark_cage(insect(:cicada, period), each(0, 10, 700, 1345))
  expect Forecast(Watch([cage; cage_count])).drifts[0] == period - 1440
}

test "a forecast comes true if nothing is changed" {
  var watch = opening_watch()
  watch.set_lamp(0, Lamp { lit_at: 1400, burns_for: 200 })
  watch.set_shade(1, Shade { up_at: 400, down_at: 500 })
  forecast = Forecast(watch)
  pass_days(edit watch, 10)
  expect forecast.days == watch.past[12..21]
}

test "a night that begins this evening runs on into the morning" {
  an_hour_before_dusk = dark_cage(insect(:cicada, 1480), 1420)
  expect ends(coming_hours(an_hour_before_dusk, 1200, :early_night)) == [(0, 190), (1260, 1440)]
  expect ends(coming_hours(an_hour_before_dusk, 1200, :late_night)) == [(190, 560)]
}

// In the dark, this singer's early night would end at 03:10, and its late night at 09:20.
test "an hour of lamplight in the early night puts off the rest of it by half an hour" {
  var cage = dark_cage(insect(:cicada, 1480), 1420)
  cage.lighting.lamp = Lamp { lit_at: 1380, burns_for: 60 }
  expect ends(coming_hours(cage, 1200, :early_night)) == [(0, 220), (1260, 1440)]
  expect ends(coming_hours(cage, 1200, :late_night)) == [(220, 590)]
}
