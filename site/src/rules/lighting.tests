test "daylight gets in only while the shade is up, and a lamp burns on past midnight" {
  lighting = Lighting {
    shade: Shade { up_at: 480, down_at: 600 },
    lamp: Lamp { lit_at: 1410, burns_for: 45 },
  }

  expect [479, 480, 599, 600].map(minute => lighting.light_at(minute))
    == [:dark, :daylight, :daylight, :dark]
  expect [1409, 1410, 0, 14, 15].map(minute => lighting.light_at(minute))
    == [:dark, :lamplight, :lamplight, :lamplight, :dark]
}

test "a lamp burns for as long as it's set to" (lamp: Lamp) {
  expect lamp.hours_burning().total() == lamp.burns_for
}
