import ./samples { dark_cage, ends, insect, pass_days }

fn six_of(cage: Cage) -> Watch { Watch([cage; cage_count]) }

// When the first cage began to sing on each day.
fn first_notes(watch: Watch) -> List<Int> {
  watch.past.filter_map(day => day.entries[0].sung.stretches.first()?.from)
}

test "in the dark, a long clock sings later each day and a short one earlier" {
  var slow = six_of(dark_cage(insect(:katydid, 1480)))
  pass_days(edit slow, 4)
  expect first_notes(slow) == [270, 310, 350, 390]

  var fast = six_of(dark_cage(insect(:katydid, 1400)))
  pass_days(edit fast, 4)
  expect first_notes(fast) == [250, 210, 170, 130]
}

test "a song that runs past midnight is written on both days" {
  var watch = six_of(dark_cage(insect(:cicada, 1480), -400))
  pass_days(edit watch, 2)
  expect ends(watch.past[0].entries[0].sung) == [(0, 130), (1410, 1440)]
  expect ends(watch.past[1].entries[0].sung) == [(0, 170)]
}

test "a lamp holds its own singer to a shift, and leaves the next cage alone" {
  var watch = six_of(dark_cage(insect(:katydid, 1480)))
  watch.set_lamp(0, Lamp { lit_at: 600, burns_for: 120 })
  pass_days(edit watch, 20)
  expect first_notes(watch)[19] == first_notes(watch)[15]
  expect ends(watch.past[19].entries[0].lit) == [(600, 720)]
  expect ends(watch.past[19].entries[1].sung) == [(1030, 1230)]
}

test "a lamp in the middle of a katydid's song leaves a hole in it" {
  var watch = six_of(dark_cage(insect(:katydid, 1480)))
  watch.set_lamp(0, Lamp { lit_at: 365, burns_for: 10 })
  pass_days(edit watch, 1)
  expect ends(watch.past[0].entries[0].sung) == [(270, 365), (375, 471)]
}

test "the lamps share six hours" {
  var watch = six_of(dark_cage(insect(:cicada, 1400)))
  watch.set_lamp(0, Lamp { lit_at: 0, burns_for: 300 })
  watch.set_lamp(1, Lamp { lit_at: 90, burns_for: 120 })
  expect watch.cages[1].lighting.lamp == Lamp { lit_at: 90, burns_for: 60 }
  watch.set_lamp(0, Lamp { lit_at: 0, burns_for: 200 })
  expect watch.spare_lamp_minutes() == 100
}

test "singers who overlap count once toward the chorus" {
  var cages = [dark_cage(insect(:katydid, 1480)); cage_count]
  cages[5] = dark_cage(insect(:katydid, 1480), -150)
  var watch = Watch(cages)
  pass_days(edit watch, 1)
  expect ends(watch.past[0].chorus()) == [(270, 620)]
  expect ends(watch.past[0].silence()) == [(0, 270), (620, 1440)]
  expect ends(watch.past[0].silence(until: 700)) == [(0, 270), (620, 700)]
}

test "the logbook keeps the last eight weeks" {
  var watch = six_of(dark_cage(insect(:cicada, 1400)))
  pass_days(edit watch, 58)
  expect watch.past.size == 56 and watch.past[0].number == 3 and watch.today.number == 59
}

test "a newcomer's clock starts out on the garden's time" {
  var watch = six_of(dark_cage(insect(:cicada, 1400)))
  for _ in 0..600 { watch.pass_minute() }
  watch.move_in(2, watch.grown(insect(:katydid, 1480)))
  pass_days(edit watch, 2)

  // Its dusk is at 18:00, and it sings 270 minutes after that.
  expect ends(watch.past[0].entries[2].sung) == [(1350, 1440)]
}

data Rehanging { place: Place, lamp: Lamp, then_wait: Minute }

test "however often lamps are rehung, each burns as it's set, and burning uses nothing up" (
  moves: [Rehanging; 5],
) {
  var watch = six_of(dark_cage(insect(:cicada, 1400))), lengths = [0; cage_count]
  for move in moves {
    lengths[move.place] = 0
    lengths[move.place] = min(move.lamp.burns_for, 360 - lengths.sum())
    watch.set_lamp(move.place, move.lamp)
    for _ in 0..move.then_wait {
      minute = watch.minute
      watch.pass_minute()
      page = if watch.minute == 0 { watch.past[watch.past.size - 1] } else { watch.today }
      expect page.entries[move.place].lit.has(minute)
        == ((minute - move.lamp.lit_at).floor_mod(1440) < lengths[move.place])
    }

    expect watch.spare_lamp_minutes() == 360 - lengths.sum()
  }
}
