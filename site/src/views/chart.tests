// The proofs stop at the logbook, so these compare it with what the chart draws.
import random
import test_tabs { BoundingBox, css, open_tab }
import ../rules/game { Game }
import ../rules/insect { Kind }
import ../rules/lighting { Lamp, Shade }
import ../rules/opening { opening_watch }
import ../rules/samples { ends }
import ../testing/playing { open_game }
import ../testing/reading { bars, sung }

with test_tabs

// A restless keeper, who cuts songs into pieces with a lamp, a shade or a newcomer, until day 60.
fn restless_game() -> Game {
  var game = Game { watch: opening_watch() }, rng = random.new(1)
  while game.today() < 60 or game.watch.minute < 900 {
    game.pass_minutes(rng.between(1, 40))
    place = rng.below(6)
    match rng.below(20) {
      0 => {
        nymph = samples.insect(Kind.all[rng.below(2)], 1400, song: 300)
        game.watch.move_in(place, game.watch.grown(nymph))
      }
      1 => game.watch.set_shade(place, Shade { up_at: 360 + rng.below(720), down_at: 1080 })
      else =>
        game.watch.set_lamp(place, Lamp { lit_at: game.watch.minute, burns_for: rng.below(9) })
    }
  }

  game
}

test "each row of eight busy weeks has its day's number, and just the marks in its logbook" {
  set_time_limit(120s)
  game = restless_game()
  days = game.watch.past + [game.watch.today]
  expect days.any(day => day.entries.any(entry => entry.sung.stretches.size > 4))
  expect days.any(day => day.entries.any(entry => entry.sung.stretches.any(s => s.length() == 1)))

  tab = open_game(game)
  tab.click("Earlier days")
  expect tab.texts(css(".log [data-day] > span:first-child"))
    == List.filled_by(57, row => "{row + 4}")
  for day in days {
    for place, entry in day.entries { expect sung(tab, day.number, place) == ends(entry.sung) }

    expect bars(tab, ".log [data-day='{day.number}'] .lit") == ends(day.entries[0].lit)
  }
}

fn middle(box: BoundingBox) -> F64 { box.x + box.width / 2.0 }

// On day 5 Ember sang from 10:04 to 13:29. A minute is about half a pixel on the wider screen.
test "a bar is drawn under the hours in which it was sung, and the rail and the present line up" {
  tab = open_tab("/")
  tab.resize(each(700, 1280), 800)
  hour_labels = ["03:00", "06:00", "09:00", "12:00", "15:00", "18:00", "21:00"]
  labels = hour_labels.map(time => middle(tab.bounding_box(css(".hours span", text: time))))
  minute_width = (labels[6] - labels[0]) / 1080.0
  midnight = labels[0] - 180.0 * minute_width

  row = tab.bounding_box(css(".log [data-day='5']"))
  bar = tab.bounding_box(css(".log [data-day='5'] .sung.cage-0 rect"))
  rail = tab.bounding_box(css(".rail"))
  now = tab.bounding_box(css(".today .now"))
  edges = [(bar.x, 604), (bar.x + bar.width, 809), (rail.x, 0), (rail.x + rail.width, 1440)]
  for (x, minute) in edges[..] + [(middle(now), 1260), (labels[3], 720)] {
    expect (x - midnight - F64(minute) * minute_width).abs() < 1.0
  }

  expect bar.height > row.height / 2.0 and row.y <= bar.y <= row.y + row.height - bar.height
}
