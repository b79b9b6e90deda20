import test_tabs { BrowserTab, css, open_blank_tab, open_tab }
import ../rules/game { Game }
import ../rules/opening { opening_watch }
import ../testing/playing { open_game }
import ../testing/reading { bars, lamp, limit_text, notices }

with test_tabs

const rail = ".rail"

fn x_of(tab: BrowserTab, hours: F64) -> F64 { tab.bounding_box(css(rail)).width * hours / 24.0 }

fn press_at(tab: BrowserTab, hours: F64) {
  tab.point_at(css(rail), x_of(tab, hours), 15.0)
  tab.pointer_down()
}

// Where something on the rail starts and ends, to the nearest ten minutes.
fn spans(tab: BrowserTab, class: Str) -> List<(Int, Int)> {
  whole = tab.bounding_box(css(rail))
  target = css("{rail} .{class} span")
  if tab.count(target) == 0 { return [] }
  tab.bounding_boxes(target).map(
    box => (
      ((box.x - whole.x) / whole.width * 144.0).round().to_int_clamped(0, 144) * 10,
      ((box.x + box.width - whole.x) / whole.width * 144.0).round().to_int_clamped(0, 144) * 10,
    )
  )
}

// Ember's thirteenth dusk is 12 × 1475 − 540 minutes after day 1 began, at 22:00 on day 12.
test "the rail shows the two halves of the chosen singer's night, and its light" {
  tab = open_tab("/")
  expect spans(tab, "early") == [(0, 250), (1320, 1440)]
  expect spans(tab, "late") == [(250, 620)]
  tab.click("Cage 6, Juniper")
  expect spans(tab, "lamp") == [(1200, 1290)] and spans(tab, "daylight") == []
  tab.click("Cage 2, Vesper")
  expect spans(tab, "lamp") == [] and spans(tab, "daylight") == [(360, 1080)]
}

// By day 36, Ember's dusk has drifted to 11:25. In the dark its midnight would come at 17:34, but
// with the shade open, the daylight holds its clock back for about three hours.
test "a lamp that delays a singer isn't drawn where the rail says that light advances it" {
  var game = Game { watch: opening_watch() }
  game.pass_minutes(180 + 23 * 1440)
  tab = open_game(game)
  tab.click("Leave open")
  tomorrow = ".forecast [data-day='37'] .cage-0"
  (without_lamp, _) = bars(tab, tomorrow)[0]
  tab.type("Lit at", "1080")
  tab.type("Burns for", "60")
  (with_lamp, _) = bars(tab, tomorrow)[0]
  expect with_lamp > without_lamp

  expect spans(tab, "early").any(((from, to)) => from <= 1080 and 1140 <= to)
  expect spans(tab, "late").all(((from, to)) => to <= 1080 or 1140 <= from)
}

test "a press lights the lamp for an hour, and it follows the pointer until it's let go" {
  tab = open_tab("/")
  press_at(tab, 7.0)
  expect lamp(tab) == "06:30–07:30, 1 h"
  tab.point_at(css(rail), x_of(tab, 0.2), 15.0)
  tab.pointer_up()
  tab.point_at(css(rail), x_of(tab, 12.0), 15.0)
  expect lamp(tab) == "23:40–00:40, 1 h"
  expect spans(tab, "lamp") == [(0, 40), (1420, 1440)]
}

test "a lamp that's taken by one end doesn't jump" {
  tab = open_tab("/")
  tab.click("Cage 6, Juniper")
  press_at(tab, 20.1)
  expect lamp(tab) == "20:00–21:30, 1 h 30"
  tab.point_at(css(rail), x_of(tab, 18.1), 15.0)
  expect lamp(tab) == "18:00–19:30, 1 h 30"
}

test "a touch that's canceled puts the lamp back" {
  tab = open_blank_tab()
  tab.add_touch_screen()
  tab.visit("/")
  tab.finger_down(css(rail), x_of(tab, 5.0), 15.0)
  expect lamp(tab) == "Unlit"
  tab.finger_move(css(rail), x_of(tab, 7.0), 15.0)
  expect lamp(tab) == "06:30–07:30, 1 h"
  tab.cancel_touch()
  expect lamp(tab) == "Unlit"
}

test "a press with under an hour left hangs the lamp for what there is, around the pointer" {
  tab = open_tab("/")
  tab.type("Burns for", "240")
  tab.click("Cage 4, Pip")
  press_at(tab, 7.25)
  tab.pointer_up()
  expect lamp(tab) == "07:00–07:30, 30 min" and notices(tab) == []
  expect limit_text(tab).starts_with("Between them the lamps are set to burn for the whole 6 h.")
}

test "a press with no hours left says so" {
  tab = open_tab("/")
  tab.type("Burns for", "360")
  tab.click("Cage 2, Vesper")
  press_at(tab, 7.0)
  tab.pointer_up()
  expect lamp(tab) == "Unlit"
  expect tab.is_visible(
    "The other lamps are set to burn for all the hours allowed. Turn one down first."
  )
}
