// On a phone, a finger on the rail or a slider may only be there to scroll or to pinch.
import json
import test_tabs { BrowserTab, css, open_blank_tab, wait }
import ../rules/game { Game }
import ../rules/opening { opening_watch }
import ../rules/watch { Place }
import ../sound/quiet { QuietSpeaker }
import ../sound/speaker { Speaker }
import ../testing/playing { skip_days }
import ../testing/reading { bars, chosen, heard, lamp, limit_text, settings, time_shown }

with test_tabs, Speaker = QuietSpeaker {}

// A place on a control, in pixels from its top left corner.
data Spot { target: Text, x: F64, y: F64 }

fn open_phone() -> BrowserTab {
  tab = open_blank_tab()
  tab.add_touch_screen()
  tab.resize(390, 800)
  tab.visit("/")
  tab
}

// `share` is how much of the control is to the left of the spot.
fn spot_on(tab: BrowserTab, target: Str, share: F64) -> Spot {
  box = tab.bounding_box(target)
  Spot { target, x: box.width * share, y: box.height / 2.0 }
}

// A knob is 16 pixels wide, and stays inside its slider.
fn knob_of(tab: BrowserTab, slider: Str, share: F64) -> Spot {
  spot = spot_on(tab, slider, share)
  Spot { ..spot, x: spot.x + 8.0 - 16.0 * share }
}

fn shade_slider() -> Text { css("[aria-label=Daylight]") }

fn on_rail(tab: BrowserTab, minute: Int) -> Spot {
  spot_on(tab, css(".rail"), F64(minute) / 1440.0)
}

// This leaves a finger room to move.
fn bring_to_middle(tab: BrowserTab, spot: Spot) {
  tab.scroll_by(css(".time"), 0.0, tab.bounding_box(spot.target).y - 450.0)
}

fn put_down(tab: BrowserTab, spot: Spot, finger: Int = 1) {
  tab.finger_down(spot.target, spot.x, spot.y, finger: finger)
}

fn draw(tab: BrowserTab, spot: Spot, right: F64, up: F64, finger: Int = 1) {
  tab.finger_move(spot.target, spot.x + right, spot.y - up, finger: finger)
}

fn scroll_from(tab: BrowserTab, spot: Spot, rest: Duration) {
  bring_to_middle(tab, spot)
  put_down(tab, spot)
  top = tab.bounding_box(spot.target).y
  wait(rest)
  draw(tab, spot, 0.0, 160.0)
  tab.finger_up()
  expect tab.bounding_box(spot.target).y < top - 100.0
}

fn pinch_from(tab: BrowserTab, spot: Spot, rest: Duration) {
  other = Spot { ..spot, x: spot.x + 30.0, y: spot.y - 60.0 }
  bring_to_middle(tab, spot)
  put_down(tab, spot)
  wait(rest)
  tab.finger_down(css(".lamp-rail h2"), 60.0, 10.0, finger: 2)
  draw(tab, other, 100.0, 40.0, finger: 2)
  draw(tab, spot, -20.0, -10.0)
  tab.finger_up()
  tab.finger_up(finger: 2)
}

test "scrolling from a slider or its knob leaves the light as it was" {
  set_time_limit(120s)
  (cage, slider, knob, kept) = each(
    ("Cage 6, Juniper", "Lit at", 1200.0 / 1430.0, "No daylight; 20:00–21:30, 1 h 30"),
    ("Cage 1, Ember", "Burns for", 0.0, "No daylight; Unlit"),
    ("Cage 3, Sorrel", shade_slider(), 0.0, "Daylight 06:00–18:00; Unlit"),
  )

  tab = open_phone()
  tab.click(cage)
  for rest in [100ms, 1s] {
    for spot in [spot_on(tab, slider, 0.5), knob_of(tab, slider, knob)] {
      scroll_from(tab, spot, rest)
      expect settings(tab).join("; ") == kept
    }
  }

  tab.reload()
  tab.click(cage)
  expect settings(tab).join("; ") == kept
}

type Slip = scroll_from_rail | scroll_from_slider | pinch_on_rail

test "scrolling or pinching while listening lets no light into a dark cage" {
  set_time_limit(120s)
  tab = open_phone()
  skip_days(tab, 1)
  tab.click("Cage 4, Pip")
  tab.type("Lit at", "0")
  tab.click("Listen")
  rest = each(100ms, 1s)
  match Slip.all[each(0..Slip.all.size)] {
    :scroll_from_rail => scroll_from(tab, on_rail(tab, 20), rest)
    :scroll_from_slider => scroll_from(tab, spot_on(tab, "Burns for", 0.5), rest)
    :pinch_on_rail => pinch_from(tab, on_rail(tab, 20), rest)
  }

  tab.click("30 days a minute")
  wait(1s)
  expect "Day 13 12:00" <= time_shown(tab) <= "Day 13 13:00"
  expect tab.texts(css(".portrait dd"))[3] == "00:00–02:04" and lamp(tab) == "Unlit"
  expect bars(tab, ".log [data-day='13'] .lit") == []
  skip_days(tab, 1)
  expect tab.texts(css(".log [data-day='13'] .total")) == ["15 h 22"]
}

test "taps and sideways drags set the light, and the forecast follows before the finger lifts" {
  set_time_limit(120s)
  tab = open_phone()
  tomorrow = ".forecast [data-day='13'] .lit"
  put_down(tab, on_rail(tab, 420))
  tab.finger_up()
  expect lamp(tab) == "06:30–07:30, 1 h"

  lit = on_rail(tab, 420)
  put_down(tab, lit)
  draw(tab, lit, on_rail(tab, 120).x, 0.0)
  expect bars(tab, tomorrow) == [(510, 570)]
  tab.finger_up()
  expect lamp(tab) == "08:30–09:30, 1 h"

  knob = knob_of(tab, "Burns for", 60.0 / 360.0)
  put_down(tab, knob)
  draw(tab, knob, knob_of(tab, "Burns for", 1.0).x - knob.x, 0.0)
  expect bars(tab, tomorrow) == [(510, 780)] and tab.value("Burns for") == "270"
  tab.finger_up()
  expect lamp(tab) == "08:30–13:00, 4 h 30"

  put_down(tab, knob_of(tab, "Lit at", 1080.0 / 1430.0))
  tab.finger_up()
  expect lamp(tab) == "18:00–22:30, 4 h 30"

  tab.click("Leave open")
  thumb = knob_of(tab, shade_slider(), 0.0)
  put_down(tab, thumb)
  draw(tab, thumb, (tab.bounding_box(shade_slider()).width - 32.0) / 4.0, 0.0)
  expect bars(tab, tomorrow) == [(540, 1350)]
  tab.finger_up()
  tab.reload()
  expect settings(tab) == ["Daylight 09:00–18:00", "18:00–22:30, 4 h 30"]
}

// It's day 13, 00:00, and Pip is chosen.
fn open_phone_on_pip() -> BrowserTab {
  tab = open_phone()
  skip_days(tab, 1)
  tab.click("Cage 4, Pip")
  tab
}

// Drags a lamp along the rail from 03:00 to 01:00, and leaves the finger there.
fn hold_lamp(tab: BrowserTab) {
  (from, to) = (on_rail(tab, 180), on_rail(tab, 60))
  put_down(tab, from)
  draw(tab, from, to.x - from.x, 0.0)
}

test "a lamp that's held shows in the panel and the forecast, but lights no cage" {
  set_time_limit(120s)
  tab = open_phone_on_pip()
  tab.click("Listen")
  hold_lamp(tab)
  wait(7520ms)
  expect time_shown(tab) == "Day 13 03:00" and lamp(tab) == "00:30–01:30, 1 h"
  expect limit_text(tab) == "Between them the lamps can be set to burn for 6 h, and 3 h 30 is left."
  expect bars(tab, ".forecast [data-day='14'] .lit") == [(30, 90)]
  expect heard(tab) == "Pip: 00:00–02:04" and bars(tab, ".log [data-day='13'] .lit") == []
  tab.finger_up()
  tab.reload()
  tab.click("Cage 4, Pip")
  expect lamp(tab) == "00:30–01:30, 1 h"
}

test "choosing another cage before the finger lifts hangs the lamp in neither" {
  set_time_limit(120s)
  tab = open_phone_on_pip()
  hold_lamp(tab)
  expect lamp(tab) == "00:30–01:30, 1 h"
  tab.press("k")
  expect chosen(tab) == "Tansy" and lamp(tab) == "Unlit"
  tab.finger_up()
  expect lamp(tab) == "Unlit"
  tab.click("Cage 4, Pip")
  expect lamp(tab) == "Unlit"
}

test "a tap that just misses a slider still sets it" {
  tab = open_phone()
  spot = knob_of(tab, "Burns for", 0.5)
  bring_to_middle(tab, spot)
  (slider, panel) = (tab.bounding_box("Burns for"), tab.bounding_box(css(".cage-panel")))
  below = slider.y + slider.height + 2.0
  tab.finger_down(css(".cage-panel"), slider.x + spot.x - panel.x, below - panel.y)
  tab.finger_up()
  expect lamp(tab) == "21:00–00:00, 3 h"
}

// A finger lands some way along a control, rests, and wobbles sideways by a few pixels.
table Manner | place: Place | along: F64 | rest: Duration | wobble: F64 {
  brisk      | 0            | 0.01       | 0s             | 0.0
  hesitant   | 5            | 0.6        | 1s             | -10.0
}

type Gesture =
  | scroll_up
  | scroll_down
  | pinch
  | join_a_pinch
  | drag_then_pinch
  | join_a_scroll
  | drag_until_interrupted

// Where there's a second finger, it's on the words above the control.
fn make(tab: BrowserTab, gesture: Gesture, spot: Spot, wobble: F64, rest: Duration) {
  inward = if spot.x < 100.0 { 40.0 } else { -40.0 }
  words = if spot.target == css(".rail") { ".lamp-rail h2" } else { ".portrait dl" }
  beside = Spot { target: css(words), x: 60.0, y: 10.0 }
  bring_to_middle(tab, spot)
  if gesture is :join_a_pinch | :join_a_scroll { put_down(tab, beside, finger: 2) }
  if gesture is :join_a_scroll { draw(tab, beside, 0.0, 40.0, finger: 2) }
  put_down(tab, spot)
  wait(rest)
  draw(tab, spot, wobble, 0.0)
  match gesture {
    :scroll_up => draw(tab, spot, 4.0 * wobble, 160.0)
    :scroll_down => draw(tab, spot, 4.0 * wobble, -160.0)
    :pinch => put_down(tab, beside, finger: 2)
    :join_a_pinch | :join_a_scroll => {}
    :drag_then_pinch | :drag_until_interrupted => draw(tab, spot, inward, 0.0)
  }

  wait(rest)
  if gesture is :drag_until_interrupted { return tab.cancel_touch() }
  if gesture is :drag_then_pinch { put_down(tab, beside, finger: 2) }
  if gesture is not (:scroll_up | :scroll_down) {
    draw(tab, beside, 0.0, 80.0, finger: 2)
    tab.finger_up(finger: 2)
    draw(tab, spot, 1.5 * inward, 0.0)
  }

  tab.finger_up()
}

test "only a tap or a sideways drag of one finger changes the game, wherever a touch begins" {
  set_time_limit(120s)
  gesture = Gesture.all[each(0..Gesture.all.size)]
  control = each(css(".rail"), shade_slider(), "Lit at", "Burns for")
  manner = each(Manner.brisk, Manner.hesitant)
  tab = open_phone()
  skip_days(tab, 1)
  tab.click(css(".cage.cage-{manner.place}"))
  tab.click("Listen")
  saved = tab.stored(:local, "night-watch")
  before = settings(tab)
  spot = spot_on(tab, control, manner.along)
  make(tab, gesture, spot, manner.wobble, manner.rest)
  expect settings(tab) == before and tab.stored(:local, "night-watch") == saved

  skip_days(tab, 1)
  var untouched = Game { watch: opening_watch() }
  untouched.pass_minutes(180 + 1440)
  expect json.decode<Game>(tab.stored(:local, "night-watch") else "").watch == untouched.watch
}
