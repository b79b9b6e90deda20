// A finger on the rail or a slider may only be there to scroll or to pinch, and nobody can tell
// until it lifts. So the light that it asks for isn't set before then.
import browser
import ./keeper
import ./moves
import ./rules/lighting { Setting }

type Touch =
  | away
  | resting(x: F64, y: F64)
  | sliding
  // It's scrolling or pinching, and asks for nothing until every finger has lifted.
  | astray

// A finger that has gone this many pixels sideways is shown what it would set.
const shortest_drag = 8.0

var touch = Touch.away

// The last light that this touch has asked for, which is set if it ends as a tap or a drag.
var asked: Setting? = none

// The same, once the touch is known to be a drag. preview.stet shows it.
pub live dragged = if @touch == :sliding { @asked } else { none }

// A finger that stops the page from coasting can go on to drag, but it isn't a tap.
var is_braking = false

// The mouse and the keyboard get what they ask for at once.
pub fn ask_for(setting: Setting) {
  match @touch {
    :away => moves.set_light(setting)
    :resting(_, _) | :sliding => @asked = setting
    :astray => {}
  }
}

// A control, or the panel around it, calls this on.pointerdown. A pen scrolls the page as a finger
// does.
pub fn land(event: PointerEvent) {
  if not (event.touch or event.pen) { return }
  is_first = browser.event_of(event.handle)?.as<browser.PointerEvent>()?.is_primary == true
  end_as(if is_first { :resting(event.client_x, event.client_y) } else { :astray })
}

// It calls this on.touchstart, which comes next.
pub fn note_touch(handle: EventHandle) {
  // A finger that lands while another is scrolling has no on.pointerdown, yet a slider jumps to it.
  if @touch == :away { @touch = :astray }

  // The browser doesn't wait for a page that's coasting, so that touch can't be canceled.
  @is_braking = browser.event_of(handle)?.cancelable == false
}

// A second finger can land anywhere, so this listens to the whole page.
task follow_touch {
  run while @touch != :away

  document.on_pointermove(event => move_to(event.client_x, event.client_y))
  document.on_pointerup(_ => lift())
  document.on_pointercancel(_ => end_as(:astray))
  document.on_touchend(event => if event.touches.is_empty() { end_as(:away) })
  document.on_touchcancel(event => if event.touches.is_empty() { end_as(:away) })

  // The end of a scroll isn't always reported, so a fresh press or a key ends it too. This hears a
  // press before its control does.
  document.on_pointerdown(
    event => end_as(if event.is_primary { :away } else { :astray }),
    capture: true,
  )

  document.on_keydown(_ => if @touch == :astray { end_as(:away) })
  await until @touch == :away
}

// What was asked of one cage isn't done to another.
task keep_to_one_cage {
  restart on keeper.chosen

  if @touch != :away { end_as(:astray) }
}

fn move_to(x: F64, y: F64) {
  :resting(from_x, from_y) = @touch else return
  if (x - from_x).abs() < max(shortest_drag, (y - from_y).abs()) { return }
  @touch = :sliding
}

fn lift() {
  if @touch == :astray { return }
  wanted = if @touch == :sliding or not @is_braking { copy @asked } else { none }
  end_as(:away)
  if wanted is some(setting) { moves.set_light(setting) }
}

fn end_as(next: Touch) {
  @touch = next
  @asked = none
  @is_braking = false
}
