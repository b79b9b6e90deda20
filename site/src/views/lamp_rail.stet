// A rail under the chart, which shows the chosen singer's night and lets a lamp be dragged into it.
import widgets/toasts
import ../finger
import ../keeper
import ../preview
import ../rules/clock { Part }
import ../rules/forecast { coming_hours }
import ../rules/hours { day_length, hour }
import ../rules/lighting { Lamp, notch }
import ../rules/track { Track }

// `offset` is how many minutes into its burning the lamp was taken hold of. Nothing is drawn or set
// from `previous`. It only tells a move to a new notch from a tremble, which mustn't ask again.
data Grip { pointer: Int, offset: Int, previous: Lamp }

pub view LampRail() {
  var grip: Grip? = none
  live lighting = preview.chosen_cage.lighting
  live name = keeper.names.of(preview.chosen_cage.singer.insect)

  // An unlit lamp is hung for an hour, if there's that much left.
  live burns_for = if @lighting.lamp.burns_for > 0 {
    @lighting.lamp.burns_for
  } else {
    min(hour, keeper.watch.spare_lamp_minutes())
  }

  fn grab(event: PointerEvent) {
    finger.land(event)
    if event.button != 0 or @grip is not none { return }
    lamp = @lighting.lamp
    into_burning = (minute_under(event) - lamp.lit_at).floor_mod(day_length)
    offset = if into_burning < lamp.burns_for { into_burning } else { @burns_for / 2 }
    @grip = Grip { pointer: event.id, offset, previous: lamp }
    drag(event)
  }

  fn drag(event: PointerEvent) {
    held = @grip else return
    if held.pointer != event.id or @burns_for == 0 { return }
    lit_at = nearest_notch(minute_under(event) - held.offset).floor_mod(day_length)
    lamp = Lamp { lit_at, burns_for: @burns_for }
    if lamp == held.previous { return }
    @grip = Grip { ..held, previous: lamp }
    finger.ask_for(:lamp(lamp))
  }

  fn let_go(event: PointerEvent, is_canceled: Bool) {
    if @grip?.pointer != event.id { return }
    @grip = none
    if @burns_for == 0 and not is_canceled {
      toasts.show("The other lamps are set to burn for all the hours allowed. Turn one down first.")
    }
  }

  <section class="lamp-rail cage-{keeper.chosen}" aria-label="{@name}'s night">
    <header>
      <h2>"{@name}'s night"</h2>
      <small>"Press or drag to hang the lamp where light delays or advances its clock."</small>
    </header>
    <div class="chart-row">
      <span></span>
      <div
        class="rail"
        class.held={@grip is not none}
        on.pointerdown={grab(event)}
        on.touchstart={finger.note_touch(event.handle)}
        on.pointermove={drag(event)}
        on.pointerup={let_go(event, false)}
        on.pointercancel={let_go(event, true)}
      >
        <Spans class="early" track={hours_of(:early_night)} label="delays →"/>
        <Spans class="late" track={hours_of(:late_night)} label="← advances"/>
        <Spans class="daylight" track={@lighting.shade.hours_up()}/>
        <Spans class="lamp" track={@lighting.lamp.hours_burning()}/>
      </div>
    </div>
  </section>
}

view Spans(track: Track, label: Str = "", ...div) {
  <div ...>
    for index, stretch in track.stretches key index {
      <span style.left="{percent(stretch.from)}%" style.width="{percent(stretch.length())}%">
        if stretch.length() >= 3 * hour {
          <b class.cramped={stretch.length() < 5 * hour}>{label}</b>
        }
      </span>
    }
  </div>
}

fn hours_of(part: Part) -> Track { coming_hours(preview.chosen_cage, keeper.watch.minute, part) }

fn percent(minutes: Int) -> F64 { F64(minutes) * 100.0 / F64(day_length) }

fn minute_under(event: PointerEvent) -> Int {
  (event.x / event.width * F64(day_length)).round().to_int_clamped(0, day_length)
}

fn nearest_notch(minute: Int) -> Int { (minute + notch / 2).floor_div(notch) * notch }
