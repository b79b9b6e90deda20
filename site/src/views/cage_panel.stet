// The chosen cage: who lives in it, and the controls for its shade and its lamp.
import widgets/range_slider { Range, Slider }
import ../finger
import ../keeper
import ../preview
import ../rules/hours { day_length, length_text, time_text }
import ../rules/insect { Singer }
import ../rules/lighting {
  Lamp, Shade, drawn_shade, lamp_limit, notch, open_shade, sunrise, sunset,
}
import ./dial { Dial }
import ./renaming { RenameButton }
import ./words

pub view CagePanel() {
  <section
    class="panel cage-panel cage-{keeper.chosen}"
    aria-label="The chosen cage"
    on.pointerdown={finger.land(event)}
    on.touchstart={finger.note_touch(event.handle)}
  >
    <Portrait singer={preview.chosen_cage.singer}/>
    <ShadeControls shade={preview.chosen_cage.lighting.shade}/>
    <LampControls lamp={preview.chosen_cage.lighting.lamp}/>
  </section>
}

view Portrait(singer: Singer) {
  live genes = singer.insect.genes
  live sung = keeper.watch.heard[keeper.chosen]

  <div class="portrait">
    <header>
      <div>
        <div class="naming">
          <h2>{keeper.names.of(singer.insect)}</h2>
          <RenameButton insect={singer.insect}/>
        </div>
        <p>"{words.descent(singer.insect)}, in cage {keeper.chosen + 1}"</p>
        <p class="effect">{words.effect_of_light(singer.clock.part())}</p>
      </div>
      <Dial singer={singer}/>
    </header>
    <dl>
      <dt>"Inner day"</dt>
      <dd>
        "{length_text(@genes.period)} " <small>"({words.against_our_day(@genes.period)})"</small>
      </dd>
      <dt>"Song"</dt>
      <dd>"{length_text(@genes.song)} " <small>{words.habit(singer.insect.kind)}</small></dd>
      <dt>"Drift"</dt>
      <dd>{words.drift(preview.forecast, keeper.chosen)}</dd>
      <dt>"Heard today"</dt>
      <dd>
        if @sung.total() == 0 { "Nothing yet" } else { {words.times(@sung)} }
      </dd>
    </dl>
  </div>
}

view ShadeControls(shade: Shade) {
  var daylight = Range { low: shade.up_at, high: shade.down_at }

  // The slider edits a var of its own, which has to follow the shade whether or not that's set.
  task follow_shade {
    restart on shade, @daylight

    @daylight = Range { low: shade.up_at, high: shade.down_at }
  }

  <div class="controls" role="group" aria-label="Shade">
    <header>
      <h3>"Shade"</h3>
      <span class="setting">{shade_text(shade)}</span>
    </header>
    <Slider
      aria-label="Daylight"
      low_label="Shade goes up at"
      high_label="Shade comes down at"
      min={sunrise}
      max={sunset}
      step={notch}
      value={edit @daylight}
      on.input={finger.ask_for(:shade(Shade { up_at: @daylight.low, down_at: @daylight.high }))}
    />
    <div class="presets">
      <button
        class="small"
        aria-pressed={shade.is_open()}
        on.click={finger.ask_for(:shade(open_shade))}
      >
        "Leave open"
      </button>
      <button
        class="small"
        aria-pressed={shade.minutes_up() == 0}
        on.click={finger.ask_for(:shade(drawn_shade))}
      >
        "Keep drawn"
      </button>
    </div>
  </div>
}

fn shade_text(shade: Shade) -> Text {
  if shade.minutes_up() == 0 { return "No daylight" }
  "Daylight {time_text(shade.up_at)}–{time_text(shade.down_at)}"
}

view LampControls(lamp: Lamp) {
  <div class="controls" role="group" aria-label="Lamp">
    <header>
      <h3>"Lamp"</h3>
      <span class="setting">{lamp_text(lamp)}</span>
    </header>
    <label>
      "Lit at"
      <input
        type="range"
        min="0"
        max={day_length - notch}
        step={notch}
        aria-valuetext={time_text(lamp.lit_at)}
        value={lamp.lit_at}
        on.input={finger.ask_for(:lamp(Lamp { ..lamp, lit_at: value }))}
      />
    </label>
    <label>
      "Burns for"
      <input
        type="range"
        min="0"
        max={lamp_limit}
        step={notch}
        aria-valuetext={length_text(lamp.burns_for)}
        value={lamp.burns_for}
        on.input={finger.ask_for(:lamp(Lamp { ..lamp, burns_for: value }))}
      />
    </label>
    <LampGauge/>
  </div>
}

fn lamp_text(lamp: Lamp) -> Text {
  if lamp.burns_for == 0 { return "Unlit" }
  out_at = (lamp.lit_at + lamp.burns_for) % day_length
  "{time_text(lamp.lit_at)}–{time_text(out_at)}, {length_text(lamp.burns_for)}"
}

view LampGauge() {
  live left = preview.watch.spare_lamp_minutes()
  live limit = length_text(lamp_limit)

  <div class="gauge" aria-hidden="true">
    for place, cage in preview.watch.cages key place {
      share = F64(cage.lighting.lamp.burns_for) / F64(lamp_limit)
      <span class="cage-{place}" style.width="{share * 100.0}%"></span>
    }
  </div>
  <p class="spare">
    if @left == 0 {
      "Between them the lamps are set to burn for the whole {@limit}. "
      "Turn one down to turn another up."
    } else {
      "Between them the lamps can be set to burn for {@limit}, and {length_text(@left)} is left."
    }
  </p>
}
