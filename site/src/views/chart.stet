// The stacked chart: a row for each day, with a bar for each stretch that was sung.
import ../keeper
import ../preview
import ../rules/hours { day_length, hour, length_text, time_text }
import ../rules/logbook { Day, cage_count }
import ../rules/track { Track }
import ../rules/watch { days_kept, latest }
import ./words

const recent_days = 11

// On a day with less silence than this, the gaps are outlined, since one may be too thin to see.
const little_silence = hour

pub view Chart() {
  var shows_all = false
  live days = latest(keeper.watch.past, if @shows_all { days_kept } else { recent_days })

  <section class="log" aria-label="What was sung">
    <header>
      <h2>"What was sung"</h2>
      <p class="key">
        <span class="own cage-{keeper.chosen}">"Cage {keeper.chosen + 1}"</span>
        <span class="glow">"its light"</span>
        <span class="hush">"silence"</span>
      </p>
      if keeper.watch.past.size > recent_days {
        <button class="link" on.click={@shows_all = not @shows_all}>
          if @shows_all { "Recent days" } else { "Earlier days" }
        </button>
      }
    </header>
    <Hours/>
    for day in @days key day.number { <DayRow day={day} until={day_length}/> }
    <DayRow day={keeper.watch.today} until={keeper.watch.minute}/>
  </section>
}

// The days to come are kept apart from the chart and drawn hollow, since they haven't been sung.
pub view ForecastChart() {
  live gaps = preview.forecast.days[0].silence()

  <section class="forecast" aria-label="Forecast">
    <header>
      <h2>"Forecast"</h2>
      <small>"if you change nothing"</small>
    </header>
    for day in preview.forecast.days key day.number { <DayRow day={day} until={day_length}/> }
    <p class="gaps">
      if @gaps.total() == 0 {
        "No silence tomorrow."
      } else {
        "Silent tomorrow: {words.times(@gaps)}"
      }
    </p>
  </section>
}

view Hours() {
  <div class="chart-row hours" aria-hidden="true">
    <span>"Day"</span>
    <div>
      for minute in 0..=day_length by 3 * hour { <span>{time_text(minute)}</span> }
    </div>
    <span>"Song"</span>
  </div>
}

// Only the minutes before `until` have happened.
view DayRow(day: Day, until: Int) {
  live silence = day.silence(until: until)
  live song = until - @silence.total()
  live is_today = until < day_length

  <div class="chart-row" class.today={@is_today} data-day={day.number}>
    <span>"{day.number}"</span>
    <svg viewBox="0 0 {day_length} 1" preserveAspectRatio="none" aria-hidden="true">
      <g class="silence" class.slight={not @is_today and @silence.total() < little_silence}>
        <Bars track={@silence}/>
      </g>
      <g class="lit"><Bars track={day.entries[keeper.chosen].lit}/></g>
      <Songs day={day}/>
      if @is_today { <path class="now" d="M {until} -0.2 V 1.2"/> }
    </svg>
    <span class="total" class.whole={@song == day_length}>{length_text(@song)}</span>
  </div>
}

// The chosen cage is drawn last, so that nothing hides it. Pressing a bar is only a shortcut for
// the cage's own button.
view Songs(day: Day) {
  for step in 1..=cage_count {
    place = (keeper.chosen + step) % cage_count
    <g
      class="sung cage-{place}"
      class.chosen={place == keeper.chosen}
      role="presentation"
      on.click={keeper.choose(place)}
    >
      <Bars track={day.entries[place].sung}/>
    </g>
  }
}

view Bars(track: Track) {
  for stretch in track.stretches key stretch.from {
    <rect x={stretch.from} width={stretch.length()} height="1"/>
  }
}
