// The keeper's aims: the next one above the chart, and all of them in the notebook.
import icons { Icon }
import widgets/dialog
import ../keeper
import ../moves
import ../rules/aims { Aim, Notebook }
import ../rules/hours { length_text }

table advice(aim: Aim) -> Str {
  :steady           => "Press Listen. A song that slants across the chart is drifting: choose its cage, and hang the lamp where light pulls the other way."
  :eighteen_hours   => "Songs that overlap are wasted. Draw a shade, and lead that singer into a silence with its lamp."
  :home_bred        => "Wild songs are too short to fill a day. Pair two singers in the nursery below, and cage the best of their young."
  :twenty_two_hours => "Keep breeding for long songs. A clock that's close to 24 hours can be held with less lamplight."
  :whole_day        => "Six songs of over four hours can meet end to end. Close the last gaps, from midnight to midnight."
  :week             => "Every minute of a day was sung. Now keep it so for seven days running."
  :dark_week        => "Draw every shade and put out every lamp. Only well-bred clocks can keep the watch by themselves."
}

pub view NextAim() {
  <section class="next-aim" class.kept={keeper.notebook.run > 0} aria-label="Next aim">
    <p>
      if keeper.notebook.next_aim() is some(aim) {
        <b>"{aim.title}. "</b>
        {advice(aim)}
      } else {
        <b>"The watch keeps itself. "</b>
        "You've reached every aim. Stay and listen for as long as you like."
      }
    </p>
    <p class="record">{record_text(keeper.notebook)}</p>
  </section>
}

fn record_text(notebook: Notebook) -> Text {
  run = "Unbroken for {notebook.run.with_noun("day", "days")}"
  if notebook.dark_run > 0 { return "{run}, {notebook.dark_run} in the dark" }
  if notebook.run > 0 { return run }
  if notebook.best > 0 { "Your best day: {length_text(notebook.best)}" } else { "" }
}

pub view Aims() {
  <section class="panel aims" aria-label="Aims">
    <h2>"Aims"</h2>
    <ol>
      for aim in Aim.all {
        day = keeper.notebook.day_of(aim)
        <li class.reached={day is not none}>
          <Icon name={if day is none { icons.circle } else { icons.circle_check }}/>
          <span>{aim.title}</span>
          if day is some(number) { <small>" day {number}"</small> }
        </li>
      }
    </ol>
    <button class="small ghost" on.click={start_over()}>"Start over…"</button>
  </section>
}

action start_over() {
  skip if running

  detail = "Your singers, your chart and your aims will be gone for good."
  if await dialog.confirm(
    "Start over?",
    detail: detail,
    accept: "Start over",
    is_destructive: true,
  ) {
    moves.start_over()
  }
}
