// The bar along the top, with the time and the controls that make it pass.
import icons { Icon }
import ../keeper
import ../moves
import ../news
import ../playback { Pace }
import ../rules/hours { time_text }

pub view Transport() {
  <header class="transport">
    <div class="masthead" class.has-news={not news.bulletin.is_empty()}>
      <hgroup>
        <h1>"The Cricket Night Watch"</h1>
        <p>"Breed singing insects, and nudge their clocks until song covers the whole day."</p>
      </hgroup>
      <p class="bulletin" role="status">{news.bulletin}</p>
    </div>
    <p class="time" role="timer">
      <span>"Day {keeper.watch.today.number} "</span>
      <b>{time_text(keeper.watch.minute)}</b>
    </p>
    <button class="primary play" on.click={playback.toggle()}>
      if playback.is_playing {
        <Icon name={icons.pause}/>
        "Pause"
      } else {
        <Icon name={icons.play}/>
        "Listen"
      }
    </button>
    <div class="pace">
      <div class="segmented" role="group" aria-label="Days a minute">
        for pace in Pace.all {
          <button
            aria-label="{pace.days_a_minute.with_noun("day", "days")} a minute"
            aria-pressed={pace == playback.pace}
            on.click={playback.set_pace(pace)}
          >
            "{pace.days_a_minute}"
          </button>
        }
      </div>
      <small aria-hidden="true">"days a minute"</small>
    </div>
    <button class="ghost" aria-label="Skip to midnight" on.click={moves.skip_to_midnight()}>
      <Icon name={icons.skip_forward}/>
      <span>"Skip to midnight"</span>
    </button>
    <button
      class="ghost icon"
      aria-label="Mute"
      aria-pressed={playback.is_muted}
      on.click={playback.toggle_mute()}
    >
      <Icon name={if playback.is_muted { icons.volume_x } else { icons.volume_2 }}/>
    </button>
  </header>
}
