// Makes time pass at the pace that the keeper has chosen, and plays whoever is singing.
import ./keeper
import ./moves
import ./rules/hours { day_length }
import ./rules/watch { Watch }
import ./sound/speaker { Speaker, Voice }

pub table Pace | days_a_minute: Int {
  listen       | 1
  brisk        | 6
  rush         | 30
}

// After the computer has slept, the watch goes on from where it was.
const longest_gap = 2s

pub var is_playing = false
pub var pace = Pace.listen
pub var is_muted = false

live heard = if @is_playing and not @is_muted { voices(keeper.watch) } else { [] }

pub fn toggle() {
  Speaker.wake()

  // Catching up with another tab stops this one, and that mustn't turn a Pause into a Listen.
  will_play = not @is_playing
  moves.take_over()
  @is_playing = will_play
}

pub fn stop() { @is_playing = false }

pub fn toggle_mute() { @is_muted = not @is_muted }

pub fn set_pace(chosen: Pace) { @pace = chosen }

// This uses a timer and not frames, so that the song goes on while its tab is in the background.
task keep_time {
  run while @is_playing

  var last = Clock.monotonic()

  // Real time earns time on the watch, and what's left over from whole minutes is carried.
  var earned = 0s
  loop {
    await sleep(40ms)
    now = Clock.monotonic()
    earned += min(now - last, longest_gap) * @pace.days_a_minute * day_length
    last = now
    moves.listen(earned / 1m)
    earned -= earned.round_down(1m)
  }
}

task sound_the_singers {
  restart on @heard

  Speaker.play(@heard)
}

fn voices(watch: Watch) -> List<Voice> {
  // These are the cages that the logbook is about to mark, each in its own singer's voice.
  claim every place, cage in watch.cages {
    result.any(voice => voice.place == place) == cage.sings(watch.minute)
  }

  claim every voice in result {
    voice.kind == watch.cages[voice.place].singer.insect.kind
      and voice.note == watch.cages[voice.place].singer.insect.genes.note
  }

  var singing = List<Voice>()
  for place, cage in watch.cages {
    insect = cage.singer.insect
    if cage.sings(watch.minute) {
      singing.push(Voice { place, kind: insect.kind, note: insect.genes.note })
    }
  }

  singing
}
