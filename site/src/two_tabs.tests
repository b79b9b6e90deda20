// The keeper goes back and forth between two tabs, and the one that was used last is in charge.
import test_tabs { BrowserTab, css, open_tab, wait }
import ./sound/quiet { QuietSpeaker }
import ./sound/speaker { Speaker }

with test_tabs, Speaker = QuietSpeaker {}

// Some of these leave the game just as it was, which counts as using a tab all the same.
type Use = listen_or_pause | skip | open_shade | draw_shade | start_over

// A tab that's listening saves every five seconds, so the next step may come before or after that.
type Seconds = Int where 0 <= it <= 6
data Step { is_in_first: Bool, use: Use, then_wait: Seconds }
type Steps = List<Step> where it.size <= 6

fn use_tab(tab: BrowserTab, use: Use) {
  match use {
    :listen_or_pause => tab.click(css(".play"))
    :skip => tab.click("Skip to midnight")
    :open_shade => tab.click("Leave open")
    :draw_shade => tab.click("Keep drawn")
    :start_over => {
      tab.click("Start over…")
      tab.click("Start over")
    }
  }
}

fn is_listening(tab: BrowserTab) -> Bool { tab.texts(css(".play")) == ["Pause"] }

fn game_shown(tab: BrowserTab) -> List<Text> { tab.texts(css(".time, .setting, .total")) }

test "only the tab that was used last goes on listening, and the other shows its game" (
  first_is_listening: Bool,
  steps: Steps,
) {
  set_time_limit(120s)
  tabs = [open_tab("/"), open_tab("/")]
  var listener: Int? = none
  if first_is_listening {
    tabs[0].click("Listen")
    listener = 0
  }

  for step in steps {
    used = if step.is_in_first { 0 } else { 1 }
    goes_on = match step.use {
      :listen_or_pause => listener != used
      :start_over => false
      :skip | :open_shade | :draw_shade => listener == used
    }

    listener = if goes_on { used } else { none }
    use_tab(tabs[used], step.use)
    game = game_shown(tabs[used])
    expect game_shown(tabs[1 - used]) == game

    wait(1s * step.then_wait)
    expect is_listening(tabs[used]) == goes_on and not is_listening(tabs[1 - used])
    expect goes_on or tabs.all(tab => game_shown(tab) == game)
  }
}
