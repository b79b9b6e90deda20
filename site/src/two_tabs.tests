// The keeper goes back and forth between two tabs, and the one that was used last is in charge.
import test_tabs { BrowserTab, css, open_tab, wait }
import ./sound/quiet { QuietSpeaker }
import ./sound/speaker { Speaker }

with test_tabs, Speaker = QuietSpeaker {}

// Some of these leave the game just as it was, which counts as using a tab all the same.
type Use = listen_or_pause | skip | open_shade | draw_shade | start_over

fn use_tab(tab: BrowserTab, use: Use) {
  match use {
    :listen_or_pause => tab.click(css(".play"))
    :skip => tab.click("Skip to midnight")
    :open_shade => tab.click("Leave open")
    :draw_shade => tab.click("Keep drawn")
    :start_over => {
      tab.click("Start over…")
      tab.click("Start over")
    }
  }
}

fn is_listening(tab: BrowserTab) -> Bool { tab.texts(css(".play")) == ["Pause"] }

fn game_shown(tab: BrowserTab) -> List<Text> { tab.texts(css(".time, .setting, .total")) }

test "only the tab that was used last goes on listening, and the other shows its game" {
  set_time_limit(120s)
  (used, other) = (open_tab("/"), open_tab("/"))
  listener = each(some(used), some(other), none)
  if listener is some(tab) {
    tab.click("Listen")

    // This is either before its first save, or after it.
    wait(each(1s, 5200ms))
  }

  use = Use.all[each(0..Use.all.size)]
  goes_on = match use {
    :listen_or_pause => listener != used
    :start_over => false
    :skip | :open_shade | :draw_shade => listener == used
  }

  use_tab(used, use)
  game = game_shown(used)
  expect game_shown(other) == game and not is_listening(other)

  wait(5200ms)
  expect is_listening(used) == goes_on and not is_listening(other)
  expect goes_on or game_shown(used) == game and game_shown(other) == game
}
