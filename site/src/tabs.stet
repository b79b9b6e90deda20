// Follows what other tabs do to the game. Only one tab is in charge, so one that follows stops.
import ./keeper
import ./playback
import ./saving

// What a move takes on trust from the screen, which may be behind another tab.
pub type Reliance =
  // The move makes sense in any game, or the rules check it against the latest. So it is with time,
  // a new game, a name and a yes to a question.
  | nothing
  // A control changes one figure of the chosen cage's light, and passes on the rest as it was
  // shown.
  | chosen_light
  // An insect is moved without a question, so the keeper has only the screen to go by.
  | last_save

// Word from another tab comes late, and never to a tab that's asleep, so this goes and looks.
// Returns false if what's relied on has changed. Either way, this tab then has the latest game.
pub fn catch_up(relies_on: Reliance) -> ignorable Bool {
  match relies_on {
    :nothing => {
      follow_storage()
      true
    }
    :chosen_light => {
      shown = copy keeper.watch.cages[keeper.chosen].lighting
      follow_storage()
      keeper.watch.cages[keeper.chosen].lighting == shown
    }
    :last_save => {
      shown = copy saving.last_save
      follow_storage()
      saving.last_save == shown
    }
  }
}

fn follow_storage() {
  saving.read_again()
  follow_listening()
}

pub fn follow_save() {
  playback.stop()
  keeper.replace_game(saving.load() else return)
}

pub fn follow_listening() {
  var was_behind = false
  keeper.run_on(game => was_behind = saving.apply_listening(edit game))
  if was_behind { playback.stop() }
}
