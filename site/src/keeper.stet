// The game as this tab has it, and the chosen cage. moves.stet and tabs.stet change the game.
import ./rules/forecast { Forecast }
import ./rules/game { Game }
import ./rules/opening { opening_watch }
import ./rules/watch { Place }
import ./saving

pub var game = saving.load() else new_game()

// This isn't a live value, which would be worked out again for every minute that passes.
pub var forecast = Forecast(@game.watch)

// The cage whose controls are showing.
pub var chosen: Place = 0

pub live game_id = @game.id
pub live watch = @game.watch
pub live shelf = @game.shelf
pub live nursery = @game.nursery
pub live names = @game.names
pub live notebook = @game.notebook
pub live today = @game.today()
pub live insects = @watch.cages.map(cage => cage.singer.insect)

pub fn new_game() -> Game { Game { watch: opening_watch(), id: new_seed() } }

pub fn new_seed() -> Int { Random.below(1_000_000_000) }

pub fn choose(place: Place) { @chosen = place }

pub fn replace_game(take next: Game) {
  if next.watch != @watch { @forecast = Forecast(next.watch) }
  @game = next
}

// `later` is this game after some time has passed, which changes the forecast only at midnight.
// Returns whether it's a new day.
pub fn run_on_to(take later: Game) -> ignorable Bool {
  is_new_day = later.today() != @today
  if is_new_day { replace_game(later) } else { @game = later }
  is_new_day
}
