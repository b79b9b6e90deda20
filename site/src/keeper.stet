// The game as this tab has it, and the chosen cage. moves.stet and tabs.stet change the game.
import ./rules/forecast { Forecast }
import ./rules/game { Game }
import ./rules/opening { opening_watch }
import ./rules/watch { Place }
import ./saving

pub var game = saving.load() else new_game()

// This isn't a live value, which would be worked out again for every minute that passes.
pub var forecast = Forecast(@game.watch)

// The cage whose controls are showing.
pub var chosen: Place = 0

pub live game_id = @game.id
pub live watch = @game.watch
pub live shelf = @game.shelf
pub live nursery = @game.nursery
pub live names = @game.names
pub live notebook = @game.notebook
pub live today = @game.today()
pub live insects = @watch.cages.map(cage => cage.singer.insect)

pub fn new_game() -> Game { Game { watch: opening_watch(), id: new_seed() } }

pub fn new_seed() -> Int { Random.below(1_000_000_000) }

pub fn choose(place: Place) { @chosen = place }

pub fn replace_game(take other: Game) {
  @game = other
  refresh_forecast()
}

// This edits the game in place, since a copy would take in all eight weeks of the logbook. So
// `make_change` can't read a var, and has to be given what it needs in locals.
pub fn change<R, E>(make_change: fn(edit Game) -> R fails E) -> R fails E {
  // The time and the cages are all that a forecast is made from.
  before = (@today, @watch.minute, copy @watch.cages)
  outcome = make_change(edit @game)
  if (@today, @watch.minute, @watch.cages) != before { refresh_forecast() }
  outcome
}

// This is for a change that only lets time pass, which alters the forecast only at midnight.
// Returns whether it's a new day.
pub fn run_on(pass_time: fn(edit Game)) -> ignorable Bool {
  first_day = @today
  pass_time(edit @game)
  if @today != first_day { refresh_forecast() }
  @today != first_day
}

fn refresh_forecast() { @forecast = Forecast(@watch) }
