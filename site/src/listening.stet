// How far listening has taken the game since it was last saved. Each save has keys of its own for
// that, so a tab that listens on from an old save writes over nothing that was done since.
import json
import ./rules/game { Game }
import ./rules/hours { day_length }

pub const prefix = "night-watch-listening/"

fn key(game: Game, part: Str) -> Text { "{prefix}{game.id}/{game.saves}/{part}" }

// Time always does the same to a game, so between midnights it's enough to store the time. Returns
// false if the browser refused.
pub fn note(game: Game, is_new_day: Bool) -> Bool {
  if is_new_day and not Storage.set(:local, key(game, "game"), json.encode(game)) { return false }
  Storage.set(:local, key(game, "time"), "{game.today() * day_length + game.watch.minute}")
}

// Runs a game on to where it was last heard. Returns false if it's that far already.
pub fn follow(edit game: Game) -> Bool {
  time = Storage.get(:local, key(game, "time"))?.to_int() else return false
  (day, minute) = (time / day_length, time % day_length)
  if (day, minute) <= (game.today(), game.watch.minute) { return false }
  if day > game.today() {
    later = json.try_decode<Game>(Storage.get(:local, key(game, "game")) else "") else return false
    if later.today() <= game.today() { return false }
    game = later
  }

  if day == game.today() { game.pass_minutes(minute - game.watch.minute) }
  true
}

pub fn forget() {
  for stored in Storage.keys(:local) {
    if stored.starts_with(prefix) { _ = Storage.set(:local, stored, none) }
  }
}
