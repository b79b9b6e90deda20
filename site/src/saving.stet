// Keeps the game in the browser. Each move saves all of it. Listening never does, since it would
// save over another tab's move, so how far it has got is stored beside the save.
import json
import storage
import widgets/toasts
import ./keeper
import ./rules/game { Game }
import ./rules/hours { day_length }
import ./tabs

const listening_prefix = "night-watch-listening/"

live saved = storage.slot<Game?>("night-watch", none, on.outside_change: tabs.follow_save())
live other_listener = storage.watch(listening_prefix, on.outside_change: tabs.follow_listening())

// The last save that this tab made or has heard of.
pub live last_save = @saved.value

// Whether the keeper has been told, since the last save, that the browser's storage is failing.
var has_warned = false

// At the next save, the slot copies what it couldn't read to "night-watch.unread".
task tell_of_unreadable_game {
  if @saved.is_unreadable {
    notice = "Your saved game couldn't be read, so this is a new one."
    toasts.show(notice, kind: :warning, duration: 0s)
  }
}

// If another tab has saved since, this runs `tabs.follow_save` before it returns.
pub fn read_again() { @saved.read_again() }

// The last save, with any listening since.
pub fn load() -> Game? {
  var game = try @last_save
  _ = apply_listening(edit game)
  game
}

pub fn save() {
  keeper.change(game => game.saves = game.saves +% 1)
  @saved.set(keeper.game)
  if not @saved.has_failed { forget_listening() }
  @has_warned = @saved.has_failed
}

// Each save has keys of its own, so a tab that listens on from an old save writes over nothing that
// was done since.
fn listening_key(game: Game, part: Str) -> Text {
  "{listening_prefix}{game.id}/{game.saves}/{part}"
}

pub fn note_listening(is_new_day: Bool) {
  if store_listening(keeper.game, is_new_day) or @has_warned { return }
  @has_warned = true
  toasts.show("What you're listening to couldn't be saved on this device.", kind: :warning)
}

// Time always does the same to a game, so between midnights it's enough to store the time. Returns
// false if the browser refused.
fn store_listening(game: Game, is_new_day: Bool) -> Bool {
  if is_new_day and not Storage.set(:local, listening_key(game, "game"), json.encode(game)) {
    return false
  }

  time = game.today() * day_length + game.watch.minute
  Storage.set(:local, listening_key(game, "time"), "{time}")
}

// Runs a game on to where it was last heard. Returns false if it's that far already.
pub fn apply_listening(edit game: Game) -> Bool {
  time = Storage.get(:local, listening_key(game, "time"))?.to_int() else return false
  (day, minute) = (time / day_length, time % day_length)
  if (day, minute) <= (game.today(), game.watch.minute) { return false }
  if day > game.today() {
    stored = Storage.get(:local, listening_key(game, "game")) else return false
    later = json.try_decode<Game>(stored) else return false
    if later.today() <= game.today() { return false }
    game = later
  }

  if day == game.today() { game.pass_minutes(minute - game.watch.minute) }
  true
}

fn forget_listening() {
  for stored in Storage.keys(:local) {
    if stored.starts_with(listening_prefix) { _ = Storage.set(:local, stored, none) }
  }
}
