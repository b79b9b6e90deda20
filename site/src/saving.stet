// Keeps the game in the browser. Each move saves all of it. Listening never does, since it would
// save over another tab's move, so how far it has got is stored beside the save.
import json
import storage
import widgets/toasts
import ./rules/game { Game }
import ./rules/hours { day_length }
import ./tabs

const listening_prefix = "night-watch-listening/"

live saved = storage.slot<Game?>("night-watch", none, on.outside_change: tabs.follow_save())
live other_listener = storage.watch(listening_prefix, on.outside_change: tabs.follow_listening())

// Whether the keeper has been told, since the last save, that the browser's storage is failing.
var has_warned = false

// At the next save, the slot copies what it couldn't read to "night-watch.unread".
task tell_of_unreadable_game {
  if @saved.is_unreadable {
    notice = "Your saved game couldn't be read, so this is a new one."
    toasts.show(notice, kind: :warning, duration: 0s)
  }
}

// The last save that this tab made or has heard of.
pub fn last_save() -> Game? { @saved.value }

// If another tab has saved since, this runs `tabs.follow_save` before it returns.
pub fn read_again() { @saved.read_again() }

// The last save, with any listening since.
pub fn load() -> Game? {
  game = try last_save()
  with_later_listening(game) else game
}

// Counts the save in the game itself, so that even one that changes nothing else can be told from
// the last.
pub fn save(edit game: Game) {
  game.saves = game.saves +% 1
  @saved.set(game)
  if not @saved.has_failed { forget_listening() }
  @has_warned = @saved.has_failed
}

// Each save has keys of its own, so a tab that listens on from an old save writes over nothing that
// was done since.
fn listening_key(game: Game, part: Str) -> Text {
  "{listening_prefix}{game.id}/{game.saves}/{part}"
}

pub fn note_listening(game: Game, is_new_day: Bool) {
  if store_listening(game, is_new_day) or @has_warned { return }
  @has_warned = true
  toasts.show("What you're listening to couldn't be saved on this device.", kind: :warning)
}

// Time always does the same to a game, so between midnights it's enough to store the time. Returns
// false if the browser refused.
fn store_listening(game: Game, is_new_day: Bool) -> Bool {
  if is_new_day and not Storage.set(:local, listening_key(game, "game"), json.encode(game)) {
    return false
  }

  time = game.today() * day_length + game.watch.minute
  Storage.set(:local, listening_key(game, "time"), "{time}")
}

// The game, run on to where it was last heard. Returns none if it's that far already.
pub fn with_later_listening(game: Game) -> Game? {
  time = try Storage.get(:local, listening_key(game, "time"))?.to_int()
  (day, minute) = (time / day_length, time % day_length)
  if (day, minute) <= (game.today(), game.watch.minute) { return none }
  var later = game
  if day > game.today() {
    later = try json.try_decode<Game>(try Storage.get(:local, listening_key(game, "game")))
    if later.today() <= game.today() { return none }
  }

  if day == later.today() { later.pass_minutes(minute - later.watch.minute) }
  later
}

fn forget_listening() {
  for stored in Storage.keys(:local) {
    if stored.starts_with(listening_prefix) { _ = Storage.set(:local, stored, none) }
  }
}
