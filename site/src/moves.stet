// Everything that the keeper can do to the game. A move begins with `tabs.catch_up`, whose Reliance
// says what it does in a tab that's behind. It's then made through `keeper.change`, which sees to
// the forecast, and ends with `saving.save`. A new one is also listed in app.stet's claim about
// `keeper.change`, and in `Move` in rules/dark_cage.stet and tabs.tests.
import widgets/toasts
import ./keeper
import ./news
import ./playback
import ./rules/forecast { Forecast }
import ./rules/game { Game }
import ./rules/hours { day_length }
import ./rules/insect { Insect }
import ./rules/lighting { Setting }
import ./rules/nursery { Source }
import ./rules/opening { opening_watch }
import ./rules/question { Question }
import ./rules/shelf { Jar, Shelf }
import ./rules/watch { Place, Watch }
import ./saving
import ./tabs { Reliance }

fn refuse(reason: Str) { toasts.show(reason, kind: :warning) }

// Any other tab pauses.
pub fn take_over() {
  tabs.catch_up(:nothing)
  saving.save()
}

pub fn start_over() {
  tabs.catch_up(:nothing)
  playback.stop()
  keeper.replace_game(keeper.new_game())
  keeper.choose(0)
  news.clear()
  saving.save()
}

// This is one step of listening, and not a move.
pub fn listen(count: Int) {
  proved require count <= day_length

  // No look at the storage can rule out that another tab has just saved, so this mustn't.
  claim never uses saving.save

  tabs.catch_up(:nothing)
  if not playback.is_playing { return }
  is_new_day = pass_minutes(count)
  saving.note_listening(is_new_day)
}

pub fn skip_to_midnight() {
  tabs.catch_up(:nothing)
  _ = pass_minutes(day_length - keeper.watch.minute)
  saving.save()
}

// Returns whether it's a new day.
fn pass_minutes(count: Int) -> Bool {
  proved require count <= day_length

  // The page lets just that many minutes pass. It doesn't begin a new watch, move a singer in or
  // set a light.
  claim Game.pass_minutes.calls.size == 1
  claim before Game.pass_minutes(_, minutes) { minutes == count }
  claim never uses Watch.pass_minute except [Game.pass_minutes, Forecast.new, opening_watch]
  claim Watch.new never called
  claim never uses Watch.move_in
  claim never uses Shelf.put
  claim never uses Watch.set_shade
  claim never uses Watch.set_lamp

  is_new_day = keeper.run_on(game => game.pass_minutes(count))
  if is_new_day { news.tell_of_new_day(keeper.game) }
  is_new_day
}

pub fn set_light(setting: Setting) {
  if not tabs.catch_up(:chosen_light) {
    return refuse("Another tab has changed this cage's light, so it wasn't set.")
  }

  place = keeper.chosen
  keeper.change(game => game.watch.set_light(place, setting))
  saving.save()
}

// Fails with a Refusal if the name can't be taken.
pub fn rename(game_id: Int, insect: Insect, typed: Str) {
  tabs.catch_up(:nothing)
  old_name = keeper.names.of(insect)
  keeper.change(game => game.rename(game_id, insect, typed))
  if keeper.names.of(insect) != old_name { news.clear_if_about(old_name) }
  saving.save()
}

pub fn lay_clutch(agreed: Question, source: Source) {
  tabs.catch_up(:nothing)
  if not keeper.change(game => game.lay_clutch(agreed, source, keeper.new_seed())) {
    return refuse("The tray or the mates have changed, so no eggs were laid and nobody went free.")
  }

  saving.save()
}

pub fn shelve(nymph: Insect) {
  jar = keeper.shelf.first_empty() else return
  if not move_insects(:last_save, game => game.shelve(nymph)) { return }
  news.tell("{keeper.names.of(nymph)} goes to jar {jar + 1}.")
}

pub fn move_in(nymph: Insect, place: Place) {
  jar = keeper.shelf.first_empty() else return
  replace_singer(place, jar, game => game.move_in(nymph, place))
}

pub fn swap(jar: Jar, place: Place) {
  if keeper.shelf.jars[jar] is none { return }
  replace_singer(place, jar, game => game.swap(jar, place))
}

pub fn free_from_cage(agreed: Question, place: Place, nymph: Insect) {
  if not move_insects(:nothing, game => game.free_from_cage(agreed, place, nymph)) { return }
  show_newcomer(place, "{agreed.freed[0].name} goes free")
}

pub fn free_from_jar(agreed: Question, jar: Jar) {
  if not move_insects(:nothing, game => game.free_from_jar(agreed, jar)) { return }
  news.tell("{agreed.freed[0].name} goes free.")
}

// `move` puts a newcomer in the cage, and the cage's singer in the jar.
fn replace_singer(place: Place, jar: Jar, move: fn(edit Game) -> Bool) {
  leaving = keeper.names.of(keeper.insects[place])
  if move_insects(:last_save, move) { show_newcomer(place, "{leaving} goes to jar {jar + 1}") }
}

// Makes one of the rules' moves and returns true, or else says that it was refused.
fn move_insects(relies_on: Reliance, move: fn(edit Game) -> Bool) -> Bool {
  if not (tabs.catch_up(relies_on) and keeper.change(move)) {
    refuse("Another tab has changed the game, so nobody was moved and nobody went free.")
    return false
  }

  saving.save()
  true
}

fn show_newcomer(place: Place, departure: Str) {
  newcomer = keeper.names.of(keeper.insects[place])
  news.tell("{newcomer} moves into cage {place + 1}, and {departure}.")
  keeper.choose(place)
}
