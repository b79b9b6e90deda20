// The game's state, and everything that the keeper can do to it.
import widgets/toasts
import ./news
import ./playback
import ./rules/forecast { Forecast }
import ./rules/game { Game }
import ./rules/hours { day_length }
import ./rules/insect { Insect }
import ./rules/lighting { Setting }
import ./rules/nursery { Source }
import ./rules/opening { opening_watch }
import ./rules/question { Question }
import ./rules/shelf { Jar, Shelf }
import ./rules/watch { Place, Watch }
import ./saving

var game = saving.load() else new_game()

// This isn't a live value, which would be worked out again for every minute that passes. It only
// changes at midnight, and when the keeper does something.
pub var forecast = Forecast(@game.watch)

// The cage whose controls are showing.
pub var chosen: Place = 0

pub live game_id = @game.id
pub live watch = @game.watch
pub live shelf = @game.shelf
pub live nursery = @game.nursery
pub live names = @game.names
pub live notebook = @game.notebook
pub live today = @game.today()
pub live insects = @watch.cages.map(each_cage => each_cage.singer.insect)

fn new_game() -> Game { Game { watch: opening_watch(), id: new_seed() } }

// Word from another tab comes late, and never to a tab that's asleep.
fn catch_up() {
  saving.read_again()
  follow_listening()
}

// Only one tab is in charge, so this one stops.
pub fn follow_save() {
  playback.stop()
  @game = saving.load() else return
  @forecast = Forecast(@watch)
}

pub fn follow_listening() {
  first_day = @today
  @game = saving.with_later_listening(@game) else return
  playback.stop()
  if @today != first_day { @forecast = Forecast(@watch) }
}

fn save() {
  var counted = @game
  saving.save(edit counted)
  @game = counted
}

// Any other tab pauses.
pub fn take_over() {
  catch_up()
  save()
}

pub fn start_over() {
  catch_up()
  playback.stop()
  @game = new_game()
  @chosen = 0
  news.clear()
  after_change()
}

pub fn choose(place: Place) { @chosen = place }

pub fn listen(count: Int) {
  proved require count <= day_length

  // No look at the storage can rule out that another tab has just saved, so this mustn't.
  claim never uses save

  catch_up()
  if not playback.is_playing { return }
  first_day = @today
  pass_minutes(count)
  saving.note_listening(@game, @today != first_day)
}

pub fn skip_to_midnight() {
  catch_up()
  pass_minutes(day_length - @watch.minute)
  save()
}

fn pass_minutes(count: Int) {
  proved require count <= day_length

  // The page lets just that many minutes pass. It doesn't begin a new watch, move a singer in or
  // set a light.
  claim Game.pass_minutes.calls.size == 1
  claim before Game.pass_minutes(_, minutes) { minutes == count }
  claim never uses Watch.pass_minute except [Game.pass_minutes, Forecast.new, opening_watch]
  claim Watch.new never called
  claim never uses Watch.move_in
  claim never uses Shelf.put
  claim never uses Watch.set_shade
  claim never uses Watch.set_lamp

  first_day = @today
  @game.pass_minutes(count)
  if @today == first_day { return }
  news.tell_of_new_day(@game)
  @forecast = Forecast(@watch)
}

pub fn set_light(setting: Setting) {
  // A control changes one figure of the light that it shows, and passes on the rest as it was.
  shown = copy @watch.cages[@chosen].lighting
  catch_up()
  if @watch.cages[@chosen].lighting != shown {
    return toasts.show(
      "Another tab has changed this cage's light, so it wasn't set.",
      kind: :warning,
    )
  }

  @game.watch = @watch.with_setting(@chosen, setting)
  after_change()
}

// Time and other tabs go on while the question is open, so the game may not be as it was.
pub fn lay_clutch(agreed: Question, source: Source) {
  catch_up()
  if not @game.lay_clutch(agreed, source, new_seed()) {
    notice = "The tray or the mates have changed, so no eggs were laid and nobody went free."
    toasts.show(notice, kind: :warning)
    return
  }

  save()
}

fn new_seed() -> Int { Random.below(1_000_000_000) }

pub fn move_in(nymph: Insect, place: Place) {
  jar = @shelf.first_empty() else return
  leaving = @names.of(@insects[place])
  if not (is_up_to_date() and @game.move_in(nymph, place)) { return refuse_move() }
  news.tell("{@names.of(nymph)} moves into cage {place + 1}, and {leaving} goes to jar {jar + 1}.")
  @chosen = place
  after_change()
}

pub fn swap(jar: Jar, place: Place) {
  arriving = @names.of(@shelf.jars[jar]?.singer.insect else return)
  leaving = @names.of(@insects[place])
  if not (is_up_to_date() and @game.swap(jar, place)) { return refuse_move() }
  news.tell("{arriving} moves into cage {place + 1}, and {leaving} goes to jar {jar + 1}.")
  @chosen = place
  after_change()
}

pub fn question_about(freed: [Insect]) -> Question { @game.question_about(freed) }

// As with a new clutch, the game may have changed while the question was open.
pub fn free_from_cage(agreed: Question, place: Place, nymph: Insect) {
  catch_up()
  if not @game.free_from_cage(agreed, place, nymph) { return refuse_move() }
  news.tell("{@names.of(nymph)} moves into cage {place + 1}, and {agreed.freed[0].name} goes free.")
  @chosen = place
  after_change()
}

pub fn free_from_jar(agreed: Question, jar: Jar) {
  catch_up()
  if not @game.free_from_jar(agreed, jar) { return refuse_move() }
  news.tell("{agreed.freed[0].name} goes free.")
  save()
}

pub fn shelve(nymph: Insect) {
  jar = @shelf.first_empty() else return
  if not (is_up_to_date() and @game.shelve(nymph)) { return refuse_move() }
  news.tell("{@names.of(nymph)} goes to jar {jar + 1}.")
  save()
}

// As with a question, the game may have changed while the name was being typed.
pub fn rename(game_id: Int, insect: Insect, typed: Str) {
  catch_up()
  old_name = @names.of(insect)
  @game.rename(game_id, insect, typed)
  if @names.of(insect) != old_name { news.clear_if_about(old_name) }
  save()
}

// A tab that was frozen may not have heard of another's moves, and mustn't save over them.
fn is_up_to_date() -> Bool {
  seen = saving.last_save()
  catch_up()
  saving.last_save() == seen
}

fn refuse_move() {
  notice = "Another tab has changed the game, so nobody was moved and nobody went free."
  toasts.show(notice, kind: :warning)
}

fn after_change() {
  @forecast = Forecast(@watch)
  save()
}
