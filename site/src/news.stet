// Tells the keeper what has just happened.
import widgets/toasts
import ./rules/game { Game }
import ./rules/insect { Kind }

// The latest news, or nothing. A toast would cover the nursery, so this goes in the top bar.
pub var bulletin = ""

pub action tell(text: Text) {
  restart if running

  @bulletin = text
  await sleep(10s)
  @bulletin = ""
}

pub fn clear() { @bulletin = "" }

// News that has an insect's old name would now be of nobody.
pub fn clear_if_about(old_name: Str) {
  if @bulletin.contains(old_name) { clear() }
}

// The game has just passed one midnight.
pub fn tell_of_new_day(game: Game) {
  hatched = Kind.all.filter(kind => game.nursery.tray(kind).hatches_on == game.today())
  if not hatched.is_empty() {
    tell("The {hatched.map(kind => kind.name).join(" and ")} eggs have hatched in the nursery.")
  }

  for reached in game.notebook.reached {
    if reached.day >= game.today() - 1 {
      toasts.show("Aim reached: {reached.aim.title}", kind: :success)
    }
  }
}
