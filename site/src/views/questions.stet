// The three moves that can set an insect free, each of which first asks the keeper.
import widgets/dialog
import ../keeper
import ../moves
import ../rules/insect { Insect }
import ../rules/nursery { Source }
import ../rules/question { Question }
import ../rules/shelf { Jar }
import ../rules/watch { Place }
import ./words

pub action lay_clutch(source: Source) {
  skip if running

  question = keeper.game.question_about(keeper.nursery.tray(source.kind()).young)
  why = "The new clutch needs the tray, and a nymph that goes free is gone for good."
  if question.freed.is_empty() or await is_agreed(question, why) {
    moves.lay_clutch(question, source)
  }
}

pub action move_in(nymph: Insect, place: Place) {
  skip if running

  if not keeper.shelf.is_full() { return moves.move_in(nymph, place) }
  question = keeper.game.question_about([keeper.insects[place]])
  why = "{keeper.names.of(nymph)} needs the cage, and the shelf is full. "
    + "A singer that goes free is gone for good."
  if await is_agreed(question, why) { moves.free_from_cage(question, place, nymph) }
}

pub action free_from_jar(insect: Insect, jar: Jar) {
  skip if running

  question = keeper.game.question_about([insect])
  why = "That empties jar {jar + 1}, and an insect that goes free is gone for good."
  if await is_agreed(question, why) { moves.free_from_jar(question, jar) }
}

fn is_agreed(question: Question, why: Str) -> Bool {
  title = words.ask_to_free(question.names())
  await dialog.confirm(title, detail: why, accept: "Set free", is_destructive: true)
}
