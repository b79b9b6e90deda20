// The pencil beside an insect, and the dialog in which the keeper gives it a name.
import icons { Icon }
import widgets/dialog { Dialog }
import ../keeper
import ../moves
import ../rules/game { Refusal }
import ../rules/insect { Insect }
import ../rules/names { longest_name }

// Another tab may move the insect or start over while the dialog is open, so this isn't a place.
data Subject { insect: Insect, game_id: Int }

var subject: Subject? = none

pub view RenameButton(insect: Insect) {
  <button
    class="small ghost icon"
    title="Rename"
    aria-label="Rename {keeper.names.of(insect)}"
    on.click={@subject = Subject { insect, game_id: keeper.game_id }}
  >
    <Icon name={icons.pencil}/>
  </button>
}

pub view RenameDialog() {
  if @subject is some(subject) {
    <NameForm insect={subject.insect} game_id={subject.game_id} on.close={@subject = none}/>
  }
}

view NameForm(insect: Insect, game_id: Int, on.close) {
  var typed = keeper.names.of(insect)
  var refusal: Refusal? = none

  fn accept() {
    moves.rename(game_id, insect, @typed) catch why {
      @refusal = why
      Window.focus("new-name")
      return
    }

    on.close()
  }

  <Dialog aria-labelledby="renaming" on.close={on.close()}>
    <h2 id="renaming">"Rename {keeper.names.of(insect)}"</h2>
    <form on.submit={accept()}>
      <label>
        "Name"
        <input
          id="new-name"
          autofocus
          autocomplete="off"
          spellcheck="false"
          aria-invalid={@refusal is not none}
          aria-describedby="refusal"
          value={edit @typed}
          on.input={@refusal = none}
        />
      </label>
      <p id="refusal" class="danger" role="alert">
        if @refusal is some(why) { {reason(why)} }
      </p>
      <footer>
        <button type="button" on.click={on.close()}>"Cancel"</button>
        <button class="primary">"Rename"</button>
      </footer>
    </form>
  </Dialog>
}

fn reason(refusal: Refusal) -> Text {
  match refusal {
    :blank => "A name needs at least one character that can be seen."
    :too_long => "A name can have at most {longest_name} characters."
    :steers_writing => "That name has a hidden character that changes the direction of writing."
    :in_use => "Another insect already has that name."
    :promised_to_egg => "An egg in the nursery is going to hatch with that name."
    :not_here => "Another tab has changed the game, and this insect is no longer in it."
  }
}
