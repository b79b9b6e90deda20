// The keyboard's shortcuts.
import widgets/shortcuts { Command, Listener }
import ./keeper
import ./moves
import ./playback
import ./rules/logbook { cage_count }
import ./saving

pub type Control = listen | skip | mute

// A held key works its control only once, but goes on stepping through the cages.
pub type Shortcut = once(Control) | step(cages: Int)

pub live commands = [
  Command { id: Shortcut.once(:listen), label: "Listen or pause", keys: "l" },
  Command { id: Shortcut.once(:skip), label: "Skip to midnight", keys: "s" },
  Command { id: Shortcut.once(:mute), label: "Mute", keys: "m" },
  Command { id: Shortcut.step(-1), label: "Previous cage", keys: "j" },
  Command { id: Shortcut.step(1), label: "Next cage", keys: "k" },
]

var listener = Listener()

pub fn press(event: KeyEvent) {
  // A key that's being held lets no time pass, saves no move, and doesn't switch the time or the
  // sound on or off. That's proved in two halves: here, that a press does those things only through
  // `act_once`, and there, that it's never given a repeat.
  //
  // One claim, `if event.repeat { … never called }`, would be plainer, but the prover won't try it.
  // Reading the save can run an `on.` handler, so it supposes that any other might run too.
  claim never uses moves.pass_minutes except [act_once]
  claim never uses saving.save except [act_once]
  claim never uses playback.toggle except [act_once]
  claim never uses playback.toggle_mute except [act_once]

  shortcut = @listener.press(event, @commands) else return
  match shortcut {
    :once(control) => if not event.repeat { act_once(control, event) }
    :step(cages) => keeper.choose((keeper.chosen + cages).floor_mod(cage_count))
  }
}

fn act_once(control: Control, event: KeyEvent) {
  // This is the second half of the rule in `press`, and all that `event` is here for.
  proved require not event.repeat

  match control {
    :listen => playback.toggle()
    :skip => moves.skip_to_midnight()
    :mute => playback.toggle_mute()
  }
}
