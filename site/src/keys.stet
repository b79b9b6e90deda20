// The keyboard's shortcuts.
import widgets/shortcuts { Command, Listener }
import ./keeper
import ./moves
import ./playback
import ./rules/logbook { cage_count }
import ./saving

pub type Shortcut = listen | skip | mute | next_cage | previous_cage

pub live commands = [
  Command { id: Shortcut.listen, label: "Listen or pause", keys: "l" },
  Command { id: Shortcut.skip, label: "Skip to midnight", keys: "s" },
  Command { id: Shortcut.mute, label: "Mute", keys: "m" },
  Command { id: Shortcut.previous_cage, label: "Previous cage", keys: "j" },
  Command { id: Shortcut.next_cage, label: "Next cage", keys: "k" },
]

var listener = Listener()

pub fn press(event: KeyEvent) {
  // A key that's being held lets no time pass, saves no move, and doesn't switch the time or the
  // sound on or off.
  claim never uses moves.pass_minutes except [act_once]
  claim never uses saving.save except [act_once]
  claim never uses playback.toggle except [act_once]
  claim never uses playback.toggle_mute except [act_once]

  shortcut = @listener.press(event, @commands) else return
  match shortcut {
    :next_cage => keeper.choose((keeper.chosen + 1) % cage_count)
    :previous_cage => keeper.choose((keeper.chosen + cage_count - 1) % cage_count)
    else => if not event.repeat { act_once(shortcut, event) }
  }
}

fn act_once(shortcut: Shortcut, event: KeyEvent) {
  proved require not event.repeat

  match shortcut {
    :listen => playback.toggle()
    :skip => moves.skip_to_midnight()
    :mute => playback.toggle_mute()
    :next_cage | :previous_cage => {}
  }
}
