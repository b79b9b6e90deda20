import widgets/dialog
import widgets/toasts
import ./finger
import ./keeper
import ./keys
import ./moves
import ./preview
import ./rules/forecast { song_tomorrow_with }
import ./rules/game { Game }
import ./rules/names { Names }
import ./rules/nursery as nursery_rules { Nursery }
import ./rules/shelf as shelf_rules { Shelf }
import ./rules/watch { Watch }
import ./saving
import ./sound/speaker { Speaker, WebSpeaker }
import ./tabs
import ./views/cage_panel { CagePanel }
import ./views/cages { Cages }
import ./views/chart { Chart, ForecastChart }
import ./views/guide { Guide }
import ./views/lamp_rail { LampRail }
import ./views/notebook { Aims, NextAim }
import ./views/nursery { Trays }
import ./views/renaming { RenameDialog }
import ./views/shelf { Jars }
import ./views/transport { Transport }
import ./views/words

with Speaker = WebSpeaker {}

// Whatever lays a clutch, the nymphs in its tray are the very ones that the keeper has just been
// asked about, by the names that they still have, and the answer was yes.
claim before Nursery.pair(nursery, one, _, _, _, names) {
  freed = nursery.tray(one.kind).young
  freed.is_empty() or dialog.confirm(title: words.ask_to_free(names.of_each(freed))) returned true
}

claim before Nursery.gather(nursery, kind, _, _, names) {
  freed = nursery.tray(kind).young
  freed.is_empty() or dialog.confirm(title: words.ask_to_free(names.of_each(freed))) returned true
}

// Nor does an insect go free from a cage or a jar without a yes to a question that was about it.
claim before Game.free_from_cage(_, agreed, _, _) {
  dialog.confirm(title: words.ask_to_free(agreed.names())) returned true
}

claim before Game.free_from_jar(_, agreed, _) {
  dialog.confirm(title: words.ask_to_free(agreed.names())) returned true
}

// No other code takes an insect out of a cage, a jar or a tray.
claim never uses Watch.move_in except [
  Game.move_in,
  Game.swap,
  Game.free_from_cage,
  song_tomorrow_with,
]

claim never uses Shelf.put except [Game.shelve, Game.move_in, Game.swap, Game.free_from_jar]
claim never uses Nursery.take_out except [Game.shelve, Game.move_in, Game.free_from_cage]

// No control sets a light by itself, since the touch on it may turn out to be a scroll or a pinch.
claim never uses moves.set_light except [finger.ask_for, finger.lift]
claim never uses Watch.set_light except [moves.set_light, preview.with_light]
claim never uses Watch.set_shade except [Watch.set_light]
claim never uses Watch.set_lamp except [Watch.set_light]

// Whatever is saved was done to the latest game, and not to one that another tab has moved on from.
claim before saving.save() { tabs.catch_up called }

// Nothing changes the game but the moves and their saves, time, and following another tab.
claim never uses keeper.change except [
  moves.set_light,
  moves.rename,
  moves.lay_clutch,
  moves.move_insects,
  saving.save,
]

claim never uses keeper.replace_game except [moves.start_over, tabs.follow_save]
claim never uses keeper.run_on except [moves.pass_minutes, tabs.follow_listening]

// No other code gives a name.
claim never uses Names.give except [Game.rename]

view Page() {
  <div class="page dark" on.keydown={keys.press(event)}>
    <Transport/>
    <main>
      <Cages/>
      <Jars/>
      <NextAim/>
      <div class="desk">
        <div class="panel charts">
          <Chart/>
          <LampRail key={keeper.chosen}/>
          <ForecastChart/>
        </div>
        <CagePanel/>
      </div>
      <Trays/>
      <div class="desk">
        <Guide/>
        <Aims/>
      </div>
    </main>
    <toasts.ToastList/>
    <dialog.ConfirmDialog/>
    <RenameDialog/>
  </div>
}
