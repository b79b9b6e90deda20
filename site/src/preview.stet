// What the controls and the forecast show: the game as it would be if a dragging finger lifted now.
// With no such finger, these are just what keeper.stet has. Nothing here is played or saved.
import ./finger
import ./keeper
import ./rules/forecast { Forecast }
import ./rules/lighting { Setting }
import ./rules/watch { Watch }

pub live watch = if finger.dragged is some(setting) {
  with_light(keeper.watch, setting)
} else {
  keeper.watch
}

pub live chosen_cage = @watch.cages[keeper.chosen]
pub live forecast = if finger.dragged is none { keeper.forecast } else { Forecast(@watch) }

fn with_light(take watch: Watch, setting: Setting) -> Watch {
  watch.set_light(keeper.chosen, setting)
  watch
}
