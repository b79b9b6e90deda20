// What the controls and the forecast show: the game as it would be if a dragging finger lifted now.
// With no such finger, these are just what keeper.stet has. Nothing here is played or saved.
import ./finger
import ./keeper
import ./rules/forecast { Forecast }
import ./rules/watch { Watch }

pub live watch = with_dragged_light()
pub live chosen_cage = @watch.cages[keeper.chosen]
pub live forecast = if finger.dragged is none { keeper.forecast } else { Forecast(@watch) }

fn with_dragged_light() -> Watch {
  setting = finger.dragged else return keeper.watch
  keeper.watch.with_setting(keeper.chosen, setting)
}
