import widgets/dialog
import widgets/toasts
import ./keeper
import ./keys
import ./sound/speaker { Speaker, WebSpeaker }
import ./views/cage_panel { CagePanel }
import ./views/cages { Cages }
import ./views/chart { Chart, ForecastChart }
import ./views/guide { Guide }
import ./views/lamp_rail { LampRail }
import ./views/notebook { Aims, NextAim }
import ./views/nursery { Trays }
import ./views/transport { Transport }

with Speaker = WebSpeaker {}

view Page() {
  <div class="page dark" on.keydown={keys.press(event)}>
    <Transport/>
    <main>
      <Cages/>
      <NextAim/>
      <div class="desk">
        <div class="panel charts">
          <Chart/>
          <LampRail key={keeper.chosen}/>
          <ForecastChart/>
        </div>
        <CagePanel/>
      </div>
      <Trays/>
      <div class="desk">
        <Guide/>
        <Aims/>
      </div>
    </main>
    <toasts.ToastList/>
    <dialog.ConfirmDialog/>
  </div>
}
