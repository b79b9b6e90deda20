import ./views/cage_panel { CagePanel }
import ./views/cages { Cages }
import ./views/chart { Chart, ForecastChart }
import ./views/transport { Transport }

view Page() {
  <div class="page dark">
    <Transport/>
    <main>
      <Cages/>
      <div class="desk">
        <div class="panel charts">
          <Chart/>
          <ForecastChart/>
        </div>
        <CagePanel/>
      </div>
    </main>
  </div>
}
