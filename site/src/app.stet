import ./views/cages { Cages }
import ./views/chart { Chart }
import ./views/transport { Transport }

view Page() {
  <div class="page dark">
    <Transport/>
    <main>
      <Cages/>
      <div class="desk">
        <div class="panel charts"><Chart/></div>
      </div>
    </main>
  </div>
}
