import ./views/chart { Chart }
import ./views/transport { Transport }

view Page() {
  <div class="page dark">
    <Transport/>
    <main>
      <div class="desk">
        <div class="panel charts"><Chart/></div>
      </div>
    </main>
  </div>
}
