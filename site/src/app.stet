import ./chart/chart { Chart }
import ./panels/bar { Bar }
import ./panels/encounters { Encounters }

view Page() {
  <main class="console dark">
    <Bar/>
    <Chart/>
    <div class="sidebar">
      <Encounters/>
    </div>
  </main>
}
