import ./chart/chart { Chart }
import ./panels/bar { Bar }

view Page() {
  <main class="console dark">
    <Bar/>
    <Chart/>
  </main>
}
