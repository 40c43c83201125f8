import ./chart/chart { Chart }

view Page() {
  <main class="console dark">
    <header class="bar"><h1>"Skerrow Traffic"</h1></header>
    <Chart/>
  </main>
}
