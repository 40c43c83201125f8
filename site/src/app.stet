import ./chart/chart { Chart }
import ./panels/bar { Bar }
import ./panels/encounters { Encounters }
import ./panels/ship_card { ShipCard }
import ./state/desk

view Page() {
  <main class="console dark">
    <Bar/>
    <Chart/>
    <div class="sidebar">
      <Encounters/>
      if desk.contact is some(contact) { <ShipCard contact={contact}/> }
    </div>
  </main>
}
