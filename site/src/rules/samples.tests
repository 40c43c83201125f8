// Ships and seas for the tests of the rules.
import ./geometry { Point }
import ./plot { Plot, Report }
import ./seabed { Seabed, columns, rows }
import ./vessel { Kind, Vessel }
import ./voyage { Voyage }

// A report, taken and received at time 0, from a ship that draws ten meters.
pub fn sailing(id: Int, kind: Kind, from: (Int, Int), to: (Int, Int), knots: Int) -> Report {
  Report {
    vessel: Vessel { id, name: "Ship {id}", kind, draft: 100 },
    taken: 0,
    received: 0,
    voyage: Voyage([Point { x: from.0, y: from.1 }, Point { x: to.0, y: to.1 }], knots),
  }
}

pub fn plot_of(reports: [Report], now: Int = 0) -> Plot {
  var known = Plot(now)
  for report in reports { known.receive(report) }
  known
}

// Thirty meters of water everywhere, but for a rock with five over it in the cell of this point.
pub fn sea_with_rock(x: Int, y: Int) -> Seabed {
  var depths = List.filled(columns * rows, 300)
  depths[y / 100 * columns + x / 100] = 50
  Seabed { depths }
}
