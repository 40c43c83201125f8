// Skerrow Strait, which is invented. Its seabed is worked out from a rough outline of its shores.
import ../rules/seabed { Seabed, cell_meters, columns, rows }

const north_shore: List<(F64, F64)> = [
  (-900.0, -900.0), (-900.0, 2100.0), (1200.0, 1700.0), (2800.0, 1100.0), (4600.0, 1900.0),
  (5500.0, 1300.0), (6300.0, 1000.0), (7400.0, 1400.0), (8900.0, 2100.0), (9900.0, 2750.0),
  (10700.0, 2100.0), (11600.0, 1200.0), (12700.0, 950.0), (14200.0, 1400.0), (16000.0, 900.0),
  (18900.0, 1700.0), (18900.0, -900.0),
]

const south_shore: List<(F64, F64)> = [
  (-900.0, 11900.0), (-900.0, 9700.0), (1600.0, 10100.0), (3300.0, 9500.0), (4400.0, 10000.0),
  (5400.0, 10200.0), (6700.0, 9600.0), (7700.0, 8500.0), (8600.0, 8200.0), (9500.0, 9000.0),
  (11200.0, 9800.0), (13400.0, 9700.0), (15500.0, 10250.0), (17000.0, 9700.0), (18900.0, 9100.0),
  (18900.0, 11900.0),
]

// An oval rise in the seabed. One whose top is above the water is an island.
data Bank { x: F64, y: F64, half_length: F64, half_width: F64, least_depth: F64 }

const banks: List<Bank> = [
  Bank { x: 3100.0, y: 3350.0, half_length: 1700.0, half_width: 750.0, least_depth: 3.0 },
  Bank { x: 12000.0, y: 7750.0, half_length: 1900.0, half_width: 800.0, least_depth: 2.0 },
  Bank { x: 15700.0, y: 2750.0, half_length: 1400.0, half_width: 800.0, least_depth: -14.0 },
]

// The shore falls away by a meter in each 45.
const shore_slope = 1.0 / 45.0

pub const bottom = Seabed {
  depths: List.filled_by(columns * rows, cell => {
    (x, y) = (F64(cell % columns) + 0.5, F64(cell / columns) + 0.5)
    (meters_deep(x * F64(cell_meters), y * F64(cell_meters)) * 10.0).to_int_clamped(-400, 600)
  }),
}

fn meters_deep(true_x: F64, true_y: F64) -> F64 {
  // Bending the map a little turns straight edges and ovals into coves and spits.
  x = true_x + ripple(true_y, true_x)
  y = true_y + ripple(true_x + 700.0, true_y)
  var depth = min(offshore(north_shore, x, y), offshore(south_shore, x, y)) * shore_slope
  for bank in banks {
    reach = ((x - bank.x) / bank.half_length).hypot((y - bank.y) / bank.half_width)
    depth = min(depth, bank.least_depth + (26.0 - bank.least_depth) * reach * reach)
  }

  min(depth, 46.0 + ripple(true_x * 0.4, true_y * 0.7) / 25.0)
}

fn ripple(along: F64, across: F64) -> F64 {
  120.0 * (along / 430.0 + across / 1900.0).sin()
    + 50.0 * (along / 170.0 - across / 610.0).sin()
    + 18.0 * (along / 67.0 + across / 230.0).sin()
}

// The distance to a shore, which is negative on land.
fn offshore(shore: [(F64, F64)], x: F64, y: F64) -> F64 {
  var nearest = F64.infinity(), is_ashore = false
  for i, (from_x, from_y) in shore {
    (to_x, to_y) = shore[(i + 1) % shore.size]
    (dx, dy) = (to_x - from_x, to_y - from_y)
    part = (((x - from_x) * dx + (y - from_y) * dy) / (dx * dx + dy * dy)).clamp(0.0, 1.0)
    (gap_x, gap_y) = (from_x + dx * part - x, from_y + dy * part - y)
    nearest = min(nearest, gap_x * gap_x + gap_y * gap_y)
    if (from_y > y) != (to_y > y) and x < from_x + dx * (y - from_y) / dy {
      is_ashore = not is_ashore
    }
  }

  if is_ashore { -nearest.sqrt() } else { nearest.sqrt() }
}
