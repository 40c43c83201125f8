// Depth contours, traced through the same soundings that an advisory is checked against.
import ../rules/geometry { Point }
import ../rules/seabed { Seabed, cell_meters, columns, rows }

// A column and a row.
type Cell = (Int, Int)

// Where a contour passes between a shallow cell and a deep one, in that order.
type Crossing = (Cell, Cell)

// An SVG path round all that's shallower than `depth`, by marching squares.
pub fn outline(bottom: Seabed, depth: Int) -> Text {
  var next = link_crossings(bottom, depth), path = ""
  for start in next.keys() {
    var at = start, ring = List<Point>()
    while next.swap_remove(at) is some(following) {
      ring.push(place(bottom, at, depth))
      at = following
    }

    if not ring.is_empty() { path.add("{line_through(ring)}Z") }
  }

  path
}

pub fn line_through(points: [Point]) -> Text {
  "M" + points.map(point => "{point.x} {point.y}").join("L")
}

fn link_crossings(bottom: Seabed, depth: Int) -> Map<Crossing, Crossing> {
  var next = Map<Crossing, Crossing>()
  for row in -2..=rows {
    var top_left = false, low_left = false
    for column in -2..=columns {
      top_right = sounding(bottom, (column + 1, row)) < depth
      low_right = sounding(bottom, (column + 1, row + 1)) < depth
      if top_left != top_right or top_left != low_right or top_left != low_left {
        link_square(edit next, column, row, [top_left, top_right, low_right, low_left])
      }

      (top_left, low_left) = (top_right, low_right)
    }
  }

  next
}

// Going round a square of four cells, a contour joins each way into the shallows to the next way
// out.
fn link_square(edit next: Map<Crossing, Crossing>, column: Int, row: Int, is_shallow: [Bool]) {
  corners = [(column, row), (column + 1, row), (column + 1, row + 1), (column, row + 1)]
  for i in 0..4 {
    if is_shallow[i] or not is_shallow[(i + 1) % 4] { continue }
    var last = (i + 1) % 4
    while is_shallow[(last + 1) % 4] { last = (last + 1) % 4 }
    next[(corners[(i + 1) % 4], corners[i])] = (corners[last], corners[(last + 1) % 4])
  }
}

// A ring of very deep water just outside the chart closes each contour where it can't be seen.
fn sounding(bottom: Seabed, cell: Cell) -> Int {
  (column, row) = cell
  if not (-1 <= column <= columns and -1 <= row <= rows) { return 9999 }
  bottom.depth_at(column * cell_meters, row * cell_meters)
}

fn place(bottom: Seabed, crossing: Crossing, depth: Int) -> Point {
  (shallow, deep) = crossing
  least = sounding(bottom, shallow)
  along = cell_meters * (depth - least) / (sounding(bottom, deep) - least)
  Point {
    x: shallow.0 * cell_meters + cell_meters / 2 + (deep.0 - shallow.0) * along,
    y: shallow.1 * cell_meters + cell_meters / 2 + (deep.1 - shallow.1) * along,
  }
}
