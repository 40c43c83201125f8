// How deep the water is, and whether a ship fits in it.
import ./geometry { Point }

pub const cell_meters = 100
pub const columns = 180
pub const rows = 110
pub const width = columns * cell_meters
pub const height = rows * cell_meters

// The depth of each square cell in decimeters, row by row. Land is at or below zero.
pub data Seabed { depths: List<Int> } where depths.size == columns * rows

// Beyond the chart, the water is taken to be as deep as at its edge.
fn column_of(x: Int) -> Int { min(max(x, 0), width - 1) / cell_meters }
fn row_of(y: Int) -> Int { min(max(y, 0), height - 1) / cell_meters }

pub fn Seabed.cell(self, column: Int, row: Int) -> Int { @depths[row * columns + column] }

pub fn Seabed.depth_at(self, x: Int, y: Int) -> Int {
  claim if 0 <= x < 18_000 and 0 <= y < 11_000 { result == @depths[y / 100 * 180 + x / 100] }

  @cell(column_of(x), row_of(y))
}

// There are `needed` decimeters at every point of the box round a leg, widened by `margin`.
pub spec fn is_deep_around(
  seabed: Seabed,
  from: Point,
  to: Point,
  margin: Int,
  needed: Int,
) -> Bool {
  every x: Int {
    every y: Int {
      if min(from.x, to.x) - margin <= x <= max(from.x, to.x) + margin
          and min(from.y, to.y) - margin <= y <= max(from.y, to.y) + margin {
        seabed.depth_at(x, y) >= needed
      }
    }
  }
}

pub fn Seabed.has_room(self, from: Point, to: Point, margin: Int, needed: Int) -> Bool {
  claim if result { is_deep_around(self, from, to, margin, needed) }

  // Deep water isn't refused.
  claim if margin >= 0 and not result { not is_deep_around(self, from, to, margin, needed) }

  (left, right) = (column_of(min(from.x, to.x) - margin), column_of(max(from.x, to.x) + margin))
  (top, bottom) = (row_of(min(from.y, to.y) - margin), row_of(max(from.y, to.y) + margin))
  for row in top..bottom + 1 {
    for column in left..right + 1 {
      if @cell(column, row) < needed {
        // This point is both in the cell and in the box.
        spec x = max(min(from.x, to.x) - margin, min(column * 100, max(from.x, to.x) + margin))
        spec y = max(min(from.y, to.y) - margin, min(row * 100, max(from.y, to.y) + margin))
        prove if margin >= 0 {
          column_of(x) == column and row_of(y) == row and @depth_at(x, y) < needed
        }

        return false
      }
    }
  }

  prove every x: Int {
    every y: Int {
      if left <= column_of(x) <= right and top <= row_of(y) <= bottom {
        @cell(column_of(x), row_of(y)) >= needed
      }
    }
  }

  true
}
