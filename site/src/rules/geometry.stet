// Places on the chart. They're in whole meters, so that the rules about distance are exact.

// x is east of the chart's left edge, and y is south of its top edge.
pub data Point { x: Int, y: Int }

pub fn Point.minus(self, other: Point) -> Point { Point { x: @x - other.x, y: @y - other.y } }

pub fn Point.halfway_to(self, other: Point) -> Point {
  Point { x: (@x + other.x) / 2, y: (@y + other.y) / 2 }
}

// This is rounded down.
pub fn Point.distance_to(self, other: Point) -> Int {
  claim is_near(self, other, result) and not is_near(self, other, result - 1)

  gap = @minus(other)
  (gap.x * gap.x + gap.y * gap.y).isqrt()
}

// They're no more than this many whole meters apart.
pub spec fn is_near(a: Point, b: Point, meters: Int) -> Bool {
  meters >= 0
    and (a.x - b.x) * (a.x - b.x) + (a.y - b.y) * (a.y - b.y) < (meters + 1) * (meters + 1)
}

// Whether the point that's part / whole of the way from (x, y) to (to_x, to_y) is at least
// `distance` from the origin.
pub spec fn is_beyond(
  x: Int,
  y: Int,
  to_x: Int,
  to_y: Int,
  part: Int,
  whole: Int,
  distance: Int,
) -> Bool {
  across = x * whole + (to_x - x) * part
  down = y * whole + (to_y - y) * part
  across * across + down * down >= distance * distance * whole * whole
}

pub proof fn is_beyond_less(x: Int, y: Int, to_x: Int, to_y: Int, far: Int, near: Int) {
  require 0 <= near <= far
  claim every whole: Int {
    every part in 0..=whole {
      if is_beyond(x, y, to_x, to_y, part, whole, far) {
        is_beyond(x, y, to_x, to_y, part, whole, near)
      }
    }
  }

  prove near * near <= far * far
}

// How near the line between two points comes to the origin, rounded down. Two fast ships can pass
// each other between one plotted position and the next, so the ends alone won't do.
pub fn miss_distance(from: Point, to: Point) -> Int {
  claim result >= 0
  claim every whole: Int {
    every part in 0..=whole { is_beyond(from.x, from.y, to.x, to.y, part, whole, result) }
  }

  miss = least_square(from, to).isqrt()
  prove every whole: Int {
    every part in 0..=whole { is_beyond(from.x, from.y, to.x, to.y, part, whole, miss) }
  } by {
    stays_beyond(from.x, from.y, to.x - from.x, to.y - from.y, part, whole, miss)
  }

  miss
}

fn least_square(from: Point, to: Point) -> Int {
  run = to.minus(from)
  if from.x * run.x + from.y * run.y >= 0 { return from.x * from.x + from.y * from.y }
  if to.x * run.x + to.y * run.y <= 0 { return to.x * to.x + to.y * to.y }
  cross = from.x * run.y - from.y * run.x
  cross * cross / (run.x * run.x + run.y * run.y)
}

// The line runs from (x, y) by (dx, dy). It's nearest at its start, at its end or in between.
proof fn stays_beyond(x: Int, y: Int, dx: Int, dy: Int, part: Int, whole: Int, miss: Int) {
  require 0 <= part <= whole
  require if x * dx + y * dy >= 0 {
    miss * miss <= x * x + y * y
  } else if (x + dx) * dx + (y + dy) * dy <= 0 {
    miss * miss <= (x + dx) * (x + dx) + (y + dy) * (y + dy)
  } else {
    miss * miss * (dx * dx + dy * dy) <= (x * dy - y * dx) * (x * dy - y * dx)
  }

  claim is_beyond(x, y, x + dx, y + dy, part, whole, miss)

  if x * dx + y * dy >= 0 {
    // The line leads away from the start. The next case is the same, seen from its other end.
    only_opens(x, y, dx, dy, part, whole, miss)
  } else if (x + dx) * dx + (y + dy) * dy <= 0 {
    only_opens(x + dx, y + dy, -dx, -dy, whole - part, whole, miss)
  } else {
    passes_abeam(x * whole + dx * part, y * whole + dy * part, dx, dy, x * dy - y * dx, whole, miss)
  }
}

proof fn only_opens(x: Int, y: Int, dx: Int, dy: Int, part: Int, whole: Int, miss: Int) {
  require 0 <= part <= whole and x * dx + y * dy >= 0 and miss * miss <= x * x + y * y
  claim is_beyond(x, y, x + dx, y + dy, part, whole, miss)
}

// The squares of a dot product and a cross product add up to the product of the squared lengths.
proof fn passes_abeam(x: Int, y: Int, dx: Int, dy: Int, cross: Int, whole: Int, miss: Int) {
  require dx * dx + dy * dy > 0 and x * dy - y * dx == cross * whole
  require miss * miss * (dx * dx + dy * dy) <= cross * cross
  claim x * x + y * y >= miss * miss * whole * whole

  prove (x * dx + y * dy) * (x * dx + y * dy) >= 0
  prove (whole * whole) * (cross * cross - miss * miss * (dx * dx + dy * dy)) >= 0
}
