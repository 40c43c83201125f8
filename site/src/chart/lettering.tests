test "anywhere on the chart or just off it, a caption finds a spot near its mark" {
  for x in -200..=seabed.width + 200 by 100 {
    for y in -200..=seabed.height + 200 by 100 {
      spot = clear_of_names(Point { x, y }, "Too shallow")
      expect (x, y, Point { x: spot.x, y: spot.y }.distance_to(Point { x, y })) is (_, _, 0..=1600)
    }
  }
}

test "a caption moves only if it has to" {
  at = Point { x: 9000, y: 5000 }
  expect clear_of_names(at, "Too shallow") == Spot { x: 9240, y: 4760, runs_west: false }
  expect clear_of_names(Point { x: 11_000, y: 7900 }, "Too shallow").y > 8300
}
