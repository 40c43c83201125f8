expect Point { x: 100, y: 100 }.distance_to(Point { x: 400, y: 500 }) == 500

test "the nearest point may be at either end of a line, or between them" {
  expect miss_distance(Point { x: 30, y: 40 }, Point { x: 300, y: 40 }) == 50
  expect miss_distance(Point { x: 300, y: 40 }, Point { x: 30, y: 40 }) == 50
  expect miss_distance(Point { x: -100, y: 40 }, Point { x: 100, y: 40 }) == 40
  expect miss_distance(Point { x: 30, y: 40 }, Point { x: 30, y: 40 }) == 50
}

test "the miss distance matches a walk along the line" (x: i8, y: i8, to_x: i8, to_y: i8) {
  walked = List.filled_by(1001, step => {
    part = F64(step) / 1000.0
    (F64(x) + (F64(to_x) - F64(x)) * part).hypot(F64(y) + (F64(to_y) - F64(y)) * part)
  })

  nearest = walked.min() else panic("the walk has steps")
  miss = miss_distance(Point { x, y }, Point { x: to_x, y: to_y })
  expect nearest - 1.2 < F64(miss) <= nearest + 0.001
}
