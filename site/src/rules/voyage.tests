fn eastbound(knots: Int) -> Voyage {
  Voyage([Point { x: 0, y: 5000 }, Point { x: 18000, y: 5000 }], knots)
}

fn after(seconds: Int, kind: Kind, take voyage: Voyage) -> Voyage {
  for now in 0..seconds by tick_seconds { voyage.sail(kind, now) }
  voyage
}

fn advised(kind: Kind, course: Int?, knots: Int) -> Voyage {
  Voyage { ..eastbound(12), orders: [Order(Advice { course, knots, minutes: 5 }, kind, 0)] }
}

test "twelve knots is two sea miles in ten minutes" {
  expect after(600, :tanker, eastbound(12)).position() == Point { x: 3704, y: 5000 }
}

test "a ferry has finished her turn before a tanker has begun hers" {
  expect after(60, :ferry, advised(:ferry, 120, 12)).course.is_near(120.0, 0.01)
  expect after(120, :tanker, advised(:tanker, 120, 12)).course.is_near(90.0, 0.01)
  expect after(180, :tanker, advised(:tanker, 120, 12)).course.is_near(102.0, 0.01)
}

test "a tanker loses speed slowly, and keeps to her route meanwhile" {
  slowed = after(420, :tanker, advised(:tanker, none, 4))
  expect slowed.knots.is_near(8.0, 0.01) and slowed.position().y == 5000
}

test "a turn through north goes the short way round" {
  expect after(40, :ferry, advised(:ferry, 350, 12)).course.is_near(70.0, 0.01)
  expect after(90, :ferry, advised(:ferry, 350, 12)).course.is_near(350.0, 0.01)
}

test "every kind of ship goes back to her route and speed when an advisory is over" (kind: Kind) {
  expect after(420, kind, advised(kind, 130, 8)).position().y > 5400
  later = after(1800, kind, advised(kind, 130, 8))
  expect (later.position().y - 5000).abs() < 30 and later.knots.is_near(12.0, 0.01)
}

test "a ship follows each leg of her route, and stops at its end" {
  route = [Point { x: 0, y: 0 }, Point { x: 2000, y: 0 }, Point { x: 2000, y: 3000 }].list()
  arrived = after(1200, :ferry, Voyage(route, 12))
  expect arrived.has_arrived() and arrived.position().distance_to(route[2]) <= 300
  expect after(600, :ferry, arrived) == arrived
}

test "a ship follows one advisory until the next takes effect" {
  var ferry = advised(:ferry, 120, 12)
  ferry.orders.push(Order(Advice { course: 60, knots: 12, minutes: 5 }, :ferry, 100))
  expect after(130, :ferry, ferry).course.is_near(120.0, 0.01)
  expect after(160, :ferry, ferry).course.is_near(60.0, 0.01)
}

test "a few meters don't decide which way a ship comes round to her route" {
  north = after(600, :tanker, Voyage { ..eastbound(12), x: 9000.0, y: 4995.0, course: 270.0 })
  south = after(600, :tanker, Voyage { ..eastbound(12), x: 9000.0, y: 5005.0, course: 270.0 })
  expect north.position().distance_to(south.position()) <= 11
}

type Course = Int where 0 <= it < 360
type Knots = Int where 2 <= it <= 20

// The claims about how far a ship is followed take her word for it that she has arrived. One that
// has overshot her harbor arrives as she comes in line with her last leg.
test "a ship never arrives short or wide of her harbor, unless she has left the chart" (
  kind: Kind,
  course: Course,
  knots: Knots,
) {
  end = each(Point { x: 16_000, y: 5000 }, Point { x: 18_000, y: 5000 })
  var voyage = Voyage([Point { x: 12_000, y: 4000 }, Point { x: 14_000, y: 5000 }, end], 12)
  voyage.orders.push(Order(Advice { course, knots, minutes: 10 }, kind, 0))
  last = after(9000, kind, voyage)
  expect last.has_arrived()
  expect last.x > 18_000.0 or (last.x > F64(end.x - 300) and (last.y - 5000.0).abs() < 300.0)
}
