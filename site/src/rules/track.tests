import ./samples { sailing }

// At 12 knots, a ship goes 3,704 meters in ten minutes.
fn eastbound() -> Report { sailing(1, :tanker, (0, 5000), (18000, 5000), 12) }
fn westbound(y: Int) -> Report { sailing(2, :tanker, (7470, y), (-9000, y), 12) }

test "a track starts where an old report puts the ship by now, and runs for twenty minutes" {
  reckoned = Track(eastbound(), 600)
  expect reckoned.points.first() == Point { x: 3704, y: 5000 }
  expect reckoned.points.last() == Point { x: 11112, y: 5000 }
  expect reckoned.uncertainty == 590
}

test "a silent ship that should have left by now waits at the end of her route" {
  overdue = Track(eastbound(), 9000)
  expect overdue.points.size == 2 and 17700 <= overdue.points[0].x <= 18000
}

test "ships that meet between two plotted positions are still seen to meet" {
  pass = closest_pass(Track(eastbound(), 0), Track(westbound(5000), 0))
  expect pass.distance == 0 and pass.seconds() == 600
}

test "a pass that's safe on fresh reports becomes a conflict as they age" {
  fresh = closest_pass(Track(eastbound(), 0), Track(westbound(5900), 0))
  expect fresh.distance == 900 and not fresh.is_conflict()
  stale = closest_pass(Track(eastbound(), 180), Track(westbound(5900), 180))
  expect stale.distance == 900 and stale.seconds() == 420 and stale.is_conflict()
}

test "a track ends early only where the ship arrives" {
  // She arrives 300 m short of the end, which takes 60 ticks.
  path = Track(sailing(1, :tanker, (0, 5000), (4000, 5000), 12), 0)
  expect path.points.size == 61 and path.points.last() == Point { x: 3704, y: 5000 }
}
