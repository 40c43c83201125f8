import ./samples { sailing }

// At 12 knots, a ship goes 3,704 meters in ten minutes.
fn eastbound() -> Report { sailing(1, :tanker, (0, 5000), (18000, 5000), 12) }
fn westbound(y: Int) -> Report { sailing(2, :tanker, (7470, y), (-9000, y), 12) }

test "a track starts where an old report puts the ship by now, and runs for twenty minutes" {
  reckoned = Track(eastbound(), 600)
  expect reckoned.points.first() == Point { x: 3704, y: 5000 }
  expect reckoned.points.last() == Point { x: 11112, y: 5000 }
  expect reckoned.uncertainty == 590
}

test "a silent ship that should have left by now waits at the end of her route" {
  overdue = Track(eastbound(), 9000)
  expect overdue.points.size == 2 and 17700 <= overdue.points[0].x <= 18000
}

test "ships that meet between two plotted positions are still seen to meet" {
  pass = closest_pass(Track(eastbound(), 0), Track(westbound(5000), 0))
  expect pass.distance == 0 and pass.seconds() == 600
}

test "a pass that's safe on fresh reports becomes a conflict as they age" {
  fresh = closest_pass(Track(eastbound(), 0), Track(westbound(5900), 0))
  expect fresh.distance == 900 and not fresh.is_conflict()
  stale = closest_pass(Track(eastbound(), 180), Track(westbound(5900), 180))
  expect stale.distance == 900 and stale.seconds() == 420 and stale.is_conflict()
}

test "a track ends early only where the ship arrives" {
  // She arrives 300 m short of the end, which takes 60 ticks.
  path = Track(sailing(1, :tanker, (0, 5000), (4000, 5000), 12), 0)
  expect path.points.size == 61 and path.points.last() == Point { x: 3704, y: 5000 }
}

// One ship lies still, and the other is this many meters east of her at each tick.
fn first_pass_at(gaps: [Int]) -> Pass? {
  points = gaps.map(x => Point { x, y: 0 })
  moving = Track { points, course: 0.0, uncertainty: 0 }
  first_close_pass(moving, Track { ..moving, points: gaps.map(_ => Point { x: 0, y: 0 }) })
}

test "a close pass lasts until they're 500 m apart again, and is timed at its nearest" {
  expect first_pass_at([900, 500, 900]) is none
  expect first_pass_at([900, 400, 499, 100, 900])
    is some(Pass { distance: 100, leg: 2, is_repeated: false, .. })
  expect first_pass_at([900, 450, 400, 500, 100, 900])
    is some(Pass { distance: 400, leg: 1, is_repeated: true, .. })
}

test "a pass that's nearly over is still the first, and one that's only near doesn't repeat it" {
  expect first_pass_at([499, 900, 100])
    is some(Pass { distance: 499, leg: 0, is_repeated: true, .. })
  expect first_pass_at([499, 900, 500]) is some(Pass { distance: 499, is_repeated: false, .. })
}

// The debrief's graph is shaded down to this.
test "the first of two passes has its own room" {
  expect first_pass_at([900, 400, 900, 900, 0])?.room == 396
}
