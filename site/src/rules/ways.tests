import ./contact { reckon }
import ./samples { sailing, sea_with_rock }
import ./voyage { Advice, Order }

fn ends_of(aside: Int) -> List<Int> {
  var ferry = sailing(1, :ferry, (0, 5000), (3000, 5000), 12)
  ferry.voyage.y += F64(aside)
  ferry.voyage.orders.push(Order {
    advice: Advice { course: 90, knots: 12, minutes: 10 },
    starts: 0,
  })

  Ways(reckon(ferry, 0), 0, sea_with_rock(0, 0)).all.map(way => way.track.points.size - 1)
}

test "a ship in open water has one way to go" {
  expect Ways(
    reckon(sailing(1, :tanker, (0, 5000), (18000, 5000), 12), 0),
    0,
    sea_with_rock(0, 0),
  ).all.size == 1
}

// She has 2,700 m to go, at 61.7 m a tick. Set west, she has 40 m more and makes a meter less.
test "a ship that's heading straight into harbor may only be a little late" {
  expect ends_of(0) == [44, 46]
}

test "a ship that's reckoned to pass just inside her harbor's mouth may sail on past it" {
  ends = ends_of(290)
  expect ends[0] == 44 and ends.any(end => end > 60)
}
