import ./contact { reckon }
import ./samples { sailing, sea_with_rock }
import ./voyage { Advice, Order }

// A slow tow on the line y = 5000, which is told to steer south for ten minutes.
fn tow(course: Int? = 180, rock: Point = Point { x: 0, y: 0 }) -> Passage {
  order = Order(Advice { course, knots: 8, minutes: 10 }, :tow, 0)
  report = sailing(1, :tow, (1000, 5000), (18000, 5000), 4).obeying([order])
  Passage(reckon(report, 0), 0, sea_with_rock(rock.x, rock.y))
}

test "a passage goes on until she's back on her route, even if that's longer than a watch" {
  way = tow()
  expect way.shoal is none and way.points.size > 180
  expect way.points.last()?.y is some(4950..=5050)
}

test "a rock anywhere on the way back is found, no later than she reaches it" {
  points = tow().points
  for leg in 0..points.size by 10 {
    expect tow(rock: points[leg]).shoal is some(found) and leg - 25 <= found <= leg
  }
}

test "her route isn't judged once she's back on it and 20 minutes have passed" {
  expect tow(course: none).points.size == 121
  expect tow(course: none, rock: Point { x: 4000, y: 5000 }).shoal is not none
  expect tow(course: none, rock: Point { x: 9000, y: 5000 }).shoal is none
}

// In five minutes she has come from x = 1000 to 2852. She draws 10 m, and the rock has 5 over it.
test "a rock that she's reckoned to have passed counts only if she may have touched it" {
  ferry = reckon(sailing(1, :ferry, (1000, 5000), (18000, 5000), 12), 300)
  way = Passage(ferry, 300, sea_with_rock(1550, 5050))
  expect way.shoal == 0 and way.points == [Point { x: 2852, y: 5000 }, Point { x: 1494, y: 5000 }]
  expect Passage(ferry, 300, sea_with_rock(1550, 5150)).shoal is none
}
