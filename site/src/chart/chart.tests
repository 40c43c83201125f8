import test_tabs { BrowserTab, css, open_tab }
import ../rules/geometry { Point }
import ../steps { open_watch, take_over_at, try_advisory }
import ../world/strait
import ./contours { outline }

with test_tabs

// Where the middle of an element is drawn, in the chart's meters.
fn drawn_at(tab: BrowserTab, selector: Str) -> Point {
  (sea, box) = (tab.bounding_box(css(".chart g > rect")), tab.bounding_box(css(selector)))
  scale = 18_000.0 / sea.width
  Point {
    x: ((box.x + box.width / 2.0 - sea.x) * scale).to_int_clamped(),
    y: ((box.y + box.height / 2.0 - sea.y) * scale).to_int_clamped(),
  }
}

fn points_of(path: Str) -> List<Point> {
  path.replace("M", "L").split('L').list().filter_map(pair => {
    (x, y) = pair.cut(' ')
    Point { x: try x.to_int(), y: try y?.to_int() }
  })
}

test "a silent ship is drawn where she's reckoned to be, apart from her last fix" {
  tab = open_tab("/")
  expect drawn_at(tab, "[data-ship='6'] .fix").distance_to(Point { x: 9700, y: 7900 }) < 20

  // Since then she has had 200 seconds at 4 knots, which is 412 m.
  expect drawn_at(tab, "[data-ship='6'] .patch").distance_to(Point { x: 10026, y: 8151 }) < 20
}

test "a southbound ferry's turn to starboard is drawn to the west, and then back to her harbor" {
  tab = open_tab("/")
  try_advisory(tab, "Kittiwake", turn: 40)
  expect drawn_at(tab, ".fan .current").x < drawn_at(tab, "[data-ship='1'] .patch").x - 500

  // Seven minutes at 15 knots on 224° is about 2,250 m west, from x = 6130.
  path = points_of(tab.attribute(css(".projected"), "d") else "")
  expect path.map(point => point.x).min() is some(3750..=3950)
  expect path.last()?.distance_to(Point { x: 5600, y: 9500 }) is some(0..=425)
}

test "the hatching covers the chosen ship's draft and two meters more" {
  tab = open_tab("/")
  tab.click("Aldebaran")
  expect (tab.attribute(css(".shallows"), "d") else "").starts_with(outline(strait.bottom, 168))
}

test "a track is drawn as far as its shoal, which here is at The Sisters and over 20 minutes off" {
  tab = open_watch("ferry-hour")
  try_advisory(tab, "Goliath", turn: 80, minutes: 10)
  mark = drawn_at(tab, ".grounding")
  path = points_of(tab.attribute(css(".projected"), "d") else "")
  expect path.last()?.distance_to(mark) is some(0..=20)
  expect mark.distance_to(Point { x: 12_000, y: 7750 }) < 1000
}

test "a track that may not leave the chart is drawn on along its side, to the shoal" {
  tab = open_watch("ferry-hour")
  take_over_at(tab, 420)
  try_advisory(tab, "Saga Pearl", turn: 85, minutes: 10)

  // She would touch at (-37, 2236).
  mark = drawn_at(tab, ".grounding")
  expect points_of(tab.attribute(css(".projected"), "d") else "").last()?.distance_to(mark)
    is some(0..=20)
  expect mark.x >= 0 and mark.distance_to(Point { x: -37, y: 2236 }) < 400
}

test "Too shallow is written clear of every place name, in a window of any size" {
  set_time_limit(120s)
  (watch, ship, turns) = each(
    ("ferry-hour", "Goliath", [80, 85, 90]),
    ("forenoon", "Nordlys", [60, 75, 90]),
    ("forenoon", "Hanse Trader", [40, 55, 70]),
  )
  tab = open_watch(watch)
  try_advisory(tab, ship, minutes: 10)
  for (width, height) in [(1440, 900), (1920, 1200), (390, 800)] {
    tab.resize(width, height)
    for turn in turns {
      tab.type("Turn", "{turn}")
      caption = tab.bounding_box(css(".caption", text: "Too shallow"))
      covered = tab.bounding_boxes(css(".place, .water")).count(name => name.overlaps(caption))
      expect (width, turn, covered) is (_, _, 0)
    }
  }
}
