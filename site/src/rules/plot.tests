import ./samples { plot_of, sailing }

fn tanker(taken: Int, received: Int) -> Report {
  Report { ..sailing(1, :tanker, (0, 5000), (18000, 5000), 12), taken, received }
}

test "a report is unknown until the tick at which it's received" {
  var known = Plot(0)
  known.tick([tanker(0, 20)])
  expect known.contacts().is_empty()
  known.tick([tanker(0, 20)])
  expect known.contacts() == [tanker(0, 20)]
}

test "uncertainty grows from when a report was taken, and not from when it came" {
  expect tanker(0, 60).uncertainty(60) == 95
  expect tanker(0, 60).uncertainty(600) == 590
}

test "a ship that has been silent for a day is still on the chart" {
  var known = plot_of([tanker(0, 0)])
  for _ in 0..8640 { known.tick([]) }
  expect known.contact(1)?.uncertainty(known.now) == 79_240
}

test "a report that was overtaken by a newer one changes nothing" {
  expect plot_of([tanker(50, 60), tanker(10, 90)], now: 90).contacts() == [tanker(50, 60)]
}

test "a ship leaves the chart by reporting her arrival, and a late report can't bring her back" {
  var last = tanker(50, 60)
  last.voyage.route.truncate(1)
  known = plot_of([tanker(0, 0), last, tanker(10, 90)], now: 90)
  expect known.contacts().is_empty() and known.contact(1) is none
}
