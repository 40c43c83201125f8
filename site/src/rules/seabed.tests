import ./samples { sea_with_rock }

test "a rock between the ends of a leg stops only a ship that needs more water" {
  seabed = sea_with_rock(1050, 2050)
  (from, to) = (Point { x: 900, y: 2050 }, Point { x: 1200, y: 2050 })
  expect seabed.has_room(from, to, 0, 50)
  expect not seabed.has_room(from, to, 0, 51)
  expect not seabed.has_room(to, from, 0, 51)
}

test "a rock beside a leg counts once the margin reaches it" {
  seabed = sea_with_rock(1050, 2050)
  (from, to) = (Point { x: 900, y: 1800 }, Point { x: 1200, y: 1800 })
  expect seabed.has_room(from, to, 199, 100)
  expect not seabed.has_room(from, to, 200, 100)
}

test "the depth at the chart's edge goes on beyond it" {
  expect sea_with_rock(0, 0).depth_at(-5000, -1) == 50
  expect sea_with_rock(0, 0).depth_at(99_000, 99_000) == 300
}
