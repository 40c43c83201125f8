import ../rules/samples { sea_with_rock }

test "a rock gets one ring, a fifth of the way from its 5 meters to its neighbors' 30" {
  expect outline(sea_with_rock(1050, 2050), 100) == "M1050 2030L1030 2050L1050 2070L1070 2050Z"
  expect outline(sea_with_rock(1050, 2050), 50) == ""
}
