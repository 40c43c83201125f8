test "the strait has land on both sides, deep water between, two banks and an island" {
  expect bottom.depth_at(9000, 500) < 0 and bottom.depth_at(9000, 10500) < 0
  expect bottom.depth_at(9000, 5200) > 300
  expect 0 < bottom.depth_at(3100, 3350) < 60 and 0 < bottom.depth_at(12000, 7750) < 60
  expect bottom.depth_at(15700, 2750) < 0
}
