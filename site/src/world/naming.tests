test "every number from 1 to 999 is read, with or without spaces round it" {
  for number in 1..=999 {
    expect read_number("{number}") == number and read_number(" {number} ") == number
  }
}

test "anything else is refused, with the reason" {
  expect read_number(each("", "  ")) fails Refusal.blank
  expect read_number(each("4.5", "abc", "-3", "1e2", "4 5", "٤")) fails Refusal.not_whole
  expect read_number(each("0", "1000", "99999999999999999999999")) fails Refusal.out_of_range
}

test "every watch's link leads back to it" {
  expect scenarios.named.map(link_name) == ["forenoon", "ferry-hour", "fog"]
  expect link_name(:numbered(:busy, 417)) == "busy-417"
  for watch in scenarios.named { expect read_link(link_name(watch)) == watch }
  for level in Level.all {
    for number in 1..=999 {
      expect read_link(link_name(:numbered(level, number))) == :numbered(level, number)
    }
  }
}

test "a link may have capitals, but has to name a real watch" {
  expect read_link("Busy-417") == :numbered(:busy, 417)
  expect read_link(each("", "storm-3", "fog-3", "417", "busy 417")) fails Refusal.unknown
  expect read_link(each("busy", "busy-")) fails Refusal.blank
  expect read_link(each("busy--3", "busy-4-5")) fails Refusal.not_whole
  expect read_link(each("busy-0", "busy-1000")) fails Refusal.out_of_range
}
