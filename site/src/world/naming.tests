test "every number from 1 to 999 is read, with or without spaces round it" {
  for number in 1..=999 {
    expect read_number("{number}") == number and read_number(" {number} ") == number
  }
}

test "anything else is refused, with the reason" {
  expect read_number(each("", "  ")) fails Refusal.blank
  expect read_number(each("4.5", "abc", "-3", "1e2", "4 5", "٤")) fails Refusal.not_whole
  expect read_number(each("0", "1000", "99999999999999999999999")) fails Refusal.out_of_range
}
